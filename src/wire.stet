// Reads a job's requests and writes its replies. Replies are joined into large writes, but none is
// held back while we wait for the job.
import json
import server/listener { Connection }
import ./protocol { Refusal, Reply, Request }
import ./sending
import ./transcript { has_ended, has_closing, is_earned }

pub const max_line_size = 1 << 20

const write_size = 64 << 10

pub type Wire {
  pub readonly line_number: Size = 0,
  unsent: Text = "",
  // all that receive has returned
  pub readonly requests: ProofOnly<List<Request>> = proof_only([]),
  pub readonly replies: ProofOnly<List<Reply>> = proof_only([]),  // all that send was given
  lines: ProofOnly<List<Text>> = proof_only([]),  // the text of each reply
  written: ProofOnly<List<u8>> = proof_only([]),  // all that the connection has accepted
}
  claim @requests.size <= @line_number
  claim @lines.size == @replies.size
    and every at, reply in @replies { json.means(@lines[at], reply) }
  claim every line in @lines { line.find('\n') == line.size - 1 }
  // Each reply is written once, whole and in order.
  claim @written + @unsent.bytes == @lines.flat_map(line => line.bytes)

// Whether a line has failed to become a request.
pub spec fn Wire.has_lost_a_line(self) -> Bool { @requests.size < @line_number }

pub spec fn Wire.is_flushed(self) -> Bool { @unsent.is_empty() }

// Whether the call that claims this has read no line, and no part of one is waiting.
pub spec fn has_read_nothing(connection: Connection) -> Bool {
  Connection.read_line never returned _ and connection.buffered_size() == 0
}

pub fn Wire.new() -> Wire {
  claim result.requests.is_empty() and result.replies.is_empty() and not result.has_lost_a_line()

  Wire {}
}

// Fails with :closed if the job has closed its side after its last whole line.
pub fn Wire.receive(edit self, edit connection: Connection) -> Request {
  // A finished batch isn't kept waiting for its verdict.
  proved require not (has_ended(@requests, :old) and has_ended(@requests, :new))

  claim Connection.read_line.calls.size <= 1
  claim if succeeds {
    last Connection.read_line returned line and protocol.spells(line, result)
  }

  claim if succeeds { identical(@requests, old @requests + [result]) }
  claim if Connection.read_line called {
    @has_lost_a_line() == (fails or (old self).has_lost_a_line())
  }

  claim identical(@replies, old @replies)
  claim if fails :closed { has_read_nothing(connection) }

  // A line of up to 1 MiB is only refused if it isn't a request.
  claim fails
    == (Wire.flush failed _ or Connection.read_line failed _ or protocol.parse_request failed _)
  claim before Connection.read_line(_, max_bytes) { max_bytes == 1_048_576 }
  claim before protocol.parse_request(line) {
    last Connection.read_line returned read and read == line
  }

  if not connection.buffered().has('\n') { @flush(edit connection) }
  connection.mark_idle()  // A shutdown doesn't wait for the rest of a batch, which may take hours.

  @line_number += 1
  line = connection.read_line(max_line_size) catch reason {
    match reason {
      :too_long => fail Refusal {
        code: :line_too_long,
        message: "the line is over {max_line_size} bytes",
      }
      :closed if connection.buffered_size() > 0 => fail Refusal {
        code: :unfinished,
        message: "the line ending is missing, so the last line wasn't read",
      }
      else => fail reason
    }
  }

  request = protocol.parse_request(line)
  @requests = proof_only(@requests + [request])
  request
}

pub fn Wire.send(edit self, edit connection: Connection, reply: Reply) {
  // A job is only ever sent the right verdict, after all of its changes.
  proved require if reply is :verdict(closing) {
    not @has_lost_a_line() and is_earned(closing, @requests, @replies)
  }

  proved require not has_closing(@replies)  // Nothing follows a verdict or an error.

  claim identical(@replies, old @replies + [reply])
  claim identical(@requests, old @requests) and @line_number == old @line_number
  claim succeeds or fails :aborted

  line = reply.line()
  @unsent.add(line)
  @replies = proof_only(@replies + [reply])
  @lines = proof_only(@lines + [line])
  if @unsent.size >= write_size { @flush(edit connection) }
}

pub fn Wire.flush(edit self, edit connection: Connection) {
  claim before sending.send_all(_, bytes) { bytes == old @unsent }
  claim sending.send_all.calls.size <= 1
  claim succeeds or fails :aborted
  claim if succeeds {
    @is_flushed() and ((old self).is_flushed() or sending.send_all returned _)
  }

  if @unsent.is_empty() { return }
  sending.send_all(edit connection, @unsent)
  @written = proof_only(@written + @unsent.bytes)
  @unsent.clear()
}
