// Reads a job's requests and writes its replies. Replies are joined into large writes, but none is
// held back while we wait for the job.
import server/listener { Connection }
import ./protocol { Refusal, Reply, Request }

pub const max_line_size = 1 << 20

// How much we take in while a job isn't reading, so that one that writes before it reads doesn't
// leave both sides waiting. README.md promises this much. Beyond it we just stop reading, since a
// job that reads slowly looks the same as one that never will, until the write times out.
const max_read_ahead = 16 << 20

const write_size = 64 << 10

pub type Wire { pub readonly line_number: Size = 0, unsent: Text = "" }

pub fn Wire.new() -> Wire { Wire {} }

pub fn Wire.receive(edit self, edit connection: Connection) -> Request {
  if not connection.buffered().has('\n') { @flush(edit connection) }
  connection.mark_idle()  // A shutdown doesn't wait for the rest of a batch, which may take hours.

  @line_number += 1
  line = connection.read_line(max_line_size) catch :too_long {
    fail Refusal { code: :line_too_long, message: "the line is over {max_line_size} bytes" }
  }

  protocol.parse_request(line)
}

pub fn Wire.send(edit self, edit connection: Connection, reply: Reply) {
  @unsent.add(reply.line())
  if @unsent.size >= write_size { @flush(edit connection) }
}

pub fn Wire.flush(edit self, edit connection: Connection) {
  if @unsent.is_empty() { return }
  connection.send_while_reading(@unsent, max_read_ahead)
  @unsent.clear()
}
