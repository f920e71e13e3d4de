// Handles one connection, which carries one batch.
import net
import tasks
import server/listener
import ./layout { Layout }
import ./protocol { Refusal, Reply }

const max_line_size = 1 << 20

pub const options: listener.Options = listener.Options {
  shutdown_timeout: 4s,
  files_per_connection: 0,
  limits: tasks.Limits { cpu: :per_slice(10s), memory: 64 * max_line_size },
}

pub fn handle_connection(edit connection: listener.Connection) {
  connection.mark_idle()  // A shutdown doesn't wait for a connection that is between lines.
  reply = answer(connection.read_line(max_line_size)) catch Refusal(refusal) {
    Reply.error(Refusal { ..refusal, line: 1 })
  }

  connection.send(reply.line())
}

fn answer(line: [u8]) -> Reply {
  :compare(setup) = protocol.parse_request(line)
  protocol.ready(Layout(setup.columns) catch e {
    fail Refusal { code: :bad_columns, message: "{e}" }
  })
}

// The listener calls this whenever a connection ends, unless handle_connection returned normally.
pub fn send_goodbye(socket: net.Conn, reason: listener.EndReason) {
  refusal = match reason {
    :too_long => Refusal { code: :line_too_long, message: "a line is over {max_line_size} bytes" }
    :idle => Refusal { code: :idle, message: "nothing arrived for {options.idle_timeout}" }
    :full => Refusal { code: :busy, message: "the server is full, so try again later" }
    :draining => Refusal { code: :shutting_down, message: "the server is shutting down" }
    :stopped(_) | :closed | :aborted => return
  }

  _ = Net.write(socket, Reply.error(refusal).line())
}
