// Plays a job against the real main, on a simulated network and clock. The other files in this
// folder use it to test one subject each.
import json
import net
import server/scenarios { write_bytes }
import ../main as server

pub fn with_server(scenario: fn()) {
  scenarios.run(server.main, settings: ["--listen", "127.0.0.1:8090"], scenario)
}

// What `send` adds to the replies once the server has closed the connection.
pub const closed = "closed"

// Sends lines on the named connection, which stays open. Returns the replies that arrive within a
// second.
pub fn send(connection: Str, lines: [Str]) -> List<Text> {
  reply = write_bytes(connection, lines.map(line => "{line}\n").join(""), 1s)
  var received: List<Text> = reply.bytes().utf8_lossy().lines().map(line => copy line)
  if reply.is_closed() { received.push(closed) }
  received
}

pub fn connect() -> net.Conn { net.connect("127.0.0.1", 8090) }

// Reads until the server closes the connection.
pub fn read_rest(job: net.Conn) -> Text {
  var received = List<u8>()
  while Net.read(job, edit received, 1 << 20) is :ok(_) {}
  received.utf8_lossy()
}

// Sends all of this, closes its sending side, and reads on. The server has to close in good order.
pub fn send_and_close(input: [u8]) -> Text {
  job = connect()
  job.add(input)
  _ = Net.shutdown(job)
  received = read_rest(job)
  expect Net.peek(job) is not :broken
  received
}

// The reply that refuses a batch at this line.
pub fn refused(code: Str, message: Str, line: Int) -> Text {
  error = json.object().text("code", code).text("message", message).int("line", line)
  json.object().object("error", error).finish()
}

// The reply to a job that closed its side before these exports had ended.
pub fn unfinished(exports: Str) -> Text {
  message = "the input stopped before the end of {exports}"
  json
    .object()
    .object("error", json.object().text("code", "unfinished").text("message", message))
    .finish()
}

// The reply to a job that closed its side in the middle of this line.
pub fn unterminated(line: Int) -> Text {
  refused("unfinished", "the line ending is missing, so the last line wasn't read", line)
}

// A generated pause, which is too short to make a job idle, and the size of a read or a write.
pub type Seconds = Int where 0 <= it <= 55
pub type Kilobytes = Int where 1 <= it <= 100
