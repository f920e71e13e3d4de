// Writes to a job that may not read until it has finished writing.
//
// `Connection.send_while_reading` nearly does this, but its time limit ignores what arrives, so it
// drops a job that's still sending.
import net
import tasks
import server/listener { Connection, EndReason }

// How much we take in while a job isn't reading, so that one that writes before it reads doesn't
// leave both sides waiting. README.md promises this much. Beyond it we just stop reading, since a
// job that reads slowly looks the same as one that never will, until `max_stall` has passed.
const max_read_ahead = 16 << 20

// How long replies may wait with no bytes moving in either direction. A job's system only reports
// its reading in large steps, so a slow job looks stalled for many minutes at a time.
const max_stall = 1h

// The system only wakes a writer once much of its buffer is free, which a slow reader may take
// minutes to bring about. So we try again this often.
const retry_interval = 1s

// Every failure is :aborted, since part of a line may have gone out, and nothing can follow that.
pub fn send_all(edit connection: Connection, bytes: [u8]) {
  claim if succeeds {
    Net.write_some.calls.flat_map(call => accepted(call)) == bytes
  }

  claim succeeds or fails :aborted
  claim connection.consumed == old connection.consumed  // What it reads is kept for read_line.

  var rest = bytes, last_moved = Clock.monotonic(), can_read = true
  loop {
    invariant Net.write_some.calls.flat_map(call => accepted(call)) + rest == bytes

    // One line of a job's can release a whole backlog of changes, and other jobs mustn't wait.
    if not tasks.yield_now() { fail EndReason.aborted }
    :sent(count) = Net.write_some(connection.socket, rest) else fail EndReason.aborted
    rest = rest[count..]
    if rest.is_empty() { return }

    held = connection.buffered_size()
    can_read = can_read and held < max_read_ahead
    if can_read and Net.peek(connection.socket) is :has_input {
      // A job that has closed its side may still read. The next read_line reports what happened.
      connection.fill_buffer() catch _ { can_read = false }
    }

    if count > 0 or connection.buffered_size() > held {
      last_moved = Clock.monotonic()
    } else if Clock.monotonic() - last_moved < max_stall {
      wait_for_job(connection.socket, can_read)
    } else {
      Log.line("reset a job that left its replies unread for {max_stall}")
      fail EndReason.aborted
    }
  }
}

spec fn accepted(call: CallOf<Net.write_some>) -> [u8] {
  if call.result is some(:sent(count)) { call.args.bytes.first_items(count) } else { [] }
}

// Waits for room to write, or for input if we can take it.
fn wait_for_job(socket: net.ConnId, can_read: Bool) {
  to_read: List<net.ConnId> = if can_read { [socket] } else { [] }
  _ = tasks.limit_waits(retry_interval, () => Net.wait_for_any(to_read, [socket]))
}
