// Writes to a job that may read slowly, or not until it has finished writing.
//
// `Connection.send_while_reading` nearly does this, but its time limit ignores what arrives, so it
// drops a job that's still sending.
import net
import tasks
import server/listener { Connection, EndReason }

// How much we take in while a job isn't reading, so that one that writes before it reads doesn't
// leave both sides waiting. README.md promises this much. Beyond it we just stop reading, since a
// job that reads slowly looks the same as one that never will, until `max_stall` has passed.
const max_read_ahead = 16 << 20

// How long replies may wait with no bytes moving in either direction. A job's system only reports
// its reading in large steps, so a slow job looks stalled for many minutes at a time.
const max_stall = 1h

// The system only wakes a writer once much of its buffer is free, which a slow reader may take
// minutes to bring about. So we try again this often.
const retry_interval = 1s

// Nothing wakes us when the last reply arrives, and the job's place isn't free until we notice.
const min_delivery_interval = 1ms
const max_delivery_interval = 100ms

// How much we read at a time of what a job writes after its closing message.
const discard_size = 64 << 10

// When bytes last moved on a connection, and how many the job's system had yet to accept.
type Progress { moved_at: MonotonicTime, unacked: Int = 0 }

fn Progress.new() -> Progress { Progress { moved_at: Clock.monotonic() } }

// `has_moved` is whether we've read or written anything since the last call. Failing with :aborted
// is what has the listener reset the connection.
fn Progress.reset_job_if_stalled(edit self, socket: net.ConnId, has_moved: Bool) {
  unacked = Net.unacked_bytes(socket)
  if has_moved or unacked < @unacked { @moved_at = Clock.monotonic() }
  @unacked = unacked
  if @stall() >= max_stall {
    Log.line("reset a job that left its replies unread for {max_stall}")
    fail EndReason.aborted
  }
}

fn Progress.stall(self) -> Duration { Clock.monotonic() - @moved_at }

// How long to wait before we look again at whether the last reply has arrived. Most jobs take it at
// once, so the first wait is short. Adding the stall so far doubles each wait after that, so that a
// stalled job costs little.
fn Progress.delivery_interval(self) -> Duration {
  min(min_delivery_interval + @stall(), max_delivery_interval)
}

// Every failure is :aborted, since part of a line may have gone out, and nothing can follow that.
pub fn send_all(edit connection: Connection, bytes: [u8]) {
  claim if succeeds {
    Net.write_some.calls.flat_map(call => accepted(call)) == bytes
  }

  claim succeeds or fails :aborted
  claim connection.consumed == old connection.consumed  // What it reads is kept for read_line.

  var rest = bytes, progress = Progress(), can_read = true
  loop {
    invariant Net.write_some.calls.flat_map(call => accepted(call)) + rest == bytes

    // One line of a job's can release a whole backlog of changes, and other jobs mustn't wait.
    if not tasks.yield_now() { fail EndReason.aborted }
    :sent(count) = Net.write_some(connection.socket, rest) else fail EndReason.aborted
    rest = rest[count..]
    if rest.is_empty() { return }

    held = connection.buffered_size()
    can_read = can_read and held < max_read_ahead
    if can_read and Net.peek(connection.socket) is :has_input {
      // A job that has closed its side may still read. The next read_line reports what happened.
      connection.fill_buffer() catch _ { can_read = false }
    }

    has_moved = count > 0 or connection.buffered_size() > held
    progress.reset_job_if_stalled(connection.socket, has_moved)
    if not has_moved {
      wait_for_job(connection.socket, retry_interval, can_read, must_write: true)
    }
  }
}

spec fn accepted(call: CallOf<Net.write_some>) -> [u8] {
  if call.result is some(:sent(count)) { call.args.bytes.first_items(count) } else { [] }
}

// Waits up to `limit` for input if we can take it, or for room if we have more to write.
fn wait_for_job(socket: net.ConnId, limit: Duration, can_read: Bool, must_write: Bool) {
  to_read: List<net.ConnId> = if can_read { [socket] } else { [] }
  to_write: List<net.ConnId> = if must_write { [socket] } else { [] }
  _ = tasks.limit_waits(limit, () => Net.wait_for_any(to_read, to_write))
}

// Closes our sending side, and waits until the job's system has all that was written, unless the
// server is shutting down. The listener would close the socket as soon as the job closed its side,
// and a system only tries for a few minutes to deliver what a closed socket still holds.
pub fn finish(socket: net.ConnId) {
  claim if succeeds {
    Net.unacked_bytes returned 0 or listener.is_draining returned true
  }

  claim succeeds or fails :aborted
  claim never uses network.io except [
    Net.shutdown,
    Net.unacked_bytes,
    Net.peek,
    Net.read_some,
    Net.wait_for_any,
  ]

  Net.shutdown(socket)
  var progress = Progress(), can_read = true
  while Net.unacked_bytes(socket) > 0 and not listener.is_draining() {
    if not tasks.yield_now() or Net.peek(socket) is :broken { fail EndReason.aborted }

    // The job may not read until it has written the rest, which we have no use for.
    var discarded = List<u8>()
    if can_read {
      can_read = Net.read_some(socket, edit discarded, discard_size) is :ok(_)
    }

    progress.reset_job_if_stalled(socket, has_moved: not discarded.is_empty())
    if discarded.is_empty() {
      wait_for_job(socket, progress.delivery_interval(), can_read, must_write: false)
    }
  }
}
