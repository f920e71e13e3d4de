// The listener's settings, and what it tells a job that it turns away or ends.
import net
import tasks
import server/listener { EndReason }
import ./protocol { Refusal, Reply }

// The server admits one job for each of these in its memory limit, as README.md promises, and no
// job may use more. The largest batch, with a full backlog of 78,000 columns and 16 MiB of unread
// lines, was measured at 92 MiB, so no batch within the protocol's limits is stopped for its
// memory.
const memory_per_job = 160 << 20

const idle_timeout = 60s

pub fn options() -> listener.Options {
  wanted = listener.Options {
    idle_timeout,
    shutdown_timeout: 4s,
    files_per_connection: 0,
    // The listener only shares out half of the memory limit.
    memory_per_connection: memory_per_job / 2,
    limits: tasks.Limits { cpu: :per_slice(10s), memory: memory_per_job },
    // Otherwise input that looks like HTTP or TLS reads as a closed connection. A web page still
    // can't run a batch, since its first line isn't a setup, and we read no further.
    http: true,
    // Closing on a job that's still writing resets it, and it may lose its closing message. The
    // listener ends this wait itself if it needs the place.
    close_wait: forever,
  }

  // Unless the number of places is set, the listener finds an extra one for a job at another
  // address.
  listener.Options { ..wanted, max_connections: wanted.effective_max_connections() }
}

// The listener calls this whenever a connection ends, unless `talk.handle_connection` returned
// normally.
pub fn send_goodbye(socket: net.Conn, reason: EndReason) {
  claim before Reply.line(reply) { reply is :error(_) }

  refusal = match reason {
    :idle => Refusal { code: :idle, message: "nothing arrived for {idle_timeout}" }
    :full => Refusal { code: :busy, message: "the server is full, so try again later" }
    :draining => Refusal { code: :shutting_down, message: "the server is shutting down" }
    :too_long | :stopped(_) | :closed | :aborted => return
  }

  _ = Net.write(socket, Reply.error(refusal).line())
}
