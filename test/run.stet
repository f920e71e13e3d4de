// Checks the built server over real sockets. PROGRAM is its path, and PORT is a free port.
import exec
import net
import settings

fn main() {
  program = Env.get("PROGRAM") else panic("PROGRAM isn't set")
  port = settings.port("PORT") else panic("PORT isn't set")
  command = exec.any_program(program, ["--listen", "127.0.0.1:{port}"])
  :started(server) = exec.start(command, exec.Start { output: :pipe, error: :inherit })
    else panic("the server didn't start")
  if Exec.stream(server, :output)?.next() is none { panic("the server didn't start") }

  client = net.connect("127.0.0.1", port)
  client.add(concat([
    `{"compare":{"columns":{"old":["id"],"new":["id"],"key":["id"]},"max_removed_percent":0}}`,
    "\n",
  ]))
  if not (client.next() else []).starts_with(`{"ready":`) { panic("the setup wasn't accepted") }

  if exec.stop(server, :term, 10s) is not :exited(0) { panic("the server didn't stop cleanly") }
}
