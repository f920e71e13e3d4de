// Checks the built server with jobs that read slowly or not at all, on a real clock. It takes 70
// minutes. A simulated network doesn't show how seldom a real one reports a reader's progress, or
// how soon it gives up on what a closed socket has yet to deliver.
//
//     stet build && PROGRAM=tmp/main PORT=9000 stet run slow/pace.stet
//
// Each job has a server to itself, on PORT or one of the next few.
import exec
import net
import settings
import tasks

const setup = `{"compare":{"columns":{"old":["sku","price"],"new":["sku","price"],"key":["sku"]},"max_removed_percent":50}}`
const ready = `{"ready":{"key":["sku"],"compared":["price"]}}`
const rows = `{"old":["SKU","1.00"]}` + "\n" + `{"new":["SKU","2.00"]}`
const change = `{"changed":{"key":{"sku":"SKU"},"fields":{"price":{"from":"1.00","to":"2.00"}}}}`
const verdict = `{"verdict":{"approved":true,"warnings":[],"rows":{"old":N,"new":N,"added":0,"removed":0,"changed":N,"unchanged":0},"columns":{"price":{"changed":N,"had_value":N,"blanked":0}}}}`

// A job sends a whole batch in which every price has changed, and later reads the replies.
table Job         | keys: Size | closes: Bool | delay: Duration | pause: Duration | is_reset: Bool {
  steady          | 10_000     | false        | 0s              | 50ms            | false
  steady_closing  | 10_000     | true         | 0s              | 50ms            | false
  slow            | 2000       | false        | 0s              | 500ms           | false
  slow_closing    | 2000       | true         | 0s              | 500ms           | false
  slowest_safe    | 4000       | true         | 0s              | 1s              | false
  late_closing    | 2000       | true         | 10m             | 0s              | false
  late            | 100_000    | false        | 10m             | 0s              | false
  stalled         | 100_000    | false        | 70m             | 0s              | true
  stalled_closing | 2000       | true         | 70m             | 0s              | true
}

// The lines of the template, once for each key.
fn Job.for_each_key(self, template: Str) -> Text {
  List.filled_by(@keys, id => template.replace("SKU", id.zero_pad(9)) + "\n").join("")
}

fn Job.run(self, port: net.Port) {
  socket = net.connect("127.0.0.1", port)
  socket.add("{setup}\n{@for_each_key(rows)}" + `{"end":"old"}` + "\n" + `{"end":"new"}` + "\n")
  if @closes { Net.shutdown(socket) }
  _ = tasks.sleep(@delay)
  if @is_reset {
    if Net.peek(socket) is not :broken { panic("the {@name} job wasn't reset") }
    if not has_room(port) { panic("the {@name} job still has its place") }
    return
  }

  // Each read takes as much as one change from the socket.
  change_size = @for_each_key(change).size / @keys
  var received = List<u8>()
  while Net.read(socket, edit received, change_size) is :ok(_) { _ = tasks.sleep(@pause) }
  if received != "{ready}\n{@for_each_key(change)}{verdict.replace("N", "{@keys}")}\n" {
    panic("the {@name} job got {received.count(byte => byte == '\n')} lines, or wrong ones")
  }
}

fn has_room(port: net.Port) -> Bool {
  socket = net.connect("127.0.0.1", port)
  socket.add("{setup}\n")
  socket.next() is some(reply) and reply == "{ready}\n"
}

fn main() {
  program = Env.get("PROGRAM") else panic("PROGRAM isn't set")
  first_port = settings.port("PORT") else panic("PORT isn't set")
  _ = tasks.map(Job.all, job => {
    port = net.Port.of(first_port.number() + Int(job)) else panic("PORT is too high")
    command = exec.any_program(program, ["--listen", "127.0.0.1:{port}"])
    one_place = exec.EnvVar { name: "STET_MEMORY", value: "160M" }
    options = exec.Start { output: :pipe, error: :inherit, settings: [one_place] }
    :started(server) = exec.start(command, options) else panic("the server didn't start")
    if Exec.stream(server, :output)?.next() is none { panic("the server didn't start") }

    job.run(port)
    if exec.stop(server, :term, 10s) is not :exited(0) { panic("the server didn't stop cleanly") }
    Log.line("the {job.name} job passed")
  })
}
