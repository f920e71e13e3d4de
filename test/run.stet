// Checks the built server over real sockets, at the largest sizes that it allows. PROGRAM is its
// path, and PORT is a free port.
import exec
import json
import net
import settings
import streams
import tasks

const mebibyte = 1 << 20
const catalog_columns: List<Text> = ["sku", "name", "price"]

// A setup is one line of at most 1 MiB, so it fits only a few more than each of these.
const most_columns = 78_000  // listed for both exports, with names of up to four characters
const most_checked_columns = 15_000  // the same, with two limits for each but the key
const most_placeholders = 149_000  // of four characters each
const most_unnamed_columns = 349_000  // listed for one export, at three bytes each

// These take half of that line, and the name that they're given, which is listed twice, takes the
// rest.
const renamed_columns = 174_000
const long_name_size = 260_000

unique type Job { socket: net.Conn, lines: streams.LineReader }

// Starts a batch whose key is its first column.
fn Job.new(port: net.Port, names: [Text], checks: Str? = none, skips_repeats: Bool = false) -> Job {
  var job = connect(port)
  job.send(setup(names, checks, skips_repeats))
  job.await(`{"ready":`)
  job
}

fn connect(port: net.Port, from: net.Host = "127.0.0.1") -> Job {
  :ok(socket) = Sockets.open(:ipv4) else panic("a socket didn't open")
  if Sockets.bind(socket, from, 0) is not :done
      or Sockets.connect(socket, "127.0.0.1", port) is not :connected {
    panic("a job couldn't connect from {from}")
  }

  Job { socket, lines: streams.LineReader.new_fail_fast(8 * mebibyte) }
}

fn setup(names: [Text], checks: Str? = none, skips_repeats: Bool = false) -> Text {
  columns = json.object().texts("old", names).texts("new", names).texts("key", names[..1])
  var terms = json.object().object("columns", columns).int("max_removed_percent", 10)
  if checks is some(by_column) { terms = terms.raw("checks", by_column) }
  if skips_repeats { terms = terms.bool("skip_repeats", true) }
  "{json.object().object("compare", terms).finish()}\n"
}

fn Job.send(self, text: Str) { @socket.add(text) }

fn Job.receive(edit self) -> Text {
  if not @socket.next_line(edit @lines) { panic("the server closed the connection") }
  @lines.line().utf8_lossy()
}

fn Job.await(edit self, start: Str) {
  line = @receive()
  if not line.starts_with(start) { panic("expected {start} but got {line.first_bytes(300)}") }
}

fn Job.await_last(edit self, start: Str) {
  @await(start)
  if @socket.next_line(edit @lines) { panic("the server went on after {start}") }
}

fn row(side: Str, cells: [Text]) -> Text { "{json.object().texts(side, cells).finish()}\n" }

fn end(side: Str) -> Text { "{json.object().text("end", side).finish()}\n" }

const next = "\"next\"\n"

// The new catalog lacks the second quarter of the rows, and every hundredth row has a new price.
data Catalog { side: Text, size: Int, position: Int = 0 }

fn Catalog.is_dropped(self, id: Int) -> Bool { @size / 4 <= id < @size / 2 }

fn Catalog.next_chunk(edit self) -> Text {
  var chunk = ""
  while chunk.size < mebibyte - 200 and @position < @size {
    id = @position
    @position += 1
    if @side == "new" and @is_dropped(id) { continue }
    price = if @side == "new" and id % 100 == 0 { "2.00" } else { "1.00" }
    chunk.add(row(@side, [id.zero_pad(9), "Hex bolt, zinc plated, no. {id}", price]))
  }

  if @position == @size { chunk + end(@side) } else { chunk }
}

// Sends whichever export the server asks for, and checks every change. `size` is a multiple of 400.
fn compare_catalogs(port: net.Port, size: Int) {
  var job = Job(port, catalog_columns)
  var olds = Catalog { side: "old", size }, news = Catalog { side: "new", size }
  job.send(next)
  for id in 0..size {
    if not news.is_dropped(id) and id % 100 != 0 { continue }
    kind = if news.is_dropped(id) { "removed" } else { "changed" }
    line = next_answer(edit job, edit olds, edit news)
    if json.parse(line).at(kind).at("key").at("sku").text() != id.zero_pad(9) {
      panic("expected row {id} to be {kind}, but got {line}")
    }
  }

  closing = json.parse(next_answer(edit job, edit olds, edit news))
  verdict = closing.at("verdict")
  if verdict.at("approved").bool() or verdict.at("rows").at("removed").int() != size / 4 {
    panic("the verdict is wrong")
  }

  kept = size - size / 4
  prices = verdict.at("columns").at("price")
  if prices.at("changed").int() != kept / 100 or prices.at("had_value").int() != kept {
    panic("the price's counts are wrong")
  }
}

fn next_answer(edit job: Job, edit olds: Catalog, edit news: Catalog) -> Text {
  loop {
    match job.receive() {
      `{"need":"old"}` => job.send(olds.next_chunk() + next)
      `{"need":"new"}` => job.send(news.next_chunk() + next)
      line => return line
    }
  }
}

fn send_longest_lines(port: net.Port) {
  room = mebibyte - `{"old":["A",""]}`.size
  var job = Job(port, ["sku", "name"])
  job.send(row("old", ["A", "x".repeat(room)]) + row("new", ["A", "y".repeat(room)]))
  job.await(`{"changed":{"key":{"sku":"A"},"fields":{"name":{"from":"xxx`)
  job.send(row("old", ["B", "x".repeat(room + 1)]))
  job.await(
    `{"error":{"code":"line_too_long","message":"the line is over 1048576 bytes","line":4}}`
  )
}

// Rows of empty cells take the most memory for their size. A mebibyte of them fits in the backlog,
// and comes back as removals. Far more is refused, and doesn't run the connection out of memory.
fn fill_backlog(port: net.Port, width: Size) {
  names = List.filled_by(width, at => at.to_radix(36, 1))
  line_size = sparse_row(0, width).size
  count = mebibyte / line_size

  var job = Job(port, names)
  job.send(List.filled_by(count, id => sparse_row(id, width)).join("") + end("new"))
  for _ in 0..count { job.await(`{"removed":`) }

  var flood = Job(port, names)
  flood.send(List.filled_by(3 * count, id => sparse_row(id, width)).join(""))
  flood.await(`{"error":{"code":"too_far_ahead"`)
}

fn sparse_row(id: Size, width: Size) -> Text {
  row("old", List.filled_by(width, at => if at == 0 { id.to_radix(36, 4) } else { "" }))
}

// Repeats that would fill the backlog many times over don't wait in it, even behind a mebibyte of
// rows that do.
fn repeat_waiting_row(port: net.Port, width: Size) {
  count = mebibyte / sparse_row(0, width).size
  repeats = 20 * count

  var job = Job(port, List.filled_by(width, at => at.to_radix(36, 1)), skips_repeats: true)
  job.send(List.filled_by(count, id => sparse_row(id, width)).join(""))
  job.send(sparse_row(count - 1, width).repeat(repeats) + end("old") + end("new"))
  for _ in 0..count { job.await(`{"removed":`) }
  if json.parse(job.receive()).at("verdict").at("repeats").at("old").int() != repeats {
    panic("the count of repeats is wrong")
  }
}

// Every column of a kept row goes blank, which makes the longest verdict. The first `checked` of
// them go over both limits too.
fn blank_every_column(port: net.Port, width: Size, checked: Size) {
  names = List.filled_by(width, at => at.to_radix(36, 1))
  var checks = json.object()
  for name in names[1..1 + checked] {
    checks = checks.raw(name, `{"max_changed_percent":0,"max_blanked_percent":0}`)
  }

  var job = Job(port, names, checks.finish())
  job.send(row("old", List.filled_by(width, at => if at == 0 { "A" } else { "x" })))
  job.send(row("new", List.filled_by(width, at => if at == 0 { "A" } else { "" })))
  job.send(end("old") + end("new"))
  job.await(`{"changed":`)
  closing = job.receive()
  if closing.count(`{"changed":1,"had_value":1,"blanked":1}`) != width - 1
      or closing.count("blank_column") != width - 1
      or closing.count("too_many_") != 2 * checked {
    panic("the verdict on {width} columns is wrong")
  }
}

// Nearly a whole setup line of placeholders, each of which turns up as a price.
fn use_most_placeholders(port: net.Port) {
  placeholders = List.filled_by(most_placeholders, at => at.to_radix(36, 4))
  checks = json.object().object("price", json.object().texts("placeholders", placeholders))
  var job = Job(port, ["sku", "price"], checks.finish())
  job.send(row("old", ["0000", "1.00"]) + end("old"))
  job.send(placeholders.map(text => row("new", [text, text])).join("") + end("new"))
  job.await(`{"changed":`)
  for _ in 1..placeholders.size { job.await(`{"added":`) }
  job.await(`{"verdict":{"approved":false,"warnings":[{"blank_column":"price"}],`)
}

// Nearly a whole setup line of unnamed old columns, which are all renamed to one ignored name.
fn ignore_most_columns(port: net.Port, count: Size, new_name: Text) {
  unnamed: List<Text> = List.filled(count, "")
  columns = json.object()
    .texts("old", catalog_columns + unnamed)
    .texts("new", catalog_columns)
    .object("renamed", json.object().text("", new_name))
    .texts("key", ["sku"])
    .texts("ignore", [new_name])
  terms = json.object().object("columns", columns).int("max_removed_percent", 10)

  var job = connect(port)
  job.send("{json.object().object("compare", terms).finish()}\n")
  job.await(`{"ready":{"key":["sku"],"compared":["name","price"]}}`)
  cells: List<Text> = ["A", "Bolt", "1.00"]
  job.send(row("old", cells + unnamed) + row("new", cells) + end("old") + end("new"))
  job.await_last(`{"verdict":{"approved":true`)
}

// Writes a whole batch of 16 MiB, in step and all changed, before it reads any change.
fn write_before_reading(edit job: Job) {
  count = 16 * mebibyte / repriced_row(0).size - 1
  job.send(List.filled_by(count, id => repriced_row(id)).join("") + end("old") + end("new"))
  for id in 0..count { job.await(`{"changed":{"key":{"sku":"` + id.zero_pad(9)) }
  job.await(`{"verdict":{"approved":true`)
}

fn repriced_row(id: Size) -> Text {
  row("old", [id.zero_pad(9), "Hex bolt, zinc plated", "1.00"])
    + row("new", [id.zero_pad(9), "Hex bolt, zinc plated", "2.00"])
}

// The end of the job's input isn't the end of an export.
fn stop_sending_early(port: net.Port) {
  var job = Job(port, ["sku"])
  job.send(row("old", ["A"]) + row("new", ["A"]) + end("old"))
  _ = Net.shutdown(job.socket)
  job.await_last(`{"error":{"code":"unfinished"`)
}

fn run_largest_batches(port: net.Port) {
  with_server(port, [], () => {
    // The number of rows has no limit, so this is just far more than may wait in memory.
    compare_catalogs(port, 2_000_000)

    // Jobs of different sizes run at once.
    _ = tasks.map_index(8, job => compare_catalogs(port, 40_000 + 400 * job))

    send_longest_lines(port)
    for width in [1, 100, most_columns] {
      fill_backlog(port, width)
      repeat_waiting_row(port, width)
    }

    blank_every_column(port, most_columns, checked: 0)
    blank_every_column(port, most_checked_columns, checked: most_checked_columns - 1)
    use_most_placeholders(port)
    ignore_most_columns(port, most_unnamed_columns, new_name: "")
    ignore_most_columns(port, renamed_columns, new_name: "x".repeat(long_name_size))
    stop_sending_early(port)
  })
}

const busy = `{"error":{"code":"busy","message":"the server is full, so try again later"}}`

// 320 MiB is room for two jobs.
fn keep_places_for_running_batches(port: net.Port) {
  with_server(port, [memory("320M")], () => {
    // A connection that has sent nothing yet can lose its place, but a running batch can't.
    var silent = connect(port)
    var jobs: List<Job> = [Job(port, catalog_columns)]
    jobs.push(await_place(port))
    silent.await_last(busy)

    expect_busy(connect(port))

    // A full server keeps its promises to the jobs that it admitted, and then has room again.
    tasks.each(edit jobs, (_, job) => write_before_reading(edit job))
    jobs.clear()
    _ = [await_place(port), await_place(port)]
  })
}

// These replies fit in the two systems' buffers, but not in the job's alone. The server has to hold
// on to the connection, since its system soon gives up on a closed one. 160 MiB is room for one
// job, so another is told `busy` for as long as it does.
fn keep_place_until_replies_arrive(port: net.Port) {
  with_server(port, [memory("160M")], () => {
    var job = Job(port, catalog_columns)
    job.send(List.filled_by(2000, id => repriced_row(id)).join("") + end("old") + end("new"))
    Net.shutdown(job.socket)
    _ = tasks.sleep(1s)
    expect_busy(connect(port))

    for _ in 0..2000 { job.await(`{"changed":`) }
    job.await_last(`{"verdict":{"approved":true`)
    _ = await_place(port)
  })
}

// With this memory limit the server has just this many places, wherever the jobs are.
fn count_places_from_any_address(port: net.Port, memory_limit: Literal, places: Size) {
  with_server(port, [memory(memory_limit)], () => {
    var jobs = List.filled_by(places, _ => Job(port, catalog_columns))
    for at in 1..=4 { expect_busy(connect(port, net.any_host("127.0.0.{at}"))) }

    var first = jobs.remove(0)
    first.send(end("old") + end("new"))
    first.await_last(`{"verdict":{"approved":true`)
    _ = take first

    var second = connect(port, "127.0.0.2")
    second.send(setup(catalog_columns))
    second.await(`{"ready":`)
    for at in 1..=4 { expect_busy(connect(port, net.any_host("127.0.0.{at}"))) }
  })
}

fn expect_busy(take job: Job) {
  job.send(setup(catalog_columns) + end("old") + end("new"))
  job.await_last(busy)
}

// Tries again while the server is busy, as a job would.
fn await_place(port: net.Port) -> Job {
  for _ in 0..150 {
    var job = connect(port)
    job.send(setup(catalog_columns))
    line = job.receive()
    if line.starts_with(`{"ready":`) { return job }
    if line != busy { panic("expected to be ready or busy, but got {line}") }
    _ = tasks.sleep(200ms)
  }

  panic("the server stayed busy")
}

fn memory(limit: Literal) -> exec.EnvVar { exec.EnvVar { name: "STET_MEMORY", value: "{limit}" } }

fn with_server<E>(port: net.Port, variables: [exec.EnvVar], work: fn() fails E) {
  program = Env.get("PROGRAM") else panic("PROGRAM isn't set")
  command = exec.any_program(program, ["--listen", "127.0.0.1:{port}"])
  options = exec.Start { output: :pipe, error: :inherit, settings: variables }
  :started(server) = exec.start(command, options) else panic("the server didn't start")
  if Exec.stream(server, :output)?.next() is none { panic("the server didn't start") }

  work()
  if exec.stop(server, :term, 10s) is not :exited(0) { panic("the server didn't stop cleanly") }
}

// Each of these starts a server of its own.
fn main() {
  port = settings.port("PORT") else panic("PORT isn't set")
  run_largest_batches(port)
  keep_places_for_running_batches(port)
  keep_place_until_replies_arrive(port)

  // There's a place for each whole 160 MiB, and always at least one.
  count_places_from_any_address(port, "100M", places: 1)
  count_places_from_any_address(port, "160M", places: 1)
  count_places_from_any_address(port, "319M", places: 1)
  count_places_from_any_address(port, "320M", places: 2)
  count_places_from_any_address(port, "1G", places: 6)
}
