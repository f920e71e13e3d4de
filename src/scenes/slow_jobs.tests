// Jobs that read slowly, late or never, so that their replies have to wait.
import net
import tasks
import server/scenarios { checkpoint, send_sigterm, wait }
import ./batches { Setup, end_new, end_old, next, priced_ready, row }
import ./bolt_catalog { bolts, bolts_ready, lone_removal, lone_removal_replies, new_bolt, old_bolt }
import ./job { Kilobytes, Seconds, connect, read_rest, send, unfinished, unterminated, with_server }

// A job has an hour to take its waiting replies, and a minute to send its next line.
const almost_stalled = 59m
const almost_idle = 55s

// A batch in which every row has changed. Its first change is too large for the network to hold,
// and a row follows that for each mebibyte, padded with spaces.
fn changed_rows(mebibytes: Int) -> Text {
  padding = " ".repeat((1 << 20) - 200)
  var lines = "{bolts.line()}\n{old_bolt("00")}\n" + row("new", "{"x".repeat(1 << 17)},00,Bolt")
  for at in 1..=mebibytes {
    sku = at.zero_pad(2)
    lines.add("\n{old_bolt(sku)}\n{new_bolt(sku).replace("Bolt", "Nut")}")
    lines.add(padding)
  }

  lines + "\n{end_old}\n{end_new}\n"
}

test "a job can write 16 MiB before it reads anything" with scenarios {
  with_server(() => {
    job = connect()
    job.add(changed_rows(16))
    expect read_rest(job).lines().last()
      == `{"verdict":{"approved":true,"warnings":[],"rows":{"old":17,"new":17,"added":0,"removed":0,"changed":17,"unchanged":0},"columns":{"price":{"changed":1,"had_value":17,"blanked":0},"name":{"changed":16,"had_value":17,"blanked":0}}}}`
  })
}

test "a job that writes more and never reads is reset after an hour" with scenarios {
  with_server(() => {
    job = connect()
    began = Clock.monotonic()
    _ = net.write_counted(job, changed_rows(18), 2h)
    expect 1h <= Clock.monotonic() - began <= 1h + 1s
    expect not read_rest(job).contains(`"verdict"`)
    expect Net.peek(job) is :broken
    expect send("next job", lone_removal("A")) == lone_removal_replies("A")
  })
}

test "a job that writes more and reads late loses nothing" with scenarios {
  with_server(() => {
    job = connect()
    (_, received) = tasks.all(
      () => net.write_counted(job, changed_rows(18), 2h),
      () => {
        _ = tasks.sleep(almost_stalled)
        read_rest(job)
      },
    )
    expect received.lines().count(line => line.starts_with(`{"changed"`)) == 19
    expect received.lines().last()
      == `{"verdict":{"approved":true,"warnings":[],"rows":{"old":19,"new":19,"added":0,"removed":0,"changed":19,"unchanged":0},"columns":{"price":{"changed":1,"had_value":19,"blanked":0},"name":{"changed":18,"had_value":19,"blanked":0}}}}`
  })
}

test "a job that takes minutes to write its batch before it reads loses nothing" with scenarios {
  with_server(() => {
    job = connect()
    for line in changed_rows(3).lines() {
      job.add("{line}\n")
      _ = tasks.sleep(20s)
    }

    expect read_rest(job).lines().last()
      == `{"verdict":{"approved":true,"warnings":[],"rows":{"old":4,"new":4,"added":0,"removed":0,"changed":4,"unchanged":0},"columns":{"price":{"changed":1,"had_value":4,"blanked":0},"name":{"changed":3,"had_value":4,"blanked":0}}}}`
  })
}

test "a job that neither writes nor reads is reset after an hour" with scenarios {
  with_server(() => {
    job = connect()
    job.add(changed_rows(1))
    if each(false, true) { _ = Net.shutdown(job) }
    _ = tasks.sleep(1h - 1s)
    expect Net.peek(job) is not :broken
    _ = tasks.sleep(3s)
    expect not read_rest(job).contains(`"verdict"`)
    expect Net.peek(job) is :broken
  })
}

test "a job that closes its side and reads late loses nothing" with scenarios {
  with_server(() => {
    job = connect()
    job.add(changed_rows(1))
    _ = Net.shutdown(job)
    _ = tasks.sleep(almost_stalled)
    expect read_rest(job).lines().last()
      == `{"verdict":{"approved":true,"warnings":[],"rows":{"old":2,"new":2,"added":0,"removed":0,"changed":2,"unchanged":0},"columns":{"price":{"changed":1,"had_value":2,"blanked":0},"name":{"changed":1,"had_value":2,"blanked":0}}}}`
  })
}

test "a job that stops early and reads late gets its changes, and then the error" with scenarios {
  (ending, closing) = each(("", unfinished("the new export")), (end_new, unterminated(7)))
  with_server(() => {
    job = connect()
    job.add(changed_rows(1).trim_suffix("{end_new}\n") + ending)
    _ = Net.shutdown(job)
    _ = tasks.sleep(almost_stalled)
    received = read_rest(job)
    expect received.lines().count(line => line.starts_with(`{"changed"`)) == 2
    expect received.lines()[3..] == [closing]
  })
}

test "the time that replies wait doesn't make a job idle, even in the middle of a line"
    with scenarios {
  with_server(() => {
    batch = changed_rows(1)
    cut = batch.size - each(1, end_new.size + 1)
    job = connect()
    job.add(batch[..cut])
    _ = tasks.sleep(almost_stalled)
    (received, _) = tasks.all(
      () => read_rest(job),
      () => {
        _ = tasks.sleep(almost_idle)
        job.add(batch[cut..])
      },
    )
    expect received.lines().size == 4 and received.contains(`{"verdict":{"approved":true,`)
  })
}

test "a shutdown doesn't wait for a job that isn't reading, or add to half a line" with scenarios {
  with_server(() => {
    job = connect()
    job.add(changed_rows(1))
    since = checkpoint()
    send_sigterm()
    wait(5s)
    expect since.exit_codes() == [0]
    expect not read_rest(job).contains(`"error"`)
    expect Net.peek(job) is :broken
  })
}

// A job waits, writes some more of its batch, and then perhaps reads what has arrived.
data Turn { pause: Seconds, size: Kilobytes, reads: Bool }

test "a job that's never still for a minute gets every reply, whatever its pace" (turns: List<Turn>)
    with scenarios {
  // Two of these changes are more than the network holds.
  name = "x".repeat(40_000)
  skus = ["A", "B", "C", "D", "E", "F"]
  rows = skus.map(sku => "{old_bolt(sku)}\n{new_bolt(sku).replace("Bolt", name)}\n")
  batch = "{bolts.line()}\n{rows.join("")}{end_old}\n{end_new}\n"
  change = `{"changed":{"key":{"sku":"SKU"},"fields":{"name":{"from":"Bolt","to":"NAME"}}}}`
  changes = skus.map(sku => change.replace("SKU", sku).replace("NAME", name))
  closing = `{"verdict":{"approved":true,"warnings":[],"rows":{"old":6,"new":6,"added":0,"removed":0,"changed":6,"unchanged":0},"columns":{"name":{"changed":6,"had_value":6,"blanked":0}}}}`

  with_server(() => {
    job = connect()
    var written = 0, received = List<u8>()
    for turn in turns {
      if written == batch.size { break }
      _ = tasks.sleep(Duration.from_seconds(turn.pause))
      piece = batch.bytes[written..].first_items(turn.size * 1000)
      job.add(piece)
      written += piece.size
      if turn.reads { _ = Net.read_some(job, edit received, 1 << 20) }
    }

    if written < batch.size { job.add(batch.bytes[written..]) }

    // What's left is read just as slowly.
    while Net.read(job, edit received, 1 << 16) is :ok(_) { _ = tasks.sleep(almost_idle) }
    expect received == "{bolts_ready}\n{changes.join("\n")}\n{closing}\n"
  })
}

// The lines of the template, once for each of that many keys of nine digits.
fn for_each_key(keys: Size, template: Str) -> Text {
  List.filled_by(keys, id => template.replace("SKU", id.zero_pad(9)) + "\n").join("")
}

// Connects, and sends a whole batch in which every price has doubled.
fn send_doubled(keys: Size, closes: Bool) -> net.Conn {
  rows = for_each_key(keys, row("old", "SKU,1.00") + "\n" + row("new", "SKU,2.00"))
  job = connect()
  job.add("{Setup {}.line()}\n{rows}{end_old}\n{end_new}\n")
  if closes { Net.shutdown(job) }
  job
}

fn doubled_replies(keys: Size) -> Text {
  change = `{"changed":{"key":{"sku":"SKU"},"fields":{"price":{"from":"1.00","to":"2.00"}}}}`
  closing = `{"verdict":{"approved":true,"warnings":[],"rows":{"old":N,"new":N,"added":0,"removed":0,"changed":N,"unchanged":0},"columns":{"price":{"changed":N,"had_value":N,"blanked":0}}}}`
  "{priced_ready}\n{for_each_key(keys, change)}{closing.replace("N", "{keys}")}\n"
}

// Reads to the end, at about this many changes a second.
fn read_slowly(job: net.Conn, lines_a_second: Int) -> Text {
  var received = List<u8>()
  while Net.read(job, edit received, 87 * lines_a_second) is :ok(_) { _ = tasks.sleep(1s) }
  received.utf8_lossy()
}

test "a job that reads 20 lines a second gets every change and its verdict" with scenarios {
  with_server(() => {
    job = send_doubled(10_000, closes: each(false, true))
    expect read_slowly(job, 20) == doubled_replies(10_000)
  })
}

test "a job that closes its side and reads two lines a second gets its verdict" with scenarios {
  with_server(() => {
    expect read_slowly(send_doubled(2000, closes: true), 2) == doubled_replies(2000)
  })
}

test "a job that reads nothing for ten minutes loses nothing" with scenarios {
  with_server(() => {
    job = send_doubled(100_000, closes: false)
    _ = tasks.sleep(10m)
    expect read_rest(job) == doubled_replies(100_000)
  })
}

// The network holds the replies to some 750 keys.
type Keys = Int where 1 <= it <= 2500
type Stall = Int where 0 <= it < 3600  // in seconds

test "a job that reads something every hour gets every reply" (
  keys: Keys,
  closes: Bool,
  reads: [(Stall, Kilobytes); 3],
) with scenarios {
  with_server(() => {
    job = send_doubled(keys, closes)
    var received = List<u8>()
    for (stall, size) in reads {
      _ = tasks.sleep(Duration.from_seconds(stall))
      _ = Net.read(job, edit received, size * 1000)
    }

    expect received.utf8_lossy() + read_rest(job) == doubled_replies(keys)
  })
}

test "a job whose replies haven't all arrived is reset after an hour, and no sooner"
    with scenarios {
  // The last reply waits in the job's system, in the server's system, or in the server.
  keys = each(1, 373, 374, 750, 751, 2500)
  with_server(() => {
    job = send_doubled(keys, closes: each(false, true))
    _ = tasks.sleep(1h - 1s)
    expect Net.peek(job) is not :broken
    _ = tasks.sleep(3s)

    // The job's own system holds 32 KiB.
    if doubled_replies(keys).size <= 32 << 10 {
      expect read_rest(job) == doubled_replies(keys)
    } else {
      expect Net.peek(job) is :broken
    }
  })
}

test "a job that writes on and reads late gets its closing message, even in a shutdown"
    with scenarios {
  with_server(() => {
    // These replies have all been written, but some are still in the server's system.
    job = send_doubled(500, closes: false)
    for _ in 0..3 {
      _ = tasks.sleep(almost_stalled)
      job.add("{next.pad_end(100_000)}\n")
    }

    if each(false, true) { Net.shutdown(job) }
    if each(false, true) {
      since = checkpoint()
      send_sigterm()
      expect since.exit_codes() == [0]
    }

    expect read_rest(job) == doubled_replies(500)
  })
}
