// What a job is told when it stops early, falls silent or writes on, and when the server stops.
import tasks
import server/scenarios { checkpoint, close, send_sigterm, wait, write_bytes }
import ./batches { Setup, end_new, end_old, next, priced_ready, row }
import ./bolt_catalog { bolts, bolts_ready, lone_removal, lone_removal_replies, old_bolt }
import ./job {
  Kilobytes, Seconds, closed, connect, read_rest, refused, send, send_and_close, unfinished,
  unterminated, with_server,
}

// A batch that lacks only the end of its new export.
fn repricing() -> Text {
  Setup { max_removed_percent: "5" }.input([row("old", "A,1"), row("new", "A,2"), end_old])
}

const repriced = `{"changed":{"key":{"sku":"A"},"fields":{"price":{"from":"1","to":"2"}}}}`

test "a job that closes its side early is told which exports hadn't ended" with scenarios {
  with_server(() => {
    expect send_and_close(repricing()).lines()
      == [priced_ready, repriced, unfinished("the new export")]
    expect send_and_close("{bolts.line()}\n{end_new}\n").lines()
      == [bolts_ready, unfinished("the old export")]
    expect send_and_close("{bolts.line()}\n").lines()
      == [bolts_ready, unfinished("the old export and the new export")]
  })
}

test "a last line with no line ending isn't read, and the job is told so" with scenarios {
  with_server(() => {
    expect send_and_close(repricing() + end_new).lines()
      == [priced_ready, repriced, unterminated(5)]
    expect send_and_close("{repricing()}{end_new}\r").lines()
      == [priced_ready, repriced, unterminated(5)]
    expect send_and_close(bolts.line()).lines() == [unterminated(1)]
    expect send_and_close("{repricing()}{end_new}\n").lines() == [
      priced_ready,
      repriced,
      `{"verdict":{"approved":true,"warnings":[],"rows":{"old":1,"new":1,"added":0,"removed":0,"changed":1,"unchanged":0},"columns":{"price":{"changed":1,"had_value":1,"blanked":0}}}}`,
    ]
  })
}

test "a batch that has met another error keeps that error alone" with scenarios {
  with_server(() => {
    expect send_and_close("{bolts.line()}\n{bolts.line()}\n{each("", end_old)}").lines()
      == [bolts_ready, refused("bad_message", "the batch has already begun", 2)]
  })
}

test "a connection that closes without sending a byte gets nothing" with scenarios {
  with_server(() => { expect send_and_close("").lines() == [] })
}

test "a job that drops mid-line leaves nothing behind" with scenarios {
  with_server(() => {
    expect send("job", [bolts.line(), old_bolt("Z"), end_old]) == [bolts_ready]
    expect write_bytes("job", `{"end":"ne`, 1s).bytes().is_empty()
    close("job")
    expect send("job", lone_removal("A")) == lone_removal_replies("A")
  })
}

test "a job that's still writing after its batch was refused gets the error" with scenarios {
  with_server(() => {
    job = connect()
    job.add("{repricing()}{end_old}\n")
    for sku in ["B", "C", "D"] {
      _ = tasks.sleep(5s)
      job.add("{row("new", "{sku},1")}\n")
    }

    _ = Net.shutdown(job)
    expect read_rest(job).lines()
      == [priced_ready, repriced, refused("bad_message", "that export has already ended", 5)]
  })
}

// Each of these settles a batch at once, whatever follows it.
type Ending = verdict | error

test "a job gets its closing message, whatever it goes on to write, and at any pace" (
  ending: Ending,
  writes: List<(Seconds, Kilobytes)>,
) with scenarios {
  (last_line, closing) = match ending {
    :verdict => (end_new, `{"verdict":{"approved":true,`)
    :error => (end_old, `{"error":{"code":"bad_message",`)
  }

  with_server(() => {
    job = connect()
    job.add("{repricing()}{last_line}\n")
    for (pause, size) in writes {
      _ = tasks.sleep(Duration.from_seconds(pause))
      job.add("{next.pad_end(size * 1000)}\n")
    }

    _ = Net.shutdown(job)
    received = read_rest(job)
    expect received.lines().size == 3
      and received.starts_with("{priced_ready}\n{repriced}\n{closing}")
  })
}

test "a silent job is told why it's dropped" with scenarios {
  with_server(() => {
    expect send("job", []) == []
    wait(60s)
    expect send("job", [])
      == [`{"error":{"code":"idle","message":"nothing arrived for 60s"}}`, closed]
  })
}

test "a shutdown tells a job that its batch is over" with scenarios {
  with_server(() => {
    expect send("job", [bolts.line(), old_bolt("A"), end_old]) == [bolts_ready]
    since = checkpoint()
    send_sigterm()
    expect since.exit_codes() == [0]
    expect send("job", [])
      == [`{"error":{"code":"shutting_down","message":"the server is shutting down"}}`, closed]
  })
}
