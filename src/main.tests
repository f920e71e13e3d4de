// The course of a good batch, with the real main on a simulated network and clock. Each other
// subject has a file in scenes/.
import tasks
import server/scenarios { write_bytes }
import ./scenes/batches { end_new, end_old, next, row }
import ./scenes/bolt_catalog {
  bolts, bolts_ready, lone_removal, lone_removal_replies, new_bolt, old_bolt,
}
import ./scenes/job { closed, send, with_server }

test "each change is sent as soon as it's known, and the verdict comes last" with scenarios {
  with_server(() => {
    expect send("job", [bolts.line()]) == [bolts_ready]
    expect send("job", [old_bolt("A"), old_bolt("B"), old_bolt("D"), old_bolt("E")]) == []
    expect send("job", [row("new", "0.12,A,Bolt")])
      == [`{"changed":{"key":{"sku":"A"},"fields":{"price":{"from":"0.10","to":"0.12"}}}}`]
    expect send("job", [`{"new":["0.05","C","Nut \"M4\"\n"]}`, new_bolt("D"), new_bolt("E")]) == [
      `{"removed":{"key":{"sku":"B"},"fields":{"price":"0.10","name":"Bolt"}}}`,
      `{"added":{"key":{"sku":"C"},"fields":{"price":"0.05","name":"Nut \"M4\"\n"}}}`,
    ]
    expect send("job", [end_new]) == []
    expect send("job", [end_old]) == [
      `{"verdict":{"approved":true,"warnings":[],"rows":{"old":4,"new":4,"added":1,"removed":1,"changed":1,"unchanged":2},"columns":{"price":{"changed":1,"had_value":3,"blanked":0}}}}`,
      closed,
    ]
  })
}

test "a job can ask which export to send next" with scenarios {
  with_server(() => {
    expect send("job", [bolts.line(), next]) == [bolts_ready, `{"need":"old"}`]
    expect send("job", [old_bolt("A"), old_bolt("B"), next]) == [`{"need":"new"}`]
    expect send("job", [new_bolt("A"), next]) == [`{"need":"new"}`]
    expect send("job", [new_bolt("B"), next]) == [`{"need":"old"}`]
    expect send("job", [end_old, next]) == [`{"need":"new"}`]
    expect send("job", [end_new, next]) == [
      `{"verdict":{"approved":true,"warnings":[],"rows":{"old":2,"new":2,"added":0,"removed":0,"changed":0,"unchanged":2},"columns":{}}}`,
      closed,
    ]
  })
}

test "jobs that run at once each get their own answer" with scenarios {
  with_server(() => {
    replies = simulate(only: [], () => tasks.map_index(3, job => {
      lone_removal("{job}").flat_map(line => send("job-{job}", [line]))
    }))

    for job, received in replies { expect received == lone_removal_replies("{job}") }
  })
}

test "lines may end in CR LF, and arrive a byte at a time" with scenarios {
  with_server(() => {
    var received = List<u8>()
    for byte in "{lone_removal("é").join("\r\n")}\r\n".bytes {
      received.extend(write_bytes("job", [byte], 10ms).bytes())
    }

    expect received == "{lone_removal_replies("é")[..3].join("\n")}\n"
  })
}
