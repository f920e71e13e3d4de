// These tests run the real main on a simulated network and clock.
import tasks
import server/scenarios { write_bytes }
import ./scenes/batches { Setup, end_new, end_old, next, row }
import ./scenes/bolt_catalog {
  bolts, bolts_ready, lone_removal, lone_removal_replies, new_bolt, old_bolt,
}
import ./scenes/job { closed, refused, send, send_and_close, unterminated, with_server }

test "each change is sent as soon as it's known, and the verdict comes last" with scenarios {
  with_server(() => {
    expect send("job", [bolts.line()]) == [bolts_ready]
    expect send("job", [old_bolt("A"), old_bolt("B"), old_bolt("D"), old_bolt("E")]) == []
    expect send("job", [row("new", "0.12,A,Bolt")])
      == [`{"changed":{"key":{"sku":"A"},"fields":{"price":{"from":"0.10","to":"0.12"}}}}`]
    expect send("job", [`{"new":["0.05","C","Nut \"M4\"\n"]}`, new_bolt("D"), new_bolt("E")]) == [
      `{"removed":{"key":{"sku":"B"},"fields":{"price":"0.10","name":"Bolt"}}}`,
      `{"added":{"key":{"sku":"C"},"fields":{"price":"0.05","name":"Nut \"M4\"\n"}}}`,
    ]
    expect send("job", [end_new]) == []
    expect send("job", [end_old]) == [
      `{"verdict":{"approved":true,"warnings":[],"rows":{"old":4,"new":4,"added":1,"removed":1,"changed":1,"unchanged":2},"columns":{"price":{"changed":1,"had_value":3,"blanked":0}}}}`,
      closed,
    ]
  })
}

test "renamed, reordered and ignored columns aren't changes" with scenarios {
  with_server(() => {
    expect send("job", [
      Setup {
        columns: `{"old":["id","title","fax"],"new":["seen","name","sku"],"renamed":{"id":"sku","title":"name"},"key":["sku"],"ignore":["fax","seen"]}`,
        max_removed_percent: "0",
      }.line(),
      row("old", "A,Bolt,555"),
      row("new", "today,Bolt,A"),
      end_old,
      end_new,
    ])
      == [
        `{"ready":{"key":["sku"],"compared":["name"]}}`,
        `{"verdict":{"approved":true,"warnings":[],"rows":{"old":1,"new":1,"added":0,"removed":0,"changed":0,"unchanged":1},"columns":{}}}`,
        closed,
      ]
  })
}

test "a job can ask which export to send next" with scenarios {
  with_server(() => {
    expect send("job", [bolts.line(), next]) == [bolts_ready, `{"need":"old"}`]
    expect send("job", [old_bolt("A"), old_bolt("B"), next]) == [`{"need":"new"}`]
    expect send("job", [new_bolt("A"), next]) == [`{"need":"new"}`]
    expect send("job", [new_bolt("B"), next]) == [`{"need":"old"}`]
    expect send("job", [end_old, next]) == [`{"need":"new"}`]
    expect send("job", [end_new, next]) == [
      `{"verdict":{"approved":true,"warnings":[],"rows":{"old":2,"new":2,"added":0,"removed":0,"changed":0,"unchanged":2},"columns":{}}}`,
      closed,
    ]
  })
}

test "an export that was cut short isn't approved" with scenarios {
  with_server(() => {
    expect send("job", [
      bolts.line(),
      old_bolt("A"),
      new_bolt("A"),
      end_new,
      old_bolt("B"),
      end_old,
    ])
      == [
        bolts_ready,
        `{"removed":{"key":{"sku":"B"},"fields":{"price":"0.10","name":"Bolt"}}}`,
        `{"verdict":{"approved":false,"warnings":[{"cut_short":{"missing_from_end":1}}],"rows":{"old":2,"new":1,"added":0,"removed":1,"changed":0,"unchanged":1},"columns":{}}}`,
        closed,
      ]
  })
}

test "a column that has gone blank isn't approved" with scenarios {
  with_server(() => {
    expect send("job", [bolts.line(), old_bolt("A"), row("new", ",A,Bolt"), end_old, end_new]) == [
      bolts_ready,
      `{"changed":{"key":{"sku":"A"},"fields":{"price":{"from":"0.10","to":""}}}}`,
      `{"verdict":{"approved":false,"warnings":[{"blank_column":"price"}],"rows":{"old":1,"new":1,"added":0,"removed":0,"changed":1,"unchanged":0},"columns":{"price":{"changed":1,"had_value":1,"blanked":1}}}}`,
      closed,
    ]
  })
}

test "a bad line ends the batch with no verdict" with scenarios {
  (line, code, message) = each(
    (old_bolt("A"), "out_of_order", "the export's previous row has a later key"),
    (old_bolt("B"), "duplicate_key", "the export's previous row has the same key"),
    (row("new", "B"), "bad_row", "the row has 1 cell, not 3"),
    (`{"new":["0.10","B",null]}`, "bad_message", `"new[2]": is null`),
    (bolts.line(), "bad_message", "the batch has already begun"),
  )
  with_server(() => {
    expect send("job", [bolts.line(), old_bolt("B"), line, end_old, end_new])
      == [bolts_ready, refused(code, message, 3), closed]
  })
}

test "an export can't go on after its end" with scenarios {
  with_server(() => {
    expect send("job", [bolts.line(), end_old, each(old_bolt("A"), end_old), end_new])
      == [bolts_ready, refused("bad_message", "that export has already ended", 3), closed]
  })
}

test "a setup that can't be used is refused" with scenarios {
  with_server(() => {
    expect send("a", ["hello"]) == [
      `{"error":{"code":"bad_message","message":"must be JSON, but has a syntax error at byte 0","line":1}}`,
      closed,
    ]
    expect send("c", [old_bolt("A")])
      == [refused("bad_message", "the first message has to be compare", 1), closed]
    expect send("d", [Setup { ..bolts, max_removed_percent: "100.5" }.line()])
      == [refused("bad_message", `"compare.max_removed_percent": must be 0 to 100`, 1), closed]
    expect send("b", [bolts.line().replace(`"price","sku"`, `"sku"`)]) == [
      `{"error":{"code":"bad_columns","message":"the new export has no column 'price'","line":1}}`,
      closed,
    ]
  })
}

test "jobs that run at once each get their own answer" with scenarios {
  with_server(() => {
    replies = simulate(only: [], () => tasks.map_index(3, job => {
      lone_removal("{job}").flat_map(line => send("job-{job}", [line]))
    }))

    for job, received in replies { expect received == lone_removal_replies("{job}") }
  })
}

test "lines may end in CR LF, and arrive a byte at a time" with scenarios {
  with_server(() => {
    var received = List<u8>()
    for byte in "{lone_removal("é").join("\r\n")}\r\n".bytes {
      received.extend(write_bytes("job", [byte], 10ms).bytes())
    }

    expect received == "{lone_removal_replies("é")[..3].join("\n")}\n"
  })
}

test "a key can have several columns, each sorted as text or as a number" with scenarios {
  with_server(() => {
    expect send("job", [
      Setup {
        columns: `{"old":["size","price","sku"],"new":["sku","size","price"],"key":["sku","size"],"numeric":["size"]}`,
        max_removed_percent: "100",
      }.line(),
      row("old", "9,0.10,10"),
      row("old", "10,0.20,10"),
      row("old", "2,0.30,9"),
      end_old,
      row("new", "10,10,0.25"),
      row("new", "9,2,0.30"),
      row("new", "9,10,0.40"),
      row("new", "9,9,0.50"),
    ])
      == [
        `{"ready":{"key":["sku","size"],"compared":["price"]}}`,
        `{"removed":{"key":{"sku":"10","size":"9"},"fields":{"price":"0.10"}}}`,
        `{"changed":{"key":{"sku":"10","size":"10"},"fields":{"price":{"from":"0.20","to":"0.25"}}}}`,
        `{"added":{"key":{"sku":"9","size":"10"},"fields":{"price":"0.40"}}}`,
        refused("out_of_order", "the export's previous row has a later key", 9),
        closed,
      ]
  })
}

test "a share's last decimal place decides the verdict" with scenarios {
  (share, closing) = each(
    ("33.3334", `{"verdict":{"approved":true,"warnings":[],`),
    ("33.3333", `{"verdict":{"approved":false,"warnings":[{"cut_short":{"missing_from_end":1}}],`),
  )
  with_server(() => {
    expect send("job", [Setup { ..bolts, max_removed_percent: share }.line()]) == [bolts_ready]
    expect send("job", [old_bolt("A"), new_bolt("A"), old_bolt("B"), new_bolt("B"), old_bolt("C")])
      == []
    expect send("job", [end_old, end_new]) == [
      `{"removed":{"key":{"sku":"C"},"fields":{"price":"0.10","name":"Bolt"}}}`,
      closing
        + `"rows":{"old":3,"new":2,"added":0,"removed":1,"changed":0,"unchanged":2},"columns":{}}}`,
      closed,
    ]
  })
}

test "a share that's negative or too fine is refused, and not rounded" with scenarios {
  (share, reason) = each(
    ("33.33335", "must have at most 4 digits after the point"),
    ("-0.0001", "must be 0 to 100"),
  )
  with_server(() => {
    expect send("job", [Setup { ..bolts, max_removed_percent: share }.line()])
      == [refused("bad_message", `"compare.max_removed_percent": ` + reason, 1), closed]
  })
}

test "a job that speaks another protocol is told what's wrong too" with scenarios {
  with_server(() => {
    expect send_and_close("POST / HTTP/1.1\r\n\r\n{bolts.line()}\n").lines()
      == [refused("bad_message", "must be JSON, but has a syntax error at byte 0", 1)]
    tls_hello: List<u8> = [0x16, 3, 1, 2, 0, 1, 0, 1, 0xfc, 3, 3]
    expect send_and_close(tls_hello).lines() == [unterminated(1)]
  })
}
