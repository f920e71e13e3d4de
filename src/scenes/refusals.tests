// A bad setup or a bad line ends a batch with an error.
import server/scenarios
import ./batches { Setup, end_new, end_old, exports, lone_error, row, warnings }
import ./bolt_catalog { bolts, bolts_ready, old_bolt }
import ./job { closed, refused, send, send_and_close, unterminated, with_server }

test "a setup that can't be used is refused" with scenarios {
  with_server(() => {
    expect send("a", ["hello"]) == [
      `{"error":{"code":"bad_message","message":"must be JSON, but has a syntax error at byte 0","line":1}}`,
      closed,
    ]
    expect send("c", [old_bolt("A")])
      == [refused("bad_message", "the first message has to be compare", 1), closed]
    expect send("d", [Setup { ..bolts, max_removed_percent: "100.5" }.line()])
      == [refused("bad_message", `"compare.max_removed_percent": must be 0 to 100`, 1), closed]
    expect send("b", [bolts.line().replace(`"price","sku"`, `"sku"`)]) == [
      `{"error":{"code":"bad_columns","message":"the new export has no column 'price'","line":1}}`,
      closed,
    ]
  })
}

test "a share that's negative or too fine is refused, and not rounded" with scenarios {
  (share, reason) = each(
    ("33.33335", "must have at most 4 digits after the point"),
    ("-0.0001", "must be 0 to 100"),
  )
  with_server(() => {
    expect send("job", [Setup { ..bolts, max_removed_percent: share }.line()])
      == [refused("bad_message", `"compare.max_removed_percent": ` + reason, 1), closed]
  })
}

test "a tail's allowance that's negative or a fraction is refused" with scenarios {
  (tail, reason) = each(("-1", "must be at least 0"), ("2.5", "must be a whole number"))
  with_server(() => {
    expect send("job", [Setup { max_missing_from_end: tail }.line()])
      == [refused("bad_message", `"compare.max_missing_from_end": ` + reason, 1), closed]
  })
}

test "a tail's allowance is plain digits, and fits in 63 bits" with scenarios {
  tail = each("100.0", `"100"`, "1e2", "9223372036854775808")
  with_server(() => {
    expect lone_error(Setup { max_missing_from_end: tail }.run(exports([], [])))
      == ("bad_message", 1)
    expect warnings(Setup { max_missing_from_end: "9223372036854775807" }.run(exports([], [])))
      == `[]`
  })
}

test "a misspelled setting is refused, and not passed over" with scenarios {
  line = each(
    Setup { skip_repeats: "true" }.line().replace("skip_repeats", "skip_repeat"),
    Setup {}.line().replace(`"key"`, `"ignored":["price"],"key"`),
  )
  with_server(() => {
    replies = send_and_close("{line}\n{end_old}\n{end_new}\n").lines().map(reply => copy reply)
    expect lone_error(replies) == ("bad_message", 1)
  })
}

test "a job that speaks another protocol is told what's wrong too" with scenarios {
  with_server(() => {
    expect send_and_close("POST / HTTP/1.1\r\n\r\n{bolts.line()}\n").lines()
      == [refused("bad_message", "must be JSON, but has a syntax error at byte 0", 1)]
    tls_hello: List<u8> = [0x16, 3, 1, 2, 0, 1, 0, 1, 0xfc, 3, 3]
    expect send_and_close(tls_hello).lines() == [unterminated(1)]
  })
}

test "a bad line ends the batch with no verdict" with scenarios {
  (line, code, message) = each(
    (old_bolt("A"), "out_of_order", "the export's previous row has a later key"),
    (old_bolt("B"), "duplicate_key", "the export's previous row has the same key"),
    (row("new", "B"), "bad_row", "the row has 1 cell, not 3"),
    (`{"new":["0.10","B",null]}`, "bad_message", `"new[2]": is null`),
    (bolts.line(), "bad_message", "the batch has already begun"),
  )
  with_server(() => {
    expect send("job", [bolts.line(), old_bolt("B"), line, end_old, end_new])
      == [bolts_ready, refused(code, message, 3), closed]
  })
}

test "an export can't go on after its end" with scenarios {
  with_server(() => {
    expect send("job", [bolts.line(), end_old, each(old_bolt("A"), end_old), end_new])
      == [bolts_ready, refused("bad_message", "that export has already ended", 3), closed]
  })
}
