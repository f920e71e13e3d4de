// How many rows a batch may remove, in all and from its end.
import json
import server/scenarios
import ./batches { Setup, end_new, end_old, exports, priced_ready, row, verdict_part, warnings }
import ./bolt_catalog { bolts, bolts_ready, new_bolt, old_bolt }
import ./job { closed, send, with_server }

fn allowing(share: Int, tail: Text? = none) -> Setup {
  Setup { max_removed_percent: "{share}", max_missing_from_end: tail }
}

// The old export has this many rows, from K00001, and the new one has those that are kept. Checks
// that all the others are removed, and returns the verdict.
fn verdict_on(rows: Size, setup: Setup, is_kept: fn(Int) -> Bool) -> Text {
  removal = `{"removed":{"key":{"sku":"SKU"},"fields":{"price":"1"}}}`
  var lines = List<Text>(), expected: List<Text> = [priced_ready]
  for id in 1..=rows {
    sku = "K{id.zero_pad(5)}"
    lines.push(row("old", "{sku},1"))
    if is_kept(id) {
      lines.push(row("new", "{sku},1"))
    } else {
      expected.push(removal.replace("SKU", sku))
    }
  }

  var received = setup.run(lines + [end_old, end_new])
  closing = received.pop() else panic("the server sent nothing")
  expect received == expected
  closing
}

// The verdict on a batch whose only changes are removals.
fn removal_verdict(rows: Int, removed: Int, warnings: [Text]) -> Text {
  counts = json.object()
    .int("old", rows)
    .int("new", rows - removed)
    .int("added", 0)
    .int("removed", removed)
    .int("changed", 0)
    .int("unchanged", rows - removed)
  closing = json.object()
    .bool("approved", warnings.is_empty())
    .raw_list("warnings", warnings)
    .object("rows", counts)
    .raw("columns", `{}`)
  json.object().object("verdict", closing).finish()
}

fn approved(removed: Int, of: Int) -> Text { removal_verdict(of, removed, []) }

// The verdict on an export that lacks just this many rows, all at its end.
fn cut_short(lost: Int, of: Int) -> Text {
  removal_verdict(of, lost, [`{"cut_short":{"missing_from_end":N}}`.replace("N", "{lost}")])
}

test "an export that was cut short isn't approved" with scenarios {
  with_server(() => {
    expect send("job", [
      bolts.line(),
      old_bolt("A"),
      new_bolt("A"),
      end_new,
      old_bolt("B"),
      end_old,
    ])
      == [
        bolts_ready,
        `{"removed":{"key":{"sku":"B"},"fields":{"price":"0.10","name":"Bolt"}}}`,
        `{"verdict":{"approved":false,"warnings":[{"cut_short":{"missing_from_end":1}}],"rows":{"old":2,"new":1,"added":0,"removed":1,"changed":0,"unchanged":1},"columns":{}}}`,
        closed,
      ]
  })
}

test "a share's last decimal place decides the verdict" with scenarios {
  (share, closing) = each(
    ("33.3334", `{"verdict":{"approved":true,"warnings":[],`),
    ("33.3333", `{"verdict":{"approved":false,"warnings":[{"cut_short":{"missing_from_end":1}}],`),
  )
  with_server(() => {
    expect send("job", [Setup { ..bolts, max_removed_percent: share }.line()]) == [bolts_ready]
    expect send("job", [old_bolt("A"), new_bolt("A"), old_bolt("B"), new_bolt("B"), old_bolt("C")])
      == []
    expect send("job", [end_old, end_new]) == [
      `{"removed":{"key":{"sku":"C"},"fields":{"price":"0.10","name":"Bolt"}}}`,
      closing
        + `"rows":{"old":3,"new":2,"added":0,"removed":1,"changed":0,"unchanged":2},"columns":{}}}`,
      closed,
    ]
  })
}

test "a lost tail of over 100 rows is cut short, even within the share" with scenarios {
  with_server(() => {
    expect verdict_on(10_000, allowing(5), id => id <= 9899)
      == `{"verdict":{"approved":false,"warnings":[{"cut_short":{"missing_from_end":101}}],"rows":{"old":10000,"new":9899,"added":0,"removed":101,"changed":0,"unchanged":9899},"columns":{}}}`
    expect verdict_on(10_000, allowing(5, tail: "101"), id => id <= 9899)
      == approved(101, of: 10_000)
  })
}

test "a batch that uses up both allowances is approved" with scenarios {
  with_server(() => {
    expect verdict_on(10_000, allowing(5), id => id <= 9900) == approved(100, of: 10_000)
    expect verdict_on(10_000, allowing(5), id => 401 <= id <= 9900) == approved(500, of: 10_000)
  })
}

test "a job can insist on its very last row" with scenarios {
  with_server(() => {
    expect verdict_on(10_000, allowing(5, tail: "0"), id => id != 10_000)
      == cut_short(1, of: 10_000)
    expect verdict_on(10_000, allowing(5, tail: "0"), id => id != 9999) == approved(1, of: 10_000)
  })
}

test "an allowed tail doesn't excuse the share, and two reasons give one warning" with scenarios {
  with_server(() => {
    expect verdict_on(10_000, allowing(5, tail: "5000"), id => id <= 9000)
      == cut_short(1000, of: 10_000)
    expect verdict_on(10_000, allowing(5), id => id <= 9000) == cut_short(1000, of: 10_000)
  })
}

test "a share of 100 doesn't excuse the tail" with scenarios {
  with_server(() => {
    expect verdict_on(10_000, allowing(100), _ => false) == cut_short(10_000, of: 10_000)
    expect verdict_on(10_000, allowing(100, tail: "10000"), _ => false)
      == approved(10_000, of: 10_000)
  })
}

test "a cut value before a short tail is only held if no tail is allowed" with scenarios {
  olds: List<Text> = ["A,129.00", "B,2.00"]
  strict = allowing(50, tail: "0")
  with_server(() => {
    replies = allowing(50).run(exports(olds, ["A,12"]))
    expect warnings(replies) == `[]`
    expect verdict_part(replies, "rows")
      == `{"old":2,"new":1,"added":0,"removed":1,"changed":1,"unchanged":0}`

    expect warnings(strict.run(exports(olds, ["A,12"]))) == `[{"cut_short":{"missing_from_end":1}}]`

    // A footer hides the tail even then.
    with_footer = strict.run(exports(olds, ["A,12", "TOTAL,1"]))
    expect warnings(with_footer) == `[]`
    expect verdict_part(with_footer, "rows")
      == `{"old":2,"new":2,"added":1,"removed":1,"changed":1,"unchanged":0}`
  })
}
