// What `skip_repeats` does with a row that's sent twice running.
import server/scenarios
import ./batches {
  Setup, end_new, end_old, exports, lone_error, next, priced_ready, row, verdict_part, warnings,
}
import ./job { refused, with_server }

// These exports were fetched page by page.
const paged: Setup = Setup {
  columns: `{"old":["sku","price","page"],"new":["sku","price","page"],"key":["sku"],"ignore":["page"]}`,
  skip_repeats: "true",
}

fn with_repeats() -> List<Text> {
  exports(
    ["A,1.00,1", "B,2.00,1"],
    ["A,1.00,1", "B,2.50,1", "B,2.50,1", "C,3.00,1", "C,3.00,1", "C,3.00,1"],
  )
}

fn without_repeats() -> List<Text> {
  exports(["A,1.00,1", "B,2.00,1"], ["A,1.00,1", "B,2.50,1", "C,3.00,1"])
}

const paged_changes: List<Text> = [
  priced_ready,
  `{"changed":{"key":{"sku":"B"},"fields":{"price":{"from":"2.00","to":"2.50"}}}}`,
  `{"added":{"key":{"sku":"C"},"fields":{"price":"3.00"}}}`,
]

test "skipped repeats alter nothing but their own count" with scenarios {
  closing = `{"verdict":{"approved":true,"warnings":[],"rows":{"old":2,"new":3,"added":1,"removed":0,"changed":1,"unchanged":1},"columns":{"price":{"changed":1,"had_value":2,"blanked":0}},"repeats":{"old":0,"new":N}}}`
  with_server(() => {
    expect paged.run(with_repeats()) == paged_changes + [closing.replace("N", "3")]
    expect paged.run(without_repeats()) == paged_changes + [closing.replace("N", "0")]
  })
}

test "unless a job asks, repeats are neither skipped nor counted" with scenarios {
  skip_repeats: Text? = each(some("false"), none)
  setup = Setup { ..paged, skip_repeats }
  with_server(() => {
    expect setup.run(with_repeats())
      == paged_changes[..2]
        + [refused("duplicate_key", "the export's previous row has the same key", 7)]
    expect setup.run(without_repeats())
      == paged_changes + [
        `{"verdict":{"approved":true,"warnings":[],"rows":{"old":2,"new":3,"added":1,"removed":0,"changed":1,"unchanged":1},"columns":{"price":{"changed":1,"had_value":2,"blanked":0}}}}`,
      ]
  })
}

test "repeats don't count in the share that's removed" with scenarios {
  (share, expected) = each(
    ("50", `[]`),
    (`"50"`, `[]`),
    ("49.9999", `[{"cut_short":{"missing_from_end":1}}]`),
    (`"49.9999"`, `[{"cut_short":{"missing_from_end":1}}]`),
  )
  lines = exports(["A,1.00,1", "A,1.00,1", "A,1.00,1", "B,2.00,1", "B,2.00,1"], ["A,1.00,1"])
  with_server(() => {
    replies = Setup { ..paged, max_removed_percent: share }.run(lines)
    expect replies[..replies.size - 1]
      == [priced_ready, `{"removed":{"key":{"sku":"B"},"fields":{"price":"2.00"}}}`]
    expect warnings(replies) == expected
    expect verdict_part(replies, "rows")
      == `{"old":2,"new":1,"added":0,"removed":1,"changed":0,"unchanged":1}`
    expect verdict_part(replies, "repeats") == `{"old":3,"new":0}`
  })
}

// All the replies to a batch of one unchanged row, and these repeats of it.
fn lone_row_replies(repeats: Str) -> List<Text> {
  closing = `{"verdict":{"approved":true,"warnings":[],"rows":{"old":1,"new":1,"added":0,"removed":0,"changed":0,"unchanged":1},"columns":{},"repeats":REPEATS}}`
  [priced_ready, closing.replace("REPEATS", repeats)]
}

test "a repeat may follow other lines, and differ in an ignored column" with scenarios {
  with_server(() => {
    replies = paged.run([
      row("old", "A,1.00,1"),
      row("new", "A,1.00,1"),
      next,
      row("old", "A,1.00,1"),
      row("new", "A,1.00,2"),
      end_old,
      end_new,
    ])
    expect replies == [priced_ready, `{"need":"old"}`, lone_row_replies(`{"old":1,"new":1}`)[1]]
  })
}

test "a row may be repeated any number of times" with scenarios {
  lines = List.filled(200_000, row("old", "A,1.00,1")) + exports([], ["A,1.00,1"])
  with_server(() => {
    expect paged.run(lines) == lone_row_replies(`{"old":199999,"new":0}`)
  })
}

test "a bad line is still refused after a repeat, which counts as a line" with scenarios {
  first = row("old", "A,1.00,1")
  with_server(() => {
    expect paged.run([first, first, row("old", "B,2.00,1"), first])
      == [priced_ready, refused("out_of_order", "the export's previous row has a later key", 5)]
    expect paged.run([first, first, row("old", "A,1.00")])
      == [priced_ready, refused("bad_row", "the row has 2 cells, not 3", 4)]
    expect paged.run([first, first, end_old, first])
      == [priced_ready, refused("bad_message", "that export has already ended", 5)]
  })
}

test "a second price for a key is never skipped, even once the first has been paired"
    with scenarios {
  (side, other) = each(("old", "new"), ("new", "old"))
  first = row(side, "A,1.00,1")
  between = if each(false, true) { row(other, "A,1.00,1") } else { copy first }
  message = "the export's previous row has the same key, but differs in a compared field"
  with_server(() => {
    expect paged.run([first, between, row(side, "A,2.00,1"), end_old, end_new])
      == [priced_ready, refused("duplicate_key", message, 4)]
  })
}

test "skip_repeats has to be true or false" with scenarios {
  setup = Setup { ..paged, skip_repeats: each(`"true"`, "1", "null") }
  with_server(() => {
    expect lone_error(setup.run(without_repeats())) == ("bad_message", 1)
  })
}
