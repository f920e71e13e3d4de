// A verdict's counts by column, blank columns, and what `checks` can ask of a column.
import json
import server/scenarios
import ./batches { Setup, end_new, end_old, exports, lone_error, row, verdict_part, warnings }
import ./bolt_catalog { bolts, bolts_ready, old_bolt }
import ./job { closed, refused, send, with_server }

const shop_columns = `{"old":["sku","price","note"],"new":["sku","price","note"],"key":["sku"]}`

// The old export calls the price `cost`.
const renamed_columns = `{"old":["sku","cost","note"],"new":["sku","price","note"],"key":["sku"],"renamed":{"cost":"price"}}`

// The rows of a small shop, numbered as in K01. They all have this price, and no note.
fn products(letter: Str, first: Size, last: Size, price: Str) -> List<Text> {
  List.filled_by(last - first + 1, at => "{letter}{(first + at).zero_pad(2)},{price},")
}

// K01 to K10. Only the first has a note.
fn shop() -> List<Text> { ["K01,5.00,sale"] + products("K", 2, 10, "5.00") }

// One price has risen, and another is empty.
fn repriced_shop() -> List<Text> { ["K01,6.00,sale", "K02,,"] + shop()[2..] }

// All the replies when the shop's catalog has become these rows.
fn shop_replies(news: [Text], checks: Text? = none, columns: Str = shop_columns) -> List<Text> {
  Setup { columns, checks }.run(exports(shop(), news))
}

test "a verdict counts the fields of each column that changed" with scenarios {
  with_server(() => {
    expect shop_replies(repriced_shop()).last()
      == `{"verdict":{"approved":true,"warnings":[],"rows":{"old":10,"new":10,"added":0,"removed":0,"changed":2,"unchanged":8},"columns":{"price":{"changed":2,"had_value":10,"blanked":1}}}}`
    expect verdict_part(shop_replies(shop()), "columns") == `{}`
  })
}

// K03 to K07 are gone too, and 90 rows with no price or note are added.
fn restocked_shop() -> List<Text> {
  repriced_shop()[..2] + repriced_shop()[7..] + products("L", 1, 90, "")
}

test "added and removed rows count in no column, and don't dilute a limit" with scenarios {
  with_server(() => {
    replies = shop_replies(
      restocked_shop(),
      `{"price":{"max_changed_percent":39,"max_blanked_percent":20}}`,
    )
    expect warnings(replies) == `[{"too_many_changed":"price"}]`
    expect verdict_part(replies, "columns") == `{"price":{"changed":2,"had_value":5,"blanked":1}}`
  })
}

test "a column may move by exactly its limits, and no more" with scenarios {
  columns = each(shop_columns, renamed_columns)
  (checks, expected) = each(
    (`{}`, `[]`),
    (`{"price":{}}`, `[]`),
    (`{"price":{"max_changed_percent":"19"}}`, `[{"too_many_changed":"price"}]`),
    (`{"price":{"max_blanked_percent":"9"}}`, `[{"too_many_blanked":"price"}]`),
    (`{"price":{"max_changed_percent":"20","max_blanked_percent":"10"}}`, `[]`),
    (`{"price":{"max_changed_percent":20,"max_blanked_percent":10}}`, `[]`),
    (
      `{"price":{"max_changed_percent":19.9999,"max_blanked_percent":9.9999}}`,
      `[{"too_many_changed":"price"},{"too_many_blanked":"price"}]`,
    ),
  )
  with_server(() => {
    expect warnings(shop_replies(repriced_shop(), checks, columns: columns)) == expected
  })
}

const strict_checks =
  `{"note":{"max_changed_percent":0},"price":{"max_changed_percent":0,"max_blanked_percent":0}}`

test "the limits' warnings come last, column by column" with scenarios {
  with_server(() => {
    emptied = products("K", 1, 4, "")
    expect warnings(shop_replies(emptied, strict_checks))
      == `[{"cut_short":{"missing_from_end":6}},{"blank_column":"price"},{"blank_column":"note"},{"too_many_changed":"price"},{"too_many_blanked":"price"},{"too_many_changed":"note"}]`
  })
}

test "with no kept rows, no limit is broken" with scenarios {
  with_server(() => {
    expect Setup { columns: shop_columns, checks: strict_checks }.run(exports([], shop())).last()
      == `{"verdict":{"approved":true,"warnings":[],"rows":{"old":0,"new":10,"added":10,"removed":0,"changed":0,"unchanged":0},"columns":{}}}`
  })
}

test "only a compared column can have checks" with scenarios {
  (name, columns) = each(
    ("sku", copy shop_columns),
    ("size", copy shop_columns),
    ("note", shop_columns.replace(`"key"`, `"ignore":["note"],"key"`)),
    ("cost", copy renamed_columns),
  )
  with_server(() => {
    expect shop_replies(shop(), `{"price":{},"NAME":{}}`.replace("NAME", name), columns: columns)
      == [refused("bad_columns", "'{name}' isn't a compared column, so it can't have checks", 1)]
  })
}

test "checks that are misspelled, mistyped or out of range are refused" with scenarios {
  checks = each(
    `{"price":{"max":1}}`,
    `{"price":{"max_changed_percent":101}}`,
    `{"price":{"max_changed_percent":"many"}}`,
    `{"price":{"max_changed_percent":true}}`,
    `{"price":{"max_changed_percent":null}}`,
    `{"price":{"max_blanked_percent":-0.0001}}`,
    `{"price":{"max_blanked_percent":9.99999}}`,
    `{"price":{"max_blanked_percent":1,"max_blanked_percent":100}}`,
    `{"price":{"max_blanked_percent":1},"price":{}}`,
    `{"price":{"placeholders":[0]}}`,
    `{"price":{"placeholders":"NULL"}}`,
    `{"price":{"may_go_blank":"true"}}`,
    `{"price":null}`,
    `null`,
    `[]`,
  )
  with_server(() => {
    expect lone_error(shop_replies(shop(), checks)) == ("bad_message", 1)
  })
}

test "a column that has gone blank isn't approved" with scenarios {
  with_server(() => {
    expect send("job", [bolts.line(), old_bolt("A"), row("new", ",A,Bolt"), end_old, end_new]) == [
      bolts_ready,
      `{"changed":{"key":{"sku":"A"},"fields":{"price":{"from":"0.10","to":""}}}}`,
      `{"verdict":{"approved":false,"warnings":[{"blank_column":"price"}],"rows":{"old":1,"new":1,"added":0,"removed":0,"changed":1,"unchanged":0},"columns":{"price":{"changed":1,"had_value":1,"blanked":1}}}}`,
      closed,
    ]
  })
}

test "a zero-width or no-break space is blank" with scenarios {
  price = each("\u{200b}", "\u{feff}", "\u{a0}")
  with_server(() => {
    replies = Setup {}.run(exports(["A,1.00"], ["A,{price}"]))
    expect warnings(replies) == `[{"blank_column":"price"}]`
    expect verdict_part(replies, "columns") == `{"price":{"changed":1,"had_value":1,"blanked":1}}`
  })
}

test "any other invisible character is a value, unless it's a placeholder" with scenarios {
  price = each("\u{0}", "\u{ad}", "\u{200e}")
  lines = exports(["A,1.00"], ["A,{price}"])
  checks = json.object().object("price", json.object().texts("placeholders", [price])).finish()
  with_server(() => {
    unchecked = Setup {}.run(lines)
    expect warnings(unchecked) == `[]`
    expect verdict_part(unchecked, "columns") == `{"price":{"changed":1,"had_value":1,"blanked":0}}`

    checked = Setup { checks }.run(lines)
    expect warnings(checked) == `[{"blank_column":"price"}]`
    expect verdict_part(checked, "columns") == `{"price":{"changed":1,"had_value":1,"blanked":1}}`
  })
}

// The first five prices are NULL, and the rest are 0.00.
fn unpriced_shop() -> List<Text> {
  ["K01,NULL,sale"] + products("K", 2, 5, "NULL") + products("K", 6, 10, "0.00")
}

const price_placeholders = `{"price":{"placeholders":["NULL","0.00"]}}`

test "a column of placeholders has gone blank, and its changes are the same" with scenarios {
  with_server(() => {
    unchecked = shop_replies(unpriced_shop())
    expect warnings(unchecked) == `[]`
    expect verdict_part(unchecked, "columns")
      == `{"price":{"changed":10,"had_value":10,"blanked":0}}`

    checked = shop_replies(
      unpriced_shop(),
      each(price_placeholders, `{"price":{"placeholders":["0.00","NULL","","0.00"]}}`),
    )
    expect checked.size == 12 and checked[..11] == unchecked[..11]
    expect warnings(checked) == `[{"blank_column":"price"}]`
    expect verdict_part(checked, "columns")
      == `{"price":{"changed":10,"had_value":10,"blanked":10}}`
  })
}

test "a placeholder matches exactly, in case and spaces too" with scenarios {
  with_server(() => {
    news = unpriced_shop()[..9] + [each("K10,null,", "K10,NULL ,", "K10,0.0,")]
    replies = shop_replies(news, price_placeholders)
    expect warnings(replies) == `[]`
    expect verdict_part(replies, "columns") == `{"price":{"changed":10,"had_value":10,"blanked":9}}`
  })
}

test "a placeholder in an added row doesn't save a blank column" with scenarios {
  with_server(() => {
    news = unpriced_shop() + ["L01,NULL,"]
    expect warnings(shop_replies(news, price_placeholders)) == `[{"blank_column":"price"}]`
  })
}

// The only note has been cleared.
fn shop_without_notes() -> List<Text> { products("K", 1, 10, "5.00") }

test "a placeholder is blank in the old export too, and its change is still sent" with scenarios {
  with_server(() => {
    replies = shop_replies(shop_without_notes(), `{"note":{"placeholders":["sale"]}}`)
    expect replies[1]
      == `{"changed":{"key":{"sku":"K01"},"fields":{"note":{"from":"sale","to":""}}}}`
    expect warnings(replies) == `[]`
    expect verdict_part(replies, "columns") == `{"note":{"changed":1,"had_value":0,"blanked":0}}`
  })
}

test "only may_go_blank lets a column go blank, and its limits still apply" with scenarios {
  (checks, expected) = each(
    (`{"note":{"max_blanked_percent":100}}`, `[{"blank_column":"note"}]`),
    (`{"note":{"may_go_blank":false}}`, `[{"blank_column":"note"}]`),
    (`{"price":{"may_go_blank":true,"placeholders":["sale"]}}`, `[{"blank_column":"note"}]`),
    (`{"note":{"may_go_blank":true}}`, `[]`),
    (`{"note":{"may_go_blank":true,"max_blanked_percent":99}}`, `[{"too_many_blanked":"note"}]`),
    (`{"note":{"may_go_blank":true,"max_changed_percent":9}}`, `[{"too_many_changed":"note"}]`),
  )
  with_server(() => {
    expect warnings(shop_replies(shop_without_notes())) == `[{"blank_column":"note"}]`
    expect warnings(shop_replies(shop_without_notes(), checks)) == expected
  })
}
