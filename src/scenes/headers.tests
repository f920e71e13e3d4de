// A row that's its own export's column names is refused.
import server/scenarios
import ./batches {
  Setup, end_old, exports, priced_columns, priced_ready, row, verdict_part, warnings,
}
import ./job { refused, with_server }

fn header_at(line: Int) -> Text { refused("bad_row", "the row is the export's header", line) }

test "a repeated header isn't taken for a product" with scenarios {
  setup = Setup { skip_repeats: each("false", "true") }
  olds: List<Text> = ["A,1.00", "B,2.00"]
  with_server(() => {
    expect setup.run(exports(olds, ["A,1.00", "sku,price"])) == [priced_ready, header_at(6)]

    replies = Setup {}.run(exports(olds, ["A,1.00", each("sku,3.00", "price,sku", "sku,Price")]))
    expect warnings(replies) == `[]`
    expect verdict_part(replies, "rows")
      == `{"old":2,"new":2,"added":1,"removed":1,"changed":0,"unchanged":1}`
  })
}

test "a header is its own export's names, before renaming" with scenarios {
  setup = Setup {
    columns: `{"old":["sku","cost"],"new":["sku","price"],"key":["sku"],"renamed":{"cost":"price"}}`,
  }

  with_server(() => {
    expect setup.run(exports(["sku,cost"], [])) == [priced_ready, header_at(2)]
    expect setup.run(exports(["z,1.00", "sku,cost"], [])) == [priced_ready, header_at(3)]

    replies = setup.run(exports(["sku,price"], ["sku,cost"]))
    expect warnings(replies) == `[]`
    expect verdict_part(replies, "rows")
      == `{"old":1,"new":1,"added":0,"removed":0,"changed":1,"unchanged":0}`
  })
}

test "a header is called one, even where it would be refused for another reason" with scenarios {
  numeric = Setup { columns: priced_columns.replace(`"key"`, `"numeric":["sku"],"key"`) }
  paged = Setup {
    columns: `{"old":["sku","price","page"],"new":["sku","price","page"],"key":["sku"],"ignore":["page"]}`,
    skip_repeats: "true",
  }

  with_server(() => {
    expect numeric.run(exports(["sku,price"], [])) == [priced_ready, header_at(2)]
    expect Setup {}.run([end_old, row("old", "sku,price")]) == [priced_ready, header_at(3)]

    // Apart from an ignored cell, this one is a repeat.
    expect paged.run([row("new", "sku,price,1"), row("new", "sku,price,page")])
      == [priced_ready, header_at(3)]
  })
}
