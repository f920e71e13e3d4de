// How the columns of the two exports are matched up.
import server/scenarios
import ./batches { Setup, exports, priced_ready }
import ./job { refused, with_server }

test "ignored columns may share a name, and each still needs a cell" with scenarios {
  setup = Setup {
    columns: `{"old":["sku","price","",""],"new":["","sku","","price",""],"key":["sku"],"ignore":[""]}`,
  }

  with_server(() => {
    expect setup.run(exports(["A,1.00,x,y"], ["p,A,q,1.50,r"])) == [
      priced_ready,
      `{"changed":{"key":{"sku":"A"},"fields":{"price":{"from":"1.00","to":"1.50"}}}}`,
      `{"verdict":{"approved":true,"warnings":[],"rows":{"old":1,"new":1,"added":0,"removed":0,"changed":1,"unchanged":0},"columns":{"price":{"changed":1,"had_value":1,"blanked":0}}}}`,
    ]
    expect setup.run(exports(["A,1.00,x"], ["p,A,q,1.50,r"]))
      == [priced_ready, refused("bad_row", "the row has 3 cells, not 4", 2)]
    expect setup.run(exports(["sku,price,,"], []))
      == [priced_ready, refused("bad_row", "the row is the export's header", 2)]
  })
}

// The first reply to a setup with these columns, and this list to ignore.
fn first_reply(columns: Str, ignore: Str) -> Text {
  setup = Setup { columns: columns.replace(`"key"`, `"ignore":` + ignore + `,"key"`) }
  setup.run(exports([], []))[0]
}

fn bad_columns(message: Str) -> Text { refused("bad_columns", message, 1) }

test "a rename applies to every column of that name, and only the new name is ignored"
    with scenarios {
  columns = `{"old":["sku","price","seen","seen"],"new":["sku","price","updated"],"renamed":{"seen":"updated"},"key":["sku"]}`
  with_server(() => {
    expect first_reply(columns, `["updated"]`) == priced_ready
    expect first_reply(columns, each(`[]`, `["seen"]`))
      == bad_columns("column 'seen' is listed twice")
  })
}

test "a key's name can't be shared, even if it's ignored" with scenarios {
  columns = `{"old":["sku","sku","price"],"new":["sku","sku","price"],"key":["sku"]}`
  with_server(() => {
    expect first_reply(columns, `[]`) == bad_columns("column 'sku' is listed twice")
    expect first_reply(columns, `["sku"]`)
      == bad_columns("column 'sku' is part of the key, so it can't be ignored")
  })
}
