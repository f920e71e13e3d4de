// How the columns of the two exports are matched up.
import server/scenarios
import ./batches { Setup, end_new, end_old, exports, priced_ready, row }
import ./job { closed, refused, send, with_server }

test "renamed, reordered and ignored columns aren't changes" with scenarios {
  with_server(() => {
    expect send("job", [
      Setup {
        columns: `{"old":["id","title","fax"],"new":["seen","name","sku"],"renamed":{"id":"sku","title":"name"},"key":["sku"],"ignore":["fax","seen"]}`,
        max_removed_percent: "0",
      }.line(),
      row("old", "A,Bolt,555"),
      row("new", "today,Bolt,A"),
      end_old,
      end_new,
    ])
      == [
        `{"ready":{"key":["sku"],"compared":["name"]}}`,
        `{"verdict":{"approved":true,"warnings":[],"rows":{"old":1,"new":1,"added":0,"removed":0,"changed":0,"unchanged":1},"columns":{}}}`,
        closed,
      ]
  })
}

test "a key can have several columns, each sorted as text or as a number" with scenarios {
  with_server(() => {
    expect send("job", [
      Setup {
        columns: `{"old":["size","price","sku"],"new":["sku","size","price"],"key":["sku","size"],"numeric":["size"]}`,
        max_removed_percent: "100",
      }.line(),
      row("old", "9,0.10,10"),
      row("old", "10,0.20,10"),
      row("old", "2,0.30,9"),
      end_old,
      row("new", "10,10,0.25"),
      row("new", "9,2,0.30"),
      row("new", "9,10,0.40"),
      row("new", "9,9,0.50"),
    ])
      == [
        `{"ready":{"key":["sku","size"],"compared":["price"]}}`,
        `{"removed":{"key":{"sku":"10","size":"9"},"fields":{"price":"0.10"}}}`,
        `{"changed":{"key":{"sku":"10","size":"10"},"fields":{"price":{"from":"0.20","to":"0.25"}}}}`,
        `{"added":{"key":{"sku":"9","size":"10"},"fields":{"price":"0.40"}}}`,
        refused("out_of_order", "the export's previous row has a later key", 9),
        closed,
      ]
  })
}

test "keys sort by their UTF-8 bytes, however their JSON spells them" with scenarios {
  // UTF-16 would sort these the other way round.
  tilde = `{"old":["KEY","1.00"]}`.replace("KEY", "\u{ff5e}")
  smile = `{"old":["KEY","1.00"]}`.replace("KEY", "\u{1f600}")
  rest: List<Text> = [
    end_old,
    `{"new":["\uff5e","1.00"]}`,
    `{"new":["\ud83d\ude00","1.00"]}`,
    end_new,
  ]
  with_server(() => {
    expect Setup {}.run([tilde, smile] + rest) == [
      priced_ready,
      `{"verdict":{"approved":true,"warnings":[],"rows":{"old":2,"new":2,"added":0,"removed":0,"changed":0,"unchanged":2},"columns":{}}}`,
    ]
    expect Setup {}.run([smile, tilde] + rest)
      == [priced_ready, refused("out_of_order", "the export's previous row has a later key", 3)]
  })
}

test "the key may be the only column" with scenarios {
  setup = Setup { columns: `{"old":["sku"],"new":["sku"],"key":["sku"]}` }
  with_server(() => {
    expect setup.run(exports(["A", "B"], ["B", "C"])) == [
      `{"ready":{"key":["sku"],"compared":[]}}`,
      `{"removed":{"key":{"sku":"A"},"fields":{}}}`,
      `{"added":{"key":{"sku":"C"},"fields":{}}}`,
      `{"verdict":{"approved":true,"warnings":[],"rows":{"old":2,"new":2,"added":1,"removed":1,"changed":0,"unchanged":1},"columns":{}}}`,
    ]
  })
}

test "ignored columns may share a name, and each still needs a cell" with scenarios {
  setup = Setup {
    columns: `{"old":["sku","price","",""],"new":["","sku","","price",""],"key":["sku"],"ignore":[""]}`,
  }

  with_server(() => {
    expect setup.run(exports(["A,1.00,x,y"], ["p,A,q,1.50,r"])) == [
      priced_ready,
      `{"changed":{"key":{"sku":"A"},"fields":{"price":{"from":"1.00","to":"1.50"}}}}`,
      `{"verdict":{"approved":true,"warnings":[],"rows":{"old":1,"new":1,"added":0,"removed":0,"changed":1,"unchanged":0},"columns":{"price":{"changed":1,"had_value":1,"blanked":0}}}}`,
    ]
    expect setup.run(exports(["A,1.00,x"], ["p,A,q,1.50,r"]))
      == [priced_ready, refused("bad_row", "the row has 3 cells, not 4", 2)]
    expect setup.run(exports(["sku,price,,"], []))
      == [priced_ready, refused("bad_row", "the row is the export's header", 2)]
  })
}

// The first reply to a setup with these columns, and this list to ignore.
fn first_reply(columns: Str, ignore: Str) -> Text {
  setup = Setup { columns: columns.replace(`"key"`, `"ignore":` + ignore + `,"key"`) }
  setup.run(exports([], []))[0]
}

fn bad_columns(message: Str) -> Text { refused("bad_columns", message, 1) }

test "a rename applies to every column of that name, and only the new name is ignored"
    with scenarios {
  columns = `{"old":["sku","price","seen","seen"],"new":["sku","price","updated"],"renamed":{"seen":"updated"},"key":["sku"]}`
  with_server(() => {
    expect first_reply(columns, `["updated"]`) == priced_ready
    expect first_reply(columns, each(`[]`, `["seen"]`))
      == bad_columns("column 'seen' is listed twice")
  })
}

test "a key's name can't be shared, even if it's ignored" with scenarios {
  columns = `{"old":["sku","sku","price"],"new":["sku","sku","price"],"key":["sku"]}`
  with_server(() => {
    expect first_reply(columns, `[]`) == bad_columns("column 'sku' is listed twice")
    expect first_reply(columns, `["sku"]`)
      == bad_columns("column 'sku' is part of the key, so it can't be ignored")
  })
}
