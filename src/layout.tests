const catalog: Columns = Columns {
  old: ["sku", "name", "price"],
  new: ["price", "sku", "name"],
  key: ["sku"],
}

test "columns are matched by name" {
  layout = Layout(catalog)
  expect layout.key == [Column { name: "sku", old_at: 0, new_at: 1 }]
  expect layout.compared == [
    Column { name: "price", old_at: 2, new_at: 0 },
    Column { name: "name", old_at: 1, new_at: 2 },
  ]
}

test "a column that only one export has is refused" {
  expect Layout(Columns { ..catalog, new: ["sku", "name"] }) fails :missing("price", :new)
  expect Layout(Columns { ..catalog, old: ["sku", "name"] }) fails :missing("price", :old)
}

test "the key has to name columns of both exports" {
  expect Layout(Columns { ..catalog, key: [] }) fails :no_key
  expect Layout(Columns { ..catalog, key: ["id"] }) fails :missing("id", :old)
}

test "a name can't be listed twice" {
  expect Layout(Columns { ..catalog, old: catalog.old + ["name"] }) fails :repeated("name")
  expect Layout(Columns { ..catalog, new: catalog.new + ["name"] }) fails :repeated("name")
  expect Layout(Columns { ..catalog, key: ["sku", "sku"] }) fails :repeated("sku")
}

test "the same row reads alike from either export" {
  bolt = Row { key: [KeyPart { text: "A1" }], fields: ["0.10", "Bolt"] }
  expect Layout(catalog).row(:old, ["A1", "Bolt", "0.10"]) == bolt
  expect Layout(catalog).row(:new, ["0.10", "A1", "Bolt"]) == bolt
}

test "a row needs one cell for each column" {
  side = each(Side.all)
  expect Layout(catalog).row(side, ["A1", "Bolt"]) fails :wrong_width(3, 2)
  expect Layout(catalog).row(side, ["A1", "Bolt", "0.10", ""]) fails :wrong_width(3, 4)
}

test "two columns can swap names" {
  layout =
    Layout(Columns { ..catalog, renamed: Map.of_pairs([("name", "price"), ("price", "name")]) })
  expect layout.row(:old, ["A1", "0.10", "Bolt"]) == layout.row(:new, ["0.10", "A1", "Bolt"])
}

test "a rename has to lead from one column to one column" {
  expect Layout(Columns { ..catalog, renamed: Map.of_pairs([("title", "name")]) }) fails :missing(
    "title",
    :old,
  )
  expect Layout(Columns { ..catalog, renamed: Map.of_pairs([("name", "title")]) }) fails :missing(
    "title",
    :new,
  )
  expect Layout(Columns { ..catalog, renamed: Map.of_pairs([("name", "price")]) }) fails :repeated(
    "price"
  )
}

test "an ignored column is left out of the row" {
  expect Layout(Columns { ..catalog, ignore: ["price"] }).row(:old, ["A1", "Bolt", "0.10"]).fields
    == ["Bolt"]
}

test "a key or an unknown column can't be ignored" {
  expect Layout(Columns { ..catalog, ignore: ["sku"] }) fails :ignored_key("sku")
  expect Layout(Columns { ..catalog, ignore: ["prize"] }) fails :nothing_to_ignore("prize")
}

fn numeric_key(sku: Str) -> List<KeyPart> {
  Layout(Columns { ..catalog, numeric: ["sku"] }).row(:old, [sku, "Bolt", "0.10"]).key
}

test "a numeric key sorts by its value" (a: u64, b: u64) {
  expect (numeric_key("{a}") < numeric_key("{b}")) == (a < b)
  expect numeric_key("{a}") < numeric_key("1{"0".repeat(30)}")
}

test "a numeric key is plain digits" {
  expect numeric_key(each("", "07", "00", "-1", "+1", "1.0", "1 ", "A1")) fails :not_a_number("sku")
}

expect Layout(Columns { ..catalog, numeric: ["price"] }) fails :numeric_outside_key("price")

test "two columns can be renamed to one name if it's ignored" {
  renamed: Map<Text, Text> = Map.of_pairs([("name", "price")])
  layout = Layout(Columns { ..catalog, new: ["sku"], renamed, ignore: ["price"] })
  expect layout.compared == []
}

test "an ignored name doesn't excuse another that's listed twice" {
  expect Layout(Columns {
    ..catalog,
    new: catalog.new + ["", "", "name"],
    ignore: [""],
  }) fails :repeated("name")

  // It's the new name that has to be ignored.
  swapped: Map<Text, Text> = Map.of_pairs([("name", "price"), ("price", "name")])
  expect Layout(Columns {
    ..catalog,
    old: catalog.old + ["name"],
    renamed: swapped,
    ignore: ["name"],
  }) fails :repeated("name")
}

test "a setup with several faults is told of them in a fixed order" {
  var columns = Columns {
    old: ["title", "name", "fax", "sku", "sku"],
    new: ["code", "name", "sku", "name"],
    renamed: Map.of_pairs([("title", "name"), ("cost", "price")]),
    key: [],
    numeric: ["name"],
    ignore: ["id", "seen"],
  }

  expect Layout(columns) fails :no_key
  columns.key = ["id", "id"]
  expect Layout(columns) fails :repeated("sku")
  columns.old = ["title", "name", "fax", "sku"]
  expect Layout(columns) fails :missing("cost", :old)
  columns.renamed = Map.of_pairs([("title", "sku")])
  expect Layout(columns) fails :repeated("sku")
  columns.old = ["title", "name", "fax"]
  expect Layout(columns) fails :repeated("name")
  columns.new = ["code", "name", "sku"]
  expect Layout(columns) fails :repeated("id")
  columns.key = ["id"]
  expect Layout(columns) fails :numeric_outside_key("name")
  columns.numeric = []
  expect Layout(columns) fails :ignored_key("id")
  columns.ignore = ["seen"]
  expect Layout(columns) fails :nothing_to_ignore("seen")
  columns.ignore = []
  expect Layout(columns) fails :missing("fax", :new)
  columns.ignore = ["fax"]
  expect Layout(columns) fails :missing("id", :old)
  columns.key = ["sku"]
  expect Layout(columns) fails :missing("code", :old)
  columns.ignore = ["fax", "code"]
  expect Layout(columns) succeeds
}
