// Compares the whole server with a plain model, which has both catalogs in memory and is written
// from the spec. The catalogs, the order of their columns and the mix of their rows are generated.
import json
import server/scenarios { write_bytes }
import ./main as server

// With so few values, generated catalogs often share a key, a field or a blank column.
table Value | cell: Str {
  empty     | ""
  space     | " "
  plain     | "x"
  awkward   | "é\"\\\n"
}

type Id = Int where 7 <= it <= 12
data Item { name: Value, price: Value, seen: Value }
data Night { items: Map<Id, Item>, column_order: u8 }
type Share = Int where 0 <= it <= 100

fn Item.compared(self) -> Map<Text, Text> {
  Map.of_pairs([("name", @name.cell), ("price", @price.cell)])
}

// Each of the 24 orders of four cells has a number.
fn Night.arrange(self, take cells: List<Text>) -> List<Text> {
  var arranged = List<Text>(), choice = Int(@column_order)
  for left in reverse 1..5 {
    arranged.push(cells.remove(choice % left))
    choice /= left
  }

  arranged
}

fn Night.lines(self, side: Str) -> List<Text> {
  rows = @items.entry_list().sorted_by(entry => entry.key).map(entry => {
    item = entry.value
    cells = @arrange(["{entry.key}", item.name.cell, item.price.cell, item.seen.cell])
    json.object().texts(side, cells).finish()
  })

  rows + [json.object().text("end", side).finish()]
}

fn Night.catalog(self) -> Map<Text, Map<Text, Text>> {
  Map.of(@items.entry_list(), entry => ("{entry.key}", entry.value.compared()))
}

fn Night.has_value_in(self, column: Str) -> Bool {
  @items.any((_, item) => item.compared().get(column) is some(cell) and cell != "" and cell != " ")
}

fn setup_line(yesterday: Night, today: Night, share: Share) -> Text {
  columns = json.object()
    .texts("old", yesterday.arrange(["id", "title", "price", "seen"]))
    .texts("new", today.arrange(["id", "name", "price", "seen"]))
    .raw("renamed", `{"title":"name"}`)
    .texts("key", ["id"])
    .texts("numeric", ["id"])
    .texts("ignore", ["seen"])
  setup = json.object().object("columns", columns).int("max_removed_percent", share)
  json.object().object("compare", setup).finish()
}

// Takes a line from the first list for each true, and from the second for each false.
fn interleave(take first: List<Text>, take second: List<Text>, turns: [Bool]) -> List<Text> {
  var mixed = List<Text>()
  for turn in turns {
    edit source = if turn { first } else { second }
    if not source.is_empty() { mixed.push(source.remove(0)) }
  }

  mixed + first + second
}

// Applies one reply as a job would, and returns its key. It has to fit the catalog and change it.
fn apply(edit catalog: Map<Text, Map<Text, Text>>, line: Str) -> Int {
  reply = json.parse(line)
  [change] = reply.root().entries().list() else panic("a reply has one member")
  id = change.value.at("key").at("id").text()
  fields = change.value.at("fields")
  match change.name {
    "added" => {
      expect not catalog.has(id)
      catalog[id] = fields.decode<Map<Text, Text>>()
    }
    "removed" => expect catalog.swap_remove(id) == fields.decode<Map<Text, Text>>()
    else => {
      expect change.name == "changed" and fields.entries().count() > 0
      edit item = catalog.get(id) else panic("a changed row is in the old catalog")
      for field in fields.entries() {
        from = field.value.at("from").text()
        to = field.value.at("to").text()
        expect item.get(field.name) == from and from != to
        item[field.name] = to
      }
    }
  }

  id.to_int() else panic("a key is a number")
}

fn expect_verdict(line: Str, yesterday: Night, today: Night, share: Share) {
  olds = yesterday.catalog()
  news = today.catalog()
  removed = yesterday.items.keys().filter(id => not today.items.has(id))

  var warnings = List<Text>()
  if removed.size * 100 > olds.size * share {
    from_end = removed.count(id => today.items.all((other, _) => other < id))
    warnings.push(`{"cut_short":{"missing_from_end":N}}`.replace("N", "{from_end}"))
  }

  for column in today.arrange(["id", "name", "price", "seen"]) {
    if yesterday.has_value_in(column) and not news.is_empty() and not today.has_value_in(column) {
      warnings.push(json.object().text("blank_column", column).finish())
    }
  }

  rows = json.object()
    .int("old", olds.size)
    .int("new", news.size)
    .int("added", news.count((id, _) => not olds.has(id)))
    .int("removed", removed.size)
    .int("changed", olds.count((id, item) => news.has(id) and news.get(id) != item))
    .int("unchanged", olds.count((id, item) => news.get(id) == item))
  closing = json.object().bool("approved", warnings.is_empty()).raw_list("warnings", warnings)
  expect line == json.object().object("verdict", closing.object("rows", rows)).finish()
}

test "the server agrees with a plain model" (
  yesterday: Night,
  today: Night,
  share: Share,
  turns: List<Bool>,
) with scenarios {
  scenarios.run(server.main, settings: ["--listen", "127.0.0.1:8090"], () => {
    rows = interleave(yesterday.lines("old"), today.lines("new"), turns)
    request = "{setup_line(yesterday, today, share)}\n{rows.join("\n")}\n"
    received = write_bytes("job", request, 1s).bytes().utf8_lossy()
    replies = received.lines()

    var catalog = yesterday.catalog()
    ids = replies[1..replies.size - 1].map(line => apply(edit catalog, line))
    expect catalog == today.catalog()
    expect ids == Set.of(ids).keys().sorted()
    expect_verdict(replies[replies.size - 1], yesterday, today, share)
  })
}
