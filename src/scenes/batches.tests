// Builds batches, and picks their replies apart. A row is written as its cells, between commas, as
// in "A,1.00".
import json
import ./job { send_and_close }

pub const priced_columns = `{"old":["sku","price"],"new":["sku","price"],"key":["sku"]}`
pub const priced_ready = `{"ready":{"key":["sku"],"compared":["price"]}}`

// A batch's first line. Each setting is JSON, so that a test can give a bad one, and is left out if
// it's none.
pub data Setup {
  columns: Text = priced_columns,
  max_removed_percent: Text = "50",
  max_missing_from_end: Text? = none,
  checks: Text? = none,
  skip_repeats: Text? = none,
}

pub fn Setup.line(self) -> Text {
  var terms =
    json.object().raw("columns", @columns).raw("max_removed_percent", @max_removed_percent)
  if @max_missing_from_end is some(rows) { terms = terms.raw("max_missing_from_end", rows) }
  if @checks is some(by_column) { terms = terms.raw("checks", by_column) }
  if @skip_repeats is some(value) { terms = terms.raw("skip_repeats", value) }
  json.object().object("compare", terms).finish()
}

// All that a job writes: the setup and then these lines, each with its line ending.
pub fn Setup.input(self, lines: [Text]) -> Text {
  "{@line()}\n{lines.map(line => "{line}\n").join("")}"
}

// Sends the setup and these lines on a new connection, and returns all the replies.
pub fn Setup.run(self, lines: [Text]) -> List<Text> {
  send_and_close(@input(lines)).lines().map(line => copy line)
}

pub const next = `"next"`
pub const end_old = `{"end":"old"}`
pub const end_new = `{"end":"new"}`

pub fn row(side: Str, cells: Str) -> Text {
  json.object().texts(side, cells.split(',').map(cell => copy cell)).finish()
}

// The lines of the whole old export, and then of the whole new one.
pub fn exports(olds: [Text], news: [Text]) -> List<Text> {
  olds.map(cells => row("old", cells))
    + [end_old]
    + news.map(cells => row("new", cells))
    + [end_new]
}

// One member of the verdict that ends these replies, as JSON.
pub fn verdict_part(replies: [Text], member: Str) -> Text {
  json.parse(replies[replies.size - 1]).at("verdict").at(member).json()
}

// Also checks that the batch is approved just if it has none.
pub fn warnings(replies: [Text]) -> Text {
  found = verdict_part(replies, "warnings")
  expect verdict_part(replies, "approved") == "{found == "[]"}"
  found
}

// The code and line of the error that has to be the only reply.
pub fn lone_error(replies: [Text]) -> (Text, Int) {
  [reply] = replies else panic("a refused setup gets one reply")
  closing = json.parse(reply)
  (closing.at("error").at("code").text(), closing.at("error").at("line").int())
}
