// The messages on the wire. Each is one line of JSON.
import json { Json }
import ./layout { Column, Columns, Layout, Side }
import ./row { Change, Key, Row }
import ./verdict { Percent, Verdict }

pub type Request = compare(Setup) | old(List<Text>) | new(List<Text>) | end(Side) | next
pub data Setup { columns: Columns, max_removed_percent: Percent }
pub Request is Json

pub type Reply =
  | ready(Ready)
  | added(NamedRow)
  | removed(NamedRow)
  | changed(NamedEdits)
  | need(Side)
  | verdict(Verdict)
  | error(Refusal)

pub Reply is Json

pub data Ready { key: List<Text>, compared: List<Text> }
pub data NamedRow { key: Map<Text, Text>, fields: Map<Text, Text> }
pub data NamedEdits { key: Map<Text, Text>, fields: Map<Text, FromTo> }
pub data FromTo { from: Text, to: Text }

// Why a batch ends without a verdict. `line` counts the job's lines from 1.
pub data Refusal { code: Code, message: Text, line: Int? = none }

pub type Code =
  | bad_message
  | bad_columns
  | bad_row
  | out_of_order
  | duplicate_key
  | too_far_ahead
  | line_too_long
  | idle
  | busy
  | shutting_down

pub fn parse_request(line: [u8]) -> Request {
  json.decode_strict<Request>(line) catch e {
    fail Refusal { code: :bad_message, message: e.public_message() }
  }
}

pub fn Reply.line(self) -> Text { "{json.encode(self)}\n" }

pub fn ready(layout: Layout) -> Reply {
  :ready(Ready {
    key: layout.key.map(column => column.name),
    compared: layout.compared.map(column => column.name),
  })
}

// Puts the columns' names on a change's values.
pub fn describe(change: Change, layout: Layout) -> Reply {
  match change {
    :added(row) => :added(named_row(row, layout))
    :removed(row) => :removed(named_row(row, layout))
    :changed(key, edits) => :changed(NamedEdits {
      key: named_key(key, layout),
      fields: Map.of(
        edits,
        each => (layout.compared[each.at].name, FromTo { from: each.from, to: each.to }),
      ),
    })
  }
}

fn named_row(row: Row, layout: Layout) -> NamedRow {
  NamedRow { key: named_key(row.key, layout), fields: named(row.fields, layout.compared) }
}

fn named_key(key: Key, layout: Layout) -> Map<Text, Text> {
  named(key.map(part => part.text), layout.key)
}

fn named(values: [Text], columns: [Column]) -> Map<Text, Text> {
  var by_name = Map<Text, Text>()
  for at, column in columns { by_name[column.name] = values[at] }
  by_name
}
