// The messages on the wire. Each is one line of JSON.
import json { Json }
import ./allowances { Check, Percent, RowCount }
import ./columns { Columns, Side }
import ./export { Misplaced }
import ./layout { Column, Layout, names_differ }
import ./row { Change, Edit, Key, Row }
import ./verdict { Verdict }

pub type Request = compare(Setup) | old(List<Text>) | new(List<Text>) | end(Side) | next

pub data Setup {
  columns: Columns,
  max_removed_percent: Percent,
  max_missing_from_end: RowCount = 100,
  checks: Map<Text, Check> = Map(),
  skip_repeats: Bool = false,
}

pub spec fn Setup.is_good(self) -> Bool {
  @columns.is_good() and every name, _ in @checks { @columns.compares(name) }
}

pub Request is Json

pub type Reply =
  | ready(Ready)
  | added(NamedRow)
  | removed(NamedRow)
  | changed(NamedEdits)
  | need(Side)
  | verdict(Verdict)
  | error(Refusal)

pub Reply is Json

pub data Ready { key: List<Text>, compared: List<Text> }
pub data NamedRow { key: Map<Text, Text>, fields: Map<Text, Text> }
pub data NamedEdits { key: Map<Text, Text>, fields: Map<Text, FromTo> }
pub data FromTo { from: Text, to: Text }

// Why a batch ends without a verdict. `line` counts the job's lines from 1.
pub data Refusal { code: Code, message: Text, line: Int? = none }

pub type Code =
  | bad_message
  | bad_columns
  | bad_row
  | out_of_order
  | duplicate_key
  | too_far_ahead
  | line_too_long
  | unfinished
  | idle
  | busy
  | shutting_down

pub table code_for(reason: Misplaced) -> Code {
  :after_end                            => :bad_message
  :duplicate_key or :conflicting_repeat => :duplicate_key
  :out_of_order                         => :out_of_order
  :too_far_ahead                        => :too_far_ahead
}

// Whether the line is JSON for this request, with no other members. It may have a byte-order mark.
pub spec fn spells(line: [u8], request: Request) -> Bool {
  is_utf8(json.unmarked(line)) and json.means_strictly(json.unmarked(line), request)
}

pub fn parse_request(line: [u8]) -> Request {
  claim if succeeds { spells(line, result) }
  claim every request: Request {
    if spells(line, request) { succeeds }
  }

  json.decode_strict<Request>(line) catch e {
    fail Refusal { code: :bad_message, message: e.public_message() }
  }
}

pub fn Reply.line(self) -> Text {
  claim json.means(result, self)
  claim result.find('\n') == result.size - 1

  "{json.encode(self)}\n"
}

pub fn ready(layout: Layout) -> Reply {
  :ready(Ready {
    key: layout.key.map(column => column.name),
    compared: layout.compared.map(column => column.name),
  })
}

// Whether it's this very change, with each value under its own column's name, and nothing more.
pub spec fn Reply.tells(self, change: Change, layout: Layout) -> Bool {
  match change {
    :added(row) => self is :added(told) and told.tells(row, layout)
    :removed(row) => self is :removed(told) and told.tells(row, layout)
    :changed(key, edits) => self is :changed(told)
      and is_named(told.key, key.map(part => part.text), layout.key)
      and are_named(told.fields, edits, layout.compared)
  }
}

spec fn NamedRow.tells(self, row: Row, layout: Layout) -> Bool {
  is_named(@key, row.key.map(part => part.text), layout.key)
    and is_named(@fields, row.fields, layout.compared)
}

spec fn is_named(by_name: Map<Text, Text>, values: [Text], columns: [Column]) -> Bool {
  values.size == columns.size
    and every at, column in columns { by_name.get(column.name) == values[at] }
    and every name, _ in by_name {
      any column in columns { column.name == name }
    }
}

spec fn are_named(by_name: Map<Text, FromTo>, edits: [Edit], columns: [Column]) -> Bool {
  every each in edits {
    each.at < columns.size
      and by_name.get(columns[each.at].name) is some(told)
      and told.from == each.from
      and told.to == each.to
  }
    and every name, _ in by_name {
      any each in edits { columns.get(each.at)?.name == name }
    }
}

// Puts the columns' names on a change's values.
pub fn describe(change: Change, layout: Layout) -> Reply {
  proved require change.has_size(layout.key.size, layout.compared.size)
  claim result.tells(change, layout)

  match change {
    :added(row) => :added(named_row(row, layout))
    :removed(row) => :removed(named_row(row, layout))
    :changed(key, edits) => :changed(NamedEdits {
      key: named_key(key, layout),
      fields: Map.of(
        edits,
        each => (layout.compared[each.at].name, FromTo { from: each.from, to: each.to }),
      ),
    })
  }
}

fn named_row(row: Row, layout: Layout) -> NamedRow {
  NamedRow { key: named_key(row.key, layout), fields: named(row.fields, layout.compared) }
}

fn named_key(key: Key, layout: Layout) -> Map<Text, Text> {
  named(key.map(part => part.text), layout.key)
}

fn named(values: [Text], columns: [Column]) -> Map<Text, Text> {
  claim if values.size == columns.size and names_differ(columns) {
    is_named(result, values, columns)
  }

  var by_name = Map<Text, Text>()
  for at, column in columns { by_name[column.name] = values[at] }
  by_name
}

// An added or removed row has each cell under the name that the job gave its column, wherever that
// was in the export.
pub proof fn rows_keep_their_names(
  columns: Columns,
  layout: Layout,
  side: Side,
  cells: [Text],
  row: Row,
  told: NamedRow,
) {
  require layout.is_for(columns), layout.picks(side, cells, row), told.tells(row, layout)
  claim every at, name in columns.names(side) {
    columns.ignore.has(name) or (told.key.get(name) else told.fields.get(name)) == cells.get(at)
  }
}
