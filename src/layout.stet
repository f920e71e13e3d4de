// Where each export has the key and the compared columns. Rows are read through this, so the order
// of their cells doesn't matter.
part specs/layout, proofs/layout

import ./columns { BadColumns, Columns, Side, spells_number }
import ./row { KeyPart, Row }

// A column that both exports have, and its position in each.
pub data Column { name: Text, old_at: Size, new_at: Size }

fn Column.position(self, side: Side) -> Size {
  match side {
    :old => @old_at
    :new => @new_at
  }
}

pub type Layout {
  pub readonly key: List<Column>,
  pub readonly compared: List<Column>,
  numeric: Set<Text>,
  old_header: List<Text>,  // each export's own names, before renaming
  new_header: List<Text>,
}
  claim every column in @key {
    column.old_at < @old_header.size and column.new_at < @new_header.size
  }
  claim every column in @compared {
    column.old_at < @old_header.size and column.new_at < @new_header.size
  }
  claim names_differ(@key) and names_differ(@compared)

pub fn Layout.new(columns: Columns) -> Layout {
  claim if succeeds { result.is_for(columns) }
  claim succeeds == columns.is_good()

  columns.confirm_good()
  ignored = Set.of(columns.ignore)
  old_positions = renamed_positions(columns, ignored)
  new_positions = positions(columns.new)
  key_positions = positions(columns.key)
  compared = columns.new.filter(name => not key_positions.has(name) and not ignored.has(name))
  Layout {
    key: locate(columns.key, old_positions, new_positions),
    compared: locate(compared, old_positions, new_positions),
    numeric: Set.of(columns.numeric),
    old_header: columns.old,
    new_header: columns.new,
  }
}

// The position of each old column that isn't ignored, by its new name.
fn renamed_positions(columns: Columns, ignored: Set<Text>) -> Map<Text, Size> {
  claim is_index(result, columns.names(:old), ignored.keys())

  left_out = columns.before_renaming(ignored)
  var found = Map<Text, Size>()
  found.reserve(columns.new.size)
  for at, name in columns.old {
    if not left_out.has(name) { found[columns.rename(name)] = at }
  }

  found
}

fn positions(names: [Text]) -> Map<Text, Size> {
  claim is_index(result, names, [])

  var found = Map<Text, Size>()
  found.reserve(names.size)
  for at, name in names { found[name] = at }
  found
}

fn locate(
  names: [Text],
  old_positions: Map<Text, Size>,
  new_positions: Map<Text, Size>,
) -> List<Column> {
  proved require every name in names { old_positions.has(name) and new_positions.has(name) }
  claim result.size == names.size and every at, column in result {
    column.name == names[at]
      and old_positions.get(column.name) == column.old_at
      and new_positions.get(column.name) == column.new_at
  }

  names.map(name => Column { name, old_at: old_positions[name], new_at: new_positions[name] })
}

// Fails unless all of these columns are compared, since a check on any other would never warn.
pub fn Layout.confirm_checked(self, names: [Text]) {
  claim succeeds == every name in names { @compared.any(column => column.name == name) }

  compared = Set.of(@compared.map(column => column.name))
  for name in names {
    if not compared.has(name) { fail BadColumns.nothing_to_check(name) }
  }
}

pub type BadRow = wrong_width(expected: Size, found: Size) | header | not_a_number(column: Text)

BadRow is Shown {
  fn text(self) -> Text {
    match self {
      :wrong_width(expected, found) =>
        "the row has {found.with_noun("cell", "cells")}, not {expected.with_commas()}"
      :header => "the row is the export's header"
      :not_a_number(column) => "column '{column}' has to be digits, with no leading zero"
    }
  }
}

// Picks a row's key and compared fields from its cells, which are in that export's own order.
pub fn Layout.row(self, side: Side, cells: [Text]) -> Row {
  claim if succeeds { @picks(side, cells, result) }
  claim succeeds == @can_read(side, cells)

  header = @header(side)
  if cells.size != header.size { fail BadRow.wrong_width(header.size, cells.size) }
  if cells == header { fail BadRow.header }
  Row {
    key: @key.map(column => @key_part(column, cells[column.position(side)])),
    fields: @compared.map(column => cells[column.position(side)]),
  }
}

fn Layout.header(self, side: Side) -> [Text] {
  match side {
    :old => @old_header
    :new => @new_header
  }
}

fn Layout.key_part(self, column: Column, text: Str) -> KeyPart {
  if not @numeric.has(column.name) { return KeyPart { text } }
  if not is_whole_number(text) { fail BadRow.not_a_number(column.name) }
  KeyPart { digits: text.size, text }
}

// Each number has just one such spelling, and a longer one is always the larger.
fn is_whole_number(text: Str) -> Bool {
  claim result == spells_number(text)

  text == "0" or (text.get(0) is some('1'..='9') and text.bytes.all(byte => byte.is_digit()))
}
