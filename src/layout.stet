// Where each export has the key and the compared columns. Rows are read through this, so the order
// of their cells doesn't matter.
part specs/layout, proofs/layout

import ./columns { BadColumns, Columns, Side, positions, spells_number }
import ./row { KeyPart, Row }

// A column that both exports have, and its position in each.
pub data Column { name: Text, old_at: Size, new_at: Size }

fn Column.position(self, side: Side) -> Size {
  match side {
    :old => @old_at
    :new => @new_at
  }
}

pub type Layout {
  pub readonly key: List<Column>,
  pub readonly compared: List<Column>,
  numeric: Set<Text>,
  old_header: List<Text>,  // each export's own names, before renaming
  new_header: List<Text>,
}
  claim every column in @key {
    column.old_at < @old_header.size and column.new_at < @new_header.size
  }
  claim every column in @compared {
    column.old_at < @old_header.size and column.new_at < @new_header.size
  }
  claim names_differ(@key) and names_differ(@compared)

pub fn Layout.new(columns: Columns) -> Layout {
  claim if succeeds { result.is_for(columns) }
  claim succeeds == columns.is_good()

  if columns.key.is_empty() { fail BadColumns.no_key }
  spec old_names = columns.names(:old)
  old_positions = columns.old_positions()
  new_positions = positions(columns.new, may_repeat: columns.ignore)
  key_positions = positions(columns.key, may_repeat: [])
  ignored = Set.of(columns.ignore)

  for name in columns.numeric {
    if not key_positions.has(name) { fail BadColumns.numeric_outside_key(name) }
  }

  prove every name in columns.numeric { key_positions.has(name) }
  prove every name in columns.numeric { columns.key.has(name) }

  for name in columns.ignore {
    if key_positions.has(name) { fail BadColumns.ignored_key(name) }
    if not old_positions.has(name) and not new_positions.has(name) {
      fail BadColumns.nothing_to_ignore(name)
    }
  }

  for name, _ in old_positions {
    if not new_positions.has(name) and not ignored.has(name) { fail BadColumns.missing(name, :new) }
  }

  compared = columns.new.filter(name => not key_positions.has(name) and not ignored.has(name))
  layout = Layout {
    key: locate(columns.key, old_positions, new_positions),
    compared: locate(compared, old_positions, new_positions),
    numeric: Set.of(columns.numeric),
    old_header: columns.old,
    new_header: columns.new,
  }

  prove every name in columns.key { not columns.ignore.has(name) }
  prove every name in compared { not columns.ignore.has(name) }
  prove every column in layout.key { column.is_in(columns) }
  prove every column in layout.compared { column.is_in(columns) }
  prove every name in columns.new { columns.ignore.has(name) or layout.covers(name) }
  prove every name in old_names { columns.ignore.has(name) or columns.new.has(name) }
  prove every at, name in columns.old { old_names[at] == columns.new_name(name) }
  layout
}

// Fails unless all of these columns are compared, since a check on any other would never warn.
pub fn Layout.confirm_checked(self, names: [Text]) {
  claim succeeds == every name in names { @compared.any(column => column.name == name) }

  compared = Set.of(@compared.map(column => column.name))
  for name in names {
    if not compared.has(name) { fail BadColumns.nothing_to_check(name) }
  }
}

fn locate(
  names: [Text],
  old_positions: Map<Text, Size>,
  new_positions: Map<Text, Size>,
) -> List<Column> {
  claim if succeeds {
    result.size == names.size and every at, column in result {
      column.name == names[at]
        and old_positions.get(column.name) == column.old_at
        and new_positions.get(column.name) == column.new_at
    }
  }

  claim succeeds == every name in names { old_positions.has(name) and new_positions.has(name) }

  names.map(name => Column {
    name,
    old_at: old_positions.get(name) else fail BadColumns.missing(name, :old),
    new_at: new_positions.get(name) else fail BadColumns.missing(name, :new),
  })
}

pub type BadRow = wrong_width(expected: Size, found: Size) | header | not_a_number(column: Text)

BadRow is Shown {
  fn text(self) -> Text {
    match self {
      :wrong_width(expected, found) =>
        "the row has {found.with_noun("cell", "cells")}, not {expected.with_commas()}"
      :header => "the row is the export's header"
      :not_a_number(column) => "column '{column}' has to be digits, with no leading zero"
    }
  }
}

// Picks a row's key and compared fields from its cells, which are in that export's own order.
pub fn Layout.row(self, side: Side, cells: [Text]) -> Row {
  claim if succeeds { @picks(side, cells, result) }
  claim succeeds == @can_read(side, cells)

  header = @header(side)
  if cells.size != header.size { fail BadRow.wrong_width(header.size, cells.size) }
  if cells == header { fail BadRow.header }
  Row {
    key: @key.map(column => @key_part(column, cells[column.position(side)])),
    fields: @compared.map(column => cells[column.position(side)]),
  }
}

fn Layout.header(self, side: Side) -> [Text] {
  match side {
    :old => @old_header
    :new => @new_header
  }
}

fn Layout.key_part(self, column: Column, text: Str) -> KeyPart {
  if not @numeric.has(column.name) { return KeyPart { text } }
  if not is_whole_number(text) { fail BadRow.not_a_number(column.name) }
  KeyPart { digits: text.size, text }
}

// Each number has just one such spelling, and a longer one is always the larger.
fn is_whole_number(text: Str) -> Bool {
  claim result == spells_number(text)

  text == "0" or (text.get(0) is some('1'..='9') and text.bytes.all(byte => byte.is_digit()))
}
