// Matches the columns of the two exports by name, so that their order doesn't matter.
part proofs/layout

import json { Json }
import ./row { KeyPart, Row }

// What a job says about its exports before it sends any rows. `renamed` maps a column's old name to
// its new one, and the fields after it use the new names.
pub data Columns is Json {
  old: List<Text>,
  new: List<Text>,
  renamed: Map<Text, Text> = Map(),
  key: List<Text>,
  numeric: List<Text> = [],  // the key's columns that are sorted as whole numbers
  ignore: List<Text> = [],
}

spec fn Columns.new_name(self, old_name: Text) -> Text { @renamed.get(old_name) else old_name }

// One export's columns in the order of its cells, by their new names.
pub spec fn Columns.names(self, side: Side) -> [Text] {
  match side {
    :old => @old.map(name => @new_name(name))
    :new => @new
  }
}

// All that README.md and NOTES.md ask of a setup's columns.
pub spec fn Columns.is_good(self) -> Bool {
  olds = @names(:old)
  @key.size > 0
    and repeats_only(olds, @ignore)
    and repeats_only(@new, @ignore)
    and repeats_only(@key, [])
    and every name, _ in @renamed { @old.has(name) }
    and every name in @key { olds.has(name) and @new.has(name) and not @ignore.has(name) }
    and every name in @numeric { @key.has(name) }
    and every name in @ignore { olds.has(name) or @new.has(name) }
    and every name in olds { @new.has(name) or @ignore.has(name) }
    and every name in @new { olds.has(name) or @ignore.has(name) }
}

pub spec fn Columns.compares(self, name: Text) -> Bool {
  @new.has(name) and not @key.has(name) and not @ignore.has(name)
}

// Whether every name that's listed twice is one of those allowed.
spec fn repeats_only(names: [Text], allowed: [Text]) -> Bool {
  every i in 0..names.size, j in i + 1..names.size { names[i] != names[j] or allowed.has(names[i]) }
}

// All that they ask of a row: it isn't the header, and it has a cell for each column, with a whole
// number in each numeric one.
pub spec fn Columns.is_good_row(self, side: Side, cells: [Text]) -> Bool {
  cells != (if side is :old { @old } else { @new })
    and cells.size == @names(side).size
    and every at, name in @names(side) {
      if @numeric.has(name) { spells_number(cells[at]) }
    }
}

spec fn spells_number(text: [u8]) -> Bool {
  text.size > 0 and every byte in text { '0' <= byte <= '9' } and (text[0] != '0' or text.size == 1)
}

pub type Side = old | new

// A column that both exports have, and its position in each.
pub data Column { name: Text, old_at: Size, new_at: Size }

// Whether its positions are the only ones that have its name, and it isn't ignored.
spec fn Column.is_in(self, columns: Columns) -> Bool {
  @old_at < columns.old.size
    and @new_at < columns.new.size
    and not columns.ignore.has(@name)
    and every at, name in columns.old { (columns.new_name(name) == @name) == (at == @old_at) }
    and every at, name in columns.new { (name == @name) == (at == @new_at) }
}

fn Column.position(self, side: Side) -> Size {
  match side {
    :old => @old_at
    :new => @new_at
  }
}

pub type Layout {
  pub readonly key: List<Column>,
  pub readonly compared: List<Column>,
  numeric: Set<Text>,
  old_header: List<Text>,  // each export's own names, before renaming
  new_header: List<Text>,
}
  claim every column in @key {
    column.old_at < @old_header.size and column.new_at < @new_header.size
  }
  claim every column in @compared {
    column.old_at < @old_header.size and column.new_at < @new_header.size
  }
  claim names_differ(@key) and names_differ(@compared)

pub spec fn names_differ(columns: [Column]) -> Bool {
  every i in 0..columns.size, j in i + 1..columns.size { columns[i].name != columns[j].name }
}

// The names of a row's cells, with the key's first.
pub spec fn Layout.names(self) -> [Text] { (@key + @compared).map(column => column.name) }

// Whether it says all that the job said of its columns.
pub spec fn Layout.is_for(self, columns: Columns) -> Bool {
  @fits(columns)
    and @key.map(column => column.name) == columns.key
    and every column in @compared { not columns.key.has(column.name) }
    and @old_header == columns.old
    and @new_header == columns.new
    and every name: Text { @numeric.has(name) == columns.numeric.has(name) }
}

// Whether every column that isn't ignored is in both exports, and is compared or part of the key.
spec fn Layout.fits(self, columns: Columns) -> Bool {
  every column in @key { column.is_in(columns) }
    and every column in @compared { column.is_in(columns) }
    and every name in columns.new { columns.ignore.has(name) or @covers(name) }
    and every name in columns.old {
      columns.ignore.has(columns.new_name(name)) or @covers(columns.new_name(name))
    }
}

spec fn Layout.covers(self, name: Text) -> Bool {
  @key.any(column => column.name == name) or @compared.any(column => column.name == name)
}

pub type BadColumns =
  | no_key
  | repeated(Text)
  | missing(name: Text, from: Side)
  | numeric_outside_key(Text)
  | ignored_key(Text)
  | nothing_to_ignore(Text)
  | nothing_to_check(Text)

BadColumns is Shown {
  fn text(self) -> Text {
    match self {
      :no_key => "the key needs at least one column"
      :repeated(name) => "column '{name}' is listed twice"
      :missing(name, side) => "the {side} export has no column '{name}'"
      :numeric_outside_key(name) => "column '{name}' isn't part of the key, so it can't be numeric"
      :ignored_key(name) => "column '{name}' is part of the key, so it can't be ignored"
      :nothing_to_ignore(name) => "neither export has a column '{name}' to ignore"
      :nothing_to_check(name) => "'{name}' isn't a compared column, so it can't have checks"
    }
  }
}

pub fn Layout.new(columns: Columns) -> Layout {
  claim if succeeds { result.is_for(columns) }
  claim succeeds == columns.is_good()

  if columns.key.is_empty() { fail BadColumns.no_key }
  spec old_names = columns.names(:old)
  old_positions = columns.old_positions()
  new_positions = positions(columns.new, may_repeat: columns.ignore)
  key_positions = positions(columns.key, may_repeat: [])
  ignored = Set.of(columns.ignore)

  for name in columns.numeric {
    if not key_positions.has(name) { fail BadColumns.numeric_outside_key(name) }
  }

  prove every name in columns.numeric { key_positions.has(name) }
  prove every name in columns.numeric { columns.key.has(name) }

  for name in columns.ignore {
    if key_positions.has(name) { fail BadColumns.ignored_key(name) }
    if not old_positions.has(name) and not new_positions.has(name) {
      fail BadColumns.nothing_to_ignore(name)
    }
  }

  for name, _ in old_positions {
    if not new_positions.has(name) and not ignored.has(name) { fail BadColumns.missing(name, :new) }
  }

  compared = columns.new.filter(name => not key_positions.has(name) and not ignored.has(name))
  layout = Layout {
    key: locate(columns.key, old_positions, new_positions),
    compared: locate(compared, old_positions, new_positions),
    numeric: Set.of(columns.numeric),
    old_header: columns.old,
    new_header: columns.new,
  }

  prove every name in columns.key { not columns.ignore.has(name) }
  prove every name in compared { not columns.ignore.has(name) }
  prove every column in layout.key { column.is_in(columns) }
  prove every column in layout.compared { column.is_in(columns) }
  prove every name in columns.new { columns.ignore.has(name) or layout.covers(name) }
  prove every name in old_names { columns.ignore.has(name) or columns.new.has(name) }
  prove every at, name in columns.old { old_names[at] == columns.new_name(name) }
  layout
}

// Fails unless all of these columns are compared, since a check on any other would never warn.
pub fn Layout.confirm_checked(self, names: [Text]) {
  claim succeeds == every name in names { @compared.any(column => column.name == name) }

  compared = Set.of(@compared.map(column => column.name))
  for name in names {
    if not compared.has(name) { fail BadColumns.nothing_to_check(name) }
  }
}

// The old export's positions by their new names. The renames all happen at once, so two columns can
// swap names. Each name is renamed just once, since thousands of columns may share a long new name.
fn Columns.old_positions(self) -> Map<Text, Size> {
  claim if succeeds { is_index(result, @names(:old), @ignore) }
  claim succeeds
    == (repeats_only(@names(:old), @ignore) and every name, _ in @renamed { @old.has(name) })

  ignored = Set.of(@ignore)
  may_repeat = Set.of(@old).keys().filter(name => ignored.has(@renamed.get(name) else name))
  prove every name in @old { may_repeat.has(name) == @ignore.has(@new_name(name)) }
  prove if repeats_only(@names(:old), @ignore) { repeats_only(@old, may_repeat) }
  listed = positions(@old, may_repeat)
  for name, _ in @renamed {
    if not listed.has(name) { fail BadColumns.missing(name, :old) }
  }

  var found = Map<Text, Size>()
  for old_name, at in listed {
    invariant every name, place in found {
      place < @old.size and @new_name(@old[place]) == name and not _rest.has(@old[place])
    }

    invariant every done, place in listed {
      _rest.has(done)
        or (found.has(@new_name(done))
          and (@ignore.has(@new_name(done)) or found.get(@new_name(done)) == place))
    }

    name = @renamed.get(old_name) else old_name
    if found.has(name) and not ignored.has(name) { fail BadColumns.repeated(name) }
    found[name] = at
  }

  prove is_index(found, @names(:old), @ignore)
  found
}

// Whether it has just these names, each with a position, which is its only one unless it may
// repeat.
spec fn is_index(index: Map<Text, Size>, names: [Text], may_repeat: [Text]) -> Bool {
  every at, name in names {
    index.has(name) and (may_repeat.has(name) or index.get(name) == at)
  } and every name, at in index { names.get(at) == name }
}

fn positions(names: [Text], may_repeat: [Text]) -> Map<Text, Size> {
  claim if succeeds { is_index(result, names, may_repeat) }
  claim succeeds == repeats_only(names, may_repeat)

  allowed = Set.of(may_repeat)
  var found = Map<Text, Size>()
  for at, name in names {
    if found.has(name) and not allowed.has(name) { fail BadColumns.repeated(name) }
    found[name] = at
  }

  found
}

fn locate(
  names: [Text],
  old_positions: Map<Text, Size>,
  new_positions: Map<Text, Size>,
) -> List<Column> {
  claim if succeeds {
    result.size == names.size and every at, column in result {
      column.name == names[at]
        and old_positions.get(column.name) == column.old_at
        and new_positions.get(column.name) == column.new_at
    }
  }

  claim succeeds == every name in names { old_positions.has(name) and new_positions.has(name) }

  names.map(name => Column {
    name,
    old_at: old_positions.get(name) else fail BadColumns.missing(name, :old),
    new_at: new_positions.get(name) else fail BadColumns.missing(name, :new),
  })
}

pub type BadRow = wrong_width(expected: Size, found: Size) | header | not_a_number(column: Text)

BadRow is Shown {
  fn text(self) -> Text {
    match self {
      :wrong_width(expected, found) =>
        "the row has {found.with_noun("cell", "cells")}, not {expected.with_commas()}"
      :header => "the row is the export's header"
      :not_a_number(column) => "column '{column}' has to be digits, with no leading zero"
    }
  }
}

// Picks a row's key and compared fields from its cells, which are in that export's own order.
pub fn Layout.row(self, side: Side, cells: [Text]) -> Row {
  claim if succeeds { @picks(side, cells, result) }
  claim succeeds == @can_read(side, cells)

  header = @header(side)
  if cells.size != header.size { fail BadRow.wrong_width(header.size, cells.size) }
  if cells == header { fail BadRow.header }
  Row {
    key: @key.map(column => @key_part(column, cells[column.position(side)])),
    fields: @compared.map(column => cells[column.position(side)]),
  }
}

fn Layout.header(self, side: Side) -> [Text] {
  match side {
    :old => @old_header
    :new => @new_header
  }
}

pub spec fn Layout.can_read(self, side: Side, cells: [Text]) -> Bool {
  cells.size == @header(side).size and cells != @header(side) and every column in @key {
    if @numeric.has(column.name) {
      cells.get(column.position(side)) is some(cell) and spells_number(cell)
    }
  }
}

pub spec fn Layout.shapes(self, rows: [Row]) -> Bool {
  every row in rows { row.has_size(@key.size, @compared.size) }
}

pub spec fn Layout.picks(self, side: Side, cells: [Text], row: Row) -> Bool {
  row.has_size(@key.size, @compared.size)
    and every at, column in @compared { cells.get(column.position(side)) == row.fields[at] }
    and every at, column in @key {
      cells.get(column.position(side)) == row.key[at].text
        and row.key[at].digits == if @numeric.has(column.name) { row.key[at].text.size } else { 0 }
    }
}

fn Layout.key_part(self, column: Column, text: Str) -> KeyPart {
  if not @numeric.has(column.name) { return KeyPart { text } }
  if not is_whole_number(text) { fail BadRow.not_a_number(column.name) }
  KeyPart { digits: text.size, text }
}

// Each number has just one such spelling, and a longer one is always the larger.
fn is_whole_number(text: Str) -> Bool {
  claim result == spells_number(text)

  text == "0" or (text.get(0) is some('1'..='9') and text.bytes.all(byte => byte.is_digit()))
}

// Every good row can be read, and no other can.
pub proof fn reads_just_good_rows(columns: Columns, side: Side, cells: [Text]) {
  claim if Layout(columns) returns layout {
    layout.can_read(side, cells) == columns.is_good_row(side, cells)
  }
}

// Whether two rows have the same cell under every name that isn't ignored, wherever it is in each.
spec fn Columns.agree(self, old_cells: [Text], new_cells: [Text]) -> Bool {
  every i, old_name in @old {
    every j, name in @new {
      if @new_name(old_name) == name and not @ignore.has(name) {
        old_cells.get(i) == new_cells.get(j)
      }
    }
  }
}

// Reordered columns alone never make two rows differ, and no other difference is overlooked.
pub proof fn rows_match_by_name(columns: Columns, old_cells: [Text], new_cells: [Text]) {
  claim if Layout(columns) returns layout
      and layout.row(:old, old_cells) returns before
      and layout.row(:new, new_cells) returns after {
    (before == after) == columns.agree(old_cells, new_cells)
  }

  if Layout(columns) returns layout
      and layout.row(:old, old_cells) returns before
      and layout.row(:new, new_cells) returns after {
    equal_rows_have_equal_cells(layout, old_cells, new_cells, before, after)
    equal_cells_agree(layout, columns, old_cells, new_cells)
  }
}
