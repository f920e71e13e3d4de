// Matches the columns of the two exports by name, so that their order doesn't matter.
import json { Json }
import ./row { Row }

// What a job says about its exports before it sends any rows.
pub data Columns is Json { old: List<Text>, new: List<Text>, key: List<Text> }

pub type Side = old | new

// A column that both exports have, and its position in each.
pub data Column { name: Text, old_at: Size, new_at: Size }

fn Column.position(self, side: Side) -> Size {
  match side {
    :old => @old_at
    :new => @new_at
  }
}

pub type Layout {
  pub readonly key: List<Column>,
  pub readonly compared: List<Column>,
  old_width: Size,
  new_width: Size,
}

pub type BadColumns = no_key | repeated(Text) | missing(name: Text, from: Side)

BadColumns is Shown {
  fn text(self) -> Text {
    match self {
      :no_key => "the key needs at least one column"
      :repeated(name) => "column '{name}' is listed twice"
      :missing(name, side) => "the {side} export has no column '{name}'"
    }
  }
}

pub fn Layout.new(columns: Columns) -> Layout {
  if columns.key.is_empty() { fail BadColumns.no_key }
  old_positions = positions(columns.old)
  new_positions = positions(columns.new)
  key_positions = positions(columns.key)

  for name in columns.old {
    if not new_positions.has(name) { fail BadColumns.missing(name, :new) }
  }

  compared = columns.new.filter(name => not key_positions.has(name))
  Layout {
    key: locate(columns.key, old_positions, new_positions),
    compared: locate(compared, old_positions, new_positions),
    old_width: columns.old.size,
    new_width: columns.new.size,
  }
}

fn positions(names: [Text]) -> Map<Text, Size> {
  var found = Map<Text, Size>()
  for at, name in names {
    if found.has(name) { fail BadColumns.repeated(name) }
    found[name] = at
  }

  found
}

fn locate(
  names: [Text],
  old_positions: Map<Text, Size>,
  new_positions: Map<Text, Size>,
) -> List<Column> {
  names.map(name => Column {
    name,
    old_at: old_positions.get(name) else fail BadColumns.missing(name, :old),
    new_at: new_positions.get(name) else fail BadColumns.missing(name, :new),
  })
}

pub type BadRow = wrong_width(expected: Size, found: Size)

BadRow is Shown {
  fn text(self) -> Text {
    match self {
      :wrong_width(expected, found) =>
        "the row has {found.with_noun("cell", "cells")}, not {expected}"
    }
  }
}

// Picks a row's key and compared fields from its cells, which are in that export's own order.
pub fn Layout.row(self, side: Side, cells: [Text]) -> Row {
  width = match side {
    :old => @old_width
    :new => @new_width
  }

  if cells.size != width { fail BadRow.wrong_width(width, cells.size) }
  Row {
    key: @key.map(column => cells[column.position(side)]),
    fields: @compared.map(column => cells[column.position(side)]),
  }
}
