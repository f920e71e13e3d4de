// What it means for a layout to be right for a setup, and to read a row rightly.
part of layout

pub spec fn names_differ(columns: [Column]) -> Bool {
  every i in 0..columns.size, j in i + 1..columns.size { columns[i].name != columns[j].name }
}

// The names of a row's cells, with the key's first.
pub spec fn Layout.names(self) -> [Text] { (@key + @compared).map(column => column.name) }

// Whether it says all that the job said of its columns.
pub spec fn Layout.is_for(self, columns: Columns) -> Bool {
  @fits(columns)
    and @key.map(column => column.name) == columns.key
    and every column in @compared { not columns.key.has(column.name) }
    and @old_header == columns.old
    and @new_header == columns.new
    and every name: Text { @numeric.has(name) == columns.numeric.has(name) }
}

// Whether every column that isn't ignored is in both exports, and is compared or part of the key.
spec fn Layout.fits(self, columns: Columns) -> Bool {
  every column in @key { column.is_in(columns) }
    and every column in @compared { column.is_in(columns) }
    and every name in columns.new { columns.ignore.has(name) or @covers(name) }
    and every name in columns.old {
      columns.ignore.has(columns.new_name(name)) or @covers(columns.new_name(name))
    }
}

spec fn Layout.covers(self, name: Text) -> Bool {
  @key.any(column => column.name == name) or @compared.any(column => column.name == name)
}

// Whether its positions are the only ones that have its name, and it isn't ignored.
spec fn Column.is_in(self, columns: Columns) -> Bool {
  @old_at < columns.old.size
    and @new_at < columns.new.size
    and not columns.ignore.has(@name)
    and every at, name in columns.old { (columns.new_name(name) == @name) == (at == @old_at) }
    and every at, name in columns.new { (name == @name) == (at == @new_at) }
}

// Whether it has a position for each of these names that isn't left out, and no wrong ones.
spec fn is_index(index: Map<Text, Size>, names: [Text], left_out: [Text]) -> Bool {
  every name in names { left_out.has(name) or index.has(name) }
    and every name, at in index { names.get(at) == name }
}

pub spec fn Layout.can_read(self, side: Side, cells: [Text]) -> Bool {
  cells.size == @header(side).size and cells != @header(side) and every column in @key {
    if @numeric.has(column.name) {
      cells.get(column.position(side)) is some(cell) and spells_number(cell)
    }
  }
}

pub spec fn Layout.picks(self, side: Side, cells: [Text], row: Row) -> Bool {
  row.has_size(@key.size, @compared.size)
    and every at, column in @compared { cells.get(column.position(side)) == row.fields[at] }
    and every at, column in @key {
      cells.get(column.position(side)) == row.key[at].text
        and row.key[at].digits == if @numeric.has(column.name) { row.key[at].text.size } else { 0 }
    }
}

pub spec fn Layout.shapes(self, rows: [Row]) -> Bool {
  every row in rows { row.has_size(@key.size, @compared.size) }
}

// Every good row can be read, and no other can.
pub proof fn reads_just_good_rows(columns: Columns, side: Side, cells: [Text]) {
  claim if Layout(columns) returns layout {
    layout.can_read(side, cells) == columns.is_good_row(side, cells)
  }
}

// Reordered columns alone never make two rows differ, and no other difference is overlooked.
pub proof fn rows_match_by_name(columns: Columns, old_cells: [Text], new_cells: [Text]) {
  claim if Layout(columns) returns layout
      and layout.row(:old, old_cells) returns before
      and layout.row(:new, new_cells) returns after {
    (before == after) == columns.agree(old_cells, new_cells)
  }

  if Layout(columns) returns layout
      and layout.row(:old, old_cells) returns before
      and layout.row(:new, new_cells) returns after {
    equal_rows_have_equal_cells(layout, old_cells, new_cells, before, after)
    equal_cells_agree(layout, columns, old_cells, new_cells)
  }
}
