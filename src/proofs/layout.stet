// The two halves of `rows_match_by_name`.
part of layout

// Whether each column of the layout has the same cell in both rows.
spec fn Layout.finds_same(self, old_cells: [Text], new_cells: [Text]) -> Bool {
  every column in @key { old_cells.get(column.old_at) == new_cells.get(column.new_at) }
    and every column in @compared { old_cells.get(column.old_at) == new_cells.get(column.new_at) }
}

proof fn equal_rows_have_equal_cells(
  layout: Layout,
  old_cells: [Text],
  new_cells: [Text],
  before: Row,
  after: Row,
) {
  require layout.picks(:old, old_cells, before), layout.picks(:new, new_cells, after)
  claim (before == after) == layout.finds_same(old_cells, new_cells)
}

proof fn equal_cells_agree(layout: Layout, columns: Columns, old_cells: [Text], new_cells: [Text]) {
  require layout.fits(columns)
  claim layout.finds_same(old_cells, new_cells) == columns.agree(old_cells, new_cells)

  if columns.agree(old_cells, new_cells) {
    prove every column in layout.key + layout.compared {
      columns.new_name(columns.old[column.old_at]) == column.name
        and columns.new[column.new_at] == column.name
        and old_cells.get(column.old_at) == new_cells.get(column.new_at)
    }
  }
}
