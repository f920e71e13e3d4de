// Counts what happened to one column, without keeping its cells.
import ./applying { fields_at }
import ./check { Check }
import ./row { Key, Pair, Row }

// These count only the kept rows, whose key is in both exports.
pub data ColumnCounts { changed: Size = 0, had_value: Size = 0, blanked: Size = 0 }

pub type ColumnTally {
  at: Size,  // its position among a row's cells
  placeholders: Set<Text>,
  pub readonly has_old_value: Bool = false,
  pub readonly has_new_value: Bool = false,
  pub readonly kept: ColumnCounts = ColumnCounts {},
}

spec fn cell_at(key: Key, fields: [Text], at: Int) -> Text? {
  if key.get(at) is some(part) { part.text } else { fields.get(at - key.size) }
}

spec fn has_value(key: Key, fields: [Text], at: Int, check: Check) -> Bool {
  cell_at(key, fields, at) is some(cell)
    and not cell.is_blank()
    and not check.placeholders.has(cell)
}

pub spec fn any_value(rows: [Row], at: Int, check: Check) -> Bool {
  any row in rows { has_value(row.key, row.fields, at, check) }
}

pub spec fn changed_cells(olds: [Row], news: [Row], at: Int) -> Int {
  olds.count(
    row => fields_at(news, row.key) is some(fields)
      and cell_at(row.key, fields, at) != cell_at(row.key, row.fields, at)
  )
}

pub spec fn valued_cells(olds: [Row], news: [Row], at: Int, check: Check) -> Int {
  olds.count(
    row => fields_at(news, row.key) is not none and has_value(row.key, row.fields, at, check)
  )
}

pub spec fn blanked_cells(olds: [Row], news: [Row], at: Int, check: Check) -> Int {
  olds.count(
    row => fields_at(news, row.key) is some(fields)
      and has_value(row.key, row.fields, at, check)
      and not has_value(row.key, fields, at, check)
  )
}

pub spec fn ColumnCounts.are_of(self, olds: [Row], news: [Row], at: Int, check: Check) -> Bool {
  @changed == changed_cells(olds, news, at)
    and @had_value == valued_cells(olds, news, at, check)
    and @blanked == blanked_cells(olds, news, at, check)
}

// Whether it has counted just these rows' cells at this position.
pub spec fn ColumnTally.is_of(self, olds: [Row], news: [Row], at: Int, check: Check) -> Bool {
  @at == at
    and every text: Text { @placeholders.has(text) == check.placeholders.has(text) }
    and @has_old_value == any_value(olds, at, check)
    and @has_new_value == any_value(news, at, check)
    and @kept.are_of(olds, news, at, check)
}

pub fn ColumnTally.new(at: Size, check: Check) -> ColumnTally {
  ColumnTally { at, placeholders: Set.of(check.placeholders) }
}

// Most rows are unchanged, and knowing that saves comparing their cells again.
pub fn ColumnTally.count(edit self, pair: Pair, is_unchanged: Bool) {
  proved require if is_unchanged { pair is :both(before, after) and before == after }

  match pair {
    :only_old(row) => @has_old_value = @has_old_value or @is_value(row.cell(@at))
    :only_new(row) => @has_new_value = @has_new_value or @is_value(row.cell(@at))
    :both(row, _) if is_unchanged => @count_same(row.cell(@at))
    :both(before, after) => @count_kept(before.cell(@at), after.cell(@at))
  }
}

fn ColumnTally.count_kept(edit self, from: Str, to: Str) {
  if from == to { return @count_same(from) }
  had_value = @is_value(from)
  has_value = @is_value(to)
  @kept.changed += 1
  if had_value { @kept.had_value += 1 }
  if had_value and not has_value { @kept.blanked += 1 }
  @has_old_value = @has_old_value or had_value
  @has_new_value = @has_new_value or has_value
}

fn ColumnTally.count_same(edit self, cell: Str) {
  if not @is_value(cell) { return }
  @kept.had_value += 1
  @has_old_value = true
  @has_new_value = true
}

fn ColumnTally.is_value(self, cell: Str) -> Bool {
  not cell.is_blank() and not @placeholders.has(cell)
}
