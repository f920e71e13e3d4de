// Counts what happened to one column, without keeping its cells.
part proofs/column_tally

import ./allowances { Check }
import ./row { Pair, Row }

// These count only the kept rows, whose key is in both exports.
pub data ColumnCounts { changed: Size = 0, had_value: Size = 0, blanked: Size = 0 }

pub type ColumnTally {
  at: Size,  // its position among a row's cells
  placeholders: Set<Text>,
  pub readonly has_old_value: Bool = false,
  pub readonly has_new_value: Bool = false,
  pub readonly kept: ColumnCounts = ColumnCounts {},
  check: ProofOnly<Check>,
  olds: ProofOnly<List<Row>> = proof_only([]),
  news: ProofOnly<List<Row>> = proof_only([]),
}
  claim every text: Text { @placeholders.has(text) == @check.placeholders.has(text) }
  claim @has_old_value == any_value(@olds, @at, @check)
  claim @has_new_value == any_value(@news, @at, @check)
  claim @kept.are_of(@olds, @news, @at, @check)

spec fn cell_at(row: Row, at: Int) -> Text? {
  if row.key.get(at) is some(part) { part.text } else { row.fields.get(at - row.key.size) }
}

spec fn has_value(row: Row, at: Int, check: Check) -> Bool {
  if row.key.get(at) is some(part) {
    return not part.text.is_blank() and not check.placeholders.has(part.text)
  }

  field = row.fields.get(at - row.key.size) else return false
  not field.is_blank() and not check.placeholders.has(field)
}

pub spec fn any_value(rows: [Row], at: Int, check: Check) -> Bool {
  any row in rows { has_value(row, at, check) }
}

pub spec fn changed_cells(olds: [Row], news: [Row], at: Int) -> Int {
  olds.count(before => any after in news {
    after.key == before.key and cell_at(after, at) != cell_at(before, at)
  })
}

pub spec fn valued_cells(olds: [Row], news: [Row], at: Int, check: Check) -> Int {
  olds.count(
    before => has_value(before, at, check) and any after in news { after.key == before.key }
  )
}

pub spec fn blanked_cells(olds: [Row], news: [Row], at: Int, check: Check) -> Int {
  olds.count(
    before => has_value(before, at, check)
      and any after in news { after.key == before.key and not has_value(after, at, check) }
  )
}

pub spec fn ColumnCounts.are_of(self, olds: [Row], news: [Row], at: Int, check: Check) -> Bool {
  @changed == changed_cells(olds, news, at)
    and @had_value == valued_cells(olds, news, at, check)
    and @blanked == blanked_cells(olds, news, at, check)
}

// Whether it has counted just these rows' cells at this position.
pub spec fn ColumnTally.is_of(self, olds: [Row], news: [Row], at: Int, check: Check) -> Bool {
  @olds == olds and @news == news and @at == at and @check == check
}

pub fn ColumnTally.new(at: Size, check: Check) -> ColumnTally {
  ColumnTally { at, placeholders: Set.of(check.placeholders), check: proof_only(check) }
}

// Most rows are unchanged, and knowing that saves comparing their cells again.
pub fn ColumnTally.count(edit self, pair: Pair, is_unchanged: Bool) {
  proved require pair.follows(@olds, @news)
  proved require if is_unchanged { pair is :both(before, after) and before == after }
  claim @is_of(old @olds + pair.olds(), old @news + pair.news(), old @at, old @check)

  proof changed_after(@olds, @news, pair, @at)
  proof valued_after(@olds, @news, pair, @at, @check)
  proof blanked_after(@olds, @news, pair, @at, @check)
  match pair {
    :only_old(row) => @has_old_value = @has_old_value or @is_value(row.cell(@at))
    :only_new(row) => @has_new_value = @has_new_value or @is_value(row.cell(@at))
    :both(before, after) => {
      is_same = is_unchanged or before.cell(@at) == after.cell(@at)
      had_value = @is_value(before.cell(@at))
      has_value = if is_same { had_value } else { @is_value(after.cell(@at)) }
      if not is_same { @kept.changed += 1 }
      if had_value { @kept.had_value += 1 }
      if had_value and not has_value { @kept.blanked += 1 }
      @has_old_value = @has_old_value or had_value
      @has_new_value = @has_new_value or has_value
    }
  }

  @olds = proof_only(@olds + pair.olds())
  @news = proof_only(@news + pair.news())
}

fn ColumnTally.is_value(self, cell: Str) -> Bool {
  not cell.is_blank() and not @placeholders.has(cell)
}
