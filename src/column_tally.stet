// Counts what happened to one column, without keeping its cells, and judges that by its checks.
part proofs/column_tally

import ./allowances { Check, Percent, is_over }
import ./row { Pair, Row }
import ./verdict {
  ColumnCounts, Counts, any_value, has_too_many_blanked, has_too_many_changed, is_blanked,
}

pub type ColumnTally {
  at: Size,  // its position among a row's cells
  placeholders: Set<Text>,
  may_go_blank: Bool,
  max_changed_percent: Percent?,
  max_blanked_percent: Percent?,
  has_old_value: Bool = false,
  has_new_value: Bool = false,
  pub readonly kept: ColumnCounts = ColumnCounts {},
  check: ProofOnly<Check>,
  olds: ProofOnly<List<Row>> = proof_only([]),
  news: ProofOnly<List<Row>> = proof_only([]),
}
  claim every text: Text { @placeholders.has(text) == @check.placeholders.has(text) }
  claim @may_go_blank == @check.may_go_blank
    and @max_changed_percent == @check.max_changed_percent
    and @max_blanked_percent == @check.max_blanked_percent
  claim @has_old_value == any_value(@olds, @at, @check)
  claim @has_new_value == any_value(@news, @at, @check)
  claim @kept.are_of(@olds, @news, @at, @check)

// Whether it has counted just these rows' cells at this position.
pub spec fn ColumnTally.is_of(self, olds: [Row], news: [Row], at: Int, check: Check) -> Bool {
  @olds == olds and @news == news and @at == at and @check == check
}

pub fn ColumnTally.new(at: Size, check: Check) -> ColumnTally {
  ColumnTally {
    at,
    placeholders: Set.of(check.placeholders),
    may_go_blank: check.may_go_blank,
    max_changed_percent: check.max_changed_percent,
    max_blanked_percent: check.max_blanked_percent,
    check: proof_only(check),
  }
}

// Most rows are unchanged, and knowing that saves comparing their cells again.
pub fn ColumnTally.count(edit self, pair: Pair, is_unchanged: Bool) {
  proved require pair.follows(@olds, @news)
  proved require if is_unchanged { pair is :both(before, after) and before == after }
  claim @is_of(old @olds + pair.olds(), old @news + pair.news(), old @at, old @check)

  proof changed_after(@olds, @news, pair, @at)
  proof valued_after(@olds, @news, pair, @at, @check)
  proof blanked_after(@olds, @news, pair, @at, @check)
  match pair {
    :only_old(row) => @has_old_value = @has_old_value or @is_value(row.cell(@at))
    :only_new(row) => @has_new_value = @has_new_value or @is_value(row.cell(@at))
    :both(before, after) => {
      is_same = is_unchanged or before.cell(@at) == after.cell(@at)
      had_value = @is_value(before.cell(@at))
      has_value = if is_same { had_value } else { @is_value(after.cell(@at)) }
      if not is_same { @kept.changed += 1 }
      if had_value { @kept.had_value += 1 }
      if had_value and not has_value { @kept.blanked += 1 }
      @has_old_value = @has_old_value or had_value
      @has_new_value = @has_new_value or has_value
    }
  }

  @olds = proof_only(@olds + pair.olds())
  @news = proof_only(@news + pair.news())
}

fn ColumnTally.is_value(self, cell: Str) -> Bool {
  not cell.is_blank() and not @placeholders.has(cell)
}

// An export with no rows at all is cut short, and has no columns to call blank.
pub fn ColumnTally.has_gone_blank(self, rows: Counts) -> Bool {
  proved require rows.are_of(@olds, @news)
  claim result == is_blanked(@olds, @news, @at, @check)

  not @may_go_blank and @has_old_value and not @has_new_value and rows.new > 0
}

pub fn ColumnTally.changes_too_many(self, rows: Counts) -> Bool {
  proved require rows.are_of(@olds, @news)
  claim result == has_too_many_changed(@olds, @news, @at, @check)

  @max_changed_percent is some(share) and is_over(share, @kept.changed, rows.old - rows.removed)
}

pub fn ColumnTally.blanks_too_many(self) -> Bool {
  claim result == has_too_many_blanked(@olds, @news, @at, @check)

  @max_blanked_percent is some(share) and is_over(share, @kept.blanked, @kept.had_value)
}
