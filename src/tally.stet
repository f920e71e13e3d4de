// Counts the rows as they're paired, and gives the verdict on them.
part proofs/tally

import ./allowances { Allowances, is_over }
import ./column_tally { ColumnTally }
import ./row { Pair, Row }
import ./verdict {
  ColumnCounts, Counts, CutShort, Repeats, Verdict, Warning, counts_columns, has_too_many_blanked,
  has_too_many_changed, is_blanked, rows_past_end,
}

pub type Tally {
  pub readonly columns: List<Text>,
  pub readonly allowed: Allowances,
  by_column: List<ColumnTally>,
  rows: Counts = Counts {},
  missing_from_end: Size = 0,
  old_rows: ProofOnly<List<Row>> = proof_only([]),
  new_rows: ProofOnly<List<Row>> = proof_only([]),
}
  claim @by_column.size == @columns.size
  claim every at, tally in @by_column {
    tally.is_of(@olds(), @news(), at, @allowed.asked_of(@columns[at]))
  }
  claim @rows.are_of(@olds(), @news())
  claim @missing_from_end == rows_past_end(@olds(), @news())

// The rows that have been counted.
pub spec fn Tally.olds(self) -> [Row] { @old_rows }
pub spec fn Tally.news(self) -> [Row] { @new_rows }

// `columns` names a row's cells.
pub fn Tally.new(take columns: List<Text>, take allowed: Allowances) -> Tally {
  by_column = List.filled_by(columns.size, at => ColumnTally(at, allowed.check(columns[at])))
  Tally { columns, allowed, by_column }
}

pub fn Tally.count(edit self, pair: Pair) {
  proved require pair.follows(@olds(), @news())
  claim @olds() == old @olds() + pair.olds() and @news() == old @news() + pair.news()
  claim @columns == old @columns and identical(@allowed, old @allowed)

  proof missing_after(@olds(), @news(), pair)
  proof added_after(@olds(), @news(), pair)
  proof changed_after(@olds(), @news(), pair)
  proof unchanged_after(@olds(), @news(), pair)
  proof past_end_after(@olds(), @news(), pair)
  is_unchanged = pair is :both(before, after) and before.fields == after.fields
  match pair {
    :only_old(_) => {
      @rows.old += 1
      @rows.removed += 1
    }
    :only_new(_) => {
      @rows.new += 1
      @rows.added += 1
    }
    :both(_, _) => {
      @rows.old += 1
      @rows.new += 1
      if is_unchanged { @rows.unchanged += 1 } else { @rows.changed += 1 }
    }
  }

  @missing_from_end = if pair is :only_old(_) { @missing_from_end + 1 } else { 0 }
  for edit tally in @by_column { tally.count(pair, is_unchanged) }
  @old_rows = proof_only(@old_rows + pair.olds())
  @new_rows = proof_only(@new_rows + pair.news())
}

// A skipped row is never paired, so the caller has to count the repeats.
pub fn Tally.verdict(self, repeats: Repeats?) -> Verdict {
  claim result.judges(@olds(), @news(), @columns, @allowed)
  claim result.repeats == repeats

  var warnings = List<Warning>()
  if is_over(@allowed.max_removed_percent, @rows.removed, @rows.old)
      or @missing_from_end > @allowed.max_missing_from_end {
    warnings.push(:cut_short(CutShort { missing_from_end: @missing_from_end }))
  }

  warnings += @blank_warnings() + @limit_warnings()

  // So if there's no warning, every column passes.
  prove every at, name in @columns {
    check = @allowed.asked_of(name)
    (if is_blanked(@olds(), @news(), at, check) { warnings.has(:blank_column(name)) })
      and (if has_too_many_changed(@olds(), @news(), at, check) {
        warnings.has(:too_many_changed(name))
      })
      and (if has_too_many_blanked(@olds(), @news(), at, check) {
        warnings.has(:too_many_blanked(name))
      })
  }

  Verdict {
    approved: warnings.is_empty(),
    warnings,
    rows: @rows,
    columns: @changed_columns(),
    repeats,
  }
}

fn Tally.blank_warnings(self) -> List<Warning> {
  claim every warning: Warning {
    result.has(warning)
      == (warning is :blank_column(_) and warning.is_due(@olds(), @news(), @columns, @allowed))
  }

  var warnings = List<Warning>()
  for at, tally in @by_column {
    if tally.has_gone_blank(@rows) { warnings.push(:blank_column(@columns[at])) }
  }

  warnings
}

fn Tally.limit_warnings(self) -> List<Warning> {
  claim every warning: Warning {
    result.has(warning)
      == (warning is :too_many_changed(_) | :too_many_blanked(_)
        and warning.is_due(@olds(), @news(), @columns, @allowed))
  }

  var warnings = List<Warning>()
  for at, tally in @by_column {
    if tally.changes_too_many(@rows) { warnings.push(:too_many_changed(@columns[at])) }
    if tally.blanks_too_many() { warnings.push(:too_many_blanked(@columns[at])) }
  }

  warnings
}

// A kept row's key can't have changed, so these are all compared columns.
fn Tally.changed_columns(self) -> Map<Text, ColumnCounts> {
  claim counts_columns(result, @olds(), @news(), @columns, @allowed)

  var by_name = Map<Text, ColumnCounts>()
  for at, tally in @by_column {
    if tally.kept.changed > 0 { by_name[@columns[at]] = tally.kept }
  }

  by_name
}
