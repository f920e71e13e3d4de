// Counts what happened to the rows, and decides whether the batch is safe to apply.
part proofs/verdict

import ./applying { fields_at }
import ./allowances { Allowances, Check, Percent, is_over }
import ./column_tally {
  ColumnCounts, ColumnTally, any_value, blanked_cells, changed_cells, valued_cells,
}
import ./row { Pair, Row }

pub data Counts {
  old: Size = 0,
  new: Size = 0,
  added: Size = 0,
  removed: Size = 0,
  changed: Size = 0,
  unchanged: Size = 0,
}

// `missing_from_end` is how many of the removed rows sort after the whole of the new export.
pub data CutShort { missing_from_end: Size }

pub type Warning =
  | cut_short(CutShort)
  | blank_column(Text)
  | too_many_changed(Text)
  | too_many_blanked(Text)

// How many rows were skipped in each export.
pub data Repeats { old: Size, new: Size }

pub data Verdict {
  approved: Bool,
  warnings: List<Warning>,
  rows: Counts,
  columns: Map<Text, ColumnCounts>,  // only those in which some field changed
  repeats: Repeats? = none,          // only if the job asked to skip them
}

pub type Tally {
  pub readonly columns: List<Text>,
  pub readonly allowed: Allowances,
  by_column: List<ColumnTally>,
  rows: Counts = Counts {},
  missing_from_end: Size = 0,
  old_rows: ProofOnly<List<Row>> = proof_only([]),
  new_rows: ProofOnly<List<Row>> = proof_only([]),
}
  claim @by_column.size == @columns.size
  claim every at, tally in @by_column {
    tally.is_of(@olds(), @news(), at, @allowed.asked_of(@columns[at]))
  }
  claim @rows.are_of(@olds(), @news())
  claim @missing_from_end == rows_past_end(@olds(), @news())

// The rows that have been counted.
pub spec fn Tally.olds(self) -> [Row] { @old_rows }
pub spec fn Tally.news(self) -> [Row] { @new_rows }

// How many of the old rows have a key that no new row has.
pub spec fn missing_rows(olds: [Row], news: [Row]) -> Int {
  olds.count(row => fields_at(news, row.key) is none)
}

// How many of the old rows have a later key than every new row.
pub spec fn rows_past_end(olds: [Row], news: [Row]) -> Int {
  olds.count(row => every other in news { other.key < row.key })
}

spec fn changed_rows(olds: [Row], news: [Row]) -> Int {
  olds.count(row => fields_at(news, row.key) is some(fields) and fields != row.fields)
}

spec fn unchanged_rows(olds: [Row], news: [Row]) -> Int {
  olds.count(row => fields_at(news, row.key) == row.fields)
}

pub spec fn Counts.are_of(self, olds: [Row], news: [Row]) -> Bool {
  @old == olds.size
    and @new == news.size
    and @added == missing_rows(news, olds)
    and @removed == missing_rows(olds, news)
    and @changed == changed_rows(olds, news)
    and @unchanged == unchanged_rows(olds, news)
}

// A share of 2.5% has 25,000 units.
pub spec fn is_within_share(olds: [Row], news: [Row], share: Percent) -> Bool {
  missing_rows(olds, news) * 100 * 10_000 <= olds.size * share.units
}

pub spec fn is_within(olds: [Row], news: [Row], allowed: Allowances) -> Bool {
  is_within_share(olds, news, allowed.max_removed_percent)
    and rows_past_end(olds, news) <= allowed.max_missing_from_end
}

// Whether the column has gone blank throughout, and the job didn't say that it may.
pub spec fn is_blanked(olds: [Row], news: [Row], at: Int, check: Check) -> Bool {
  opaque
  not check.may_go_blank
    and any_value(olds, at, check)
    and news.size > 0
    and not any_value(news, at, check)
}

spec fn kept_rows(olds: [Row], news: [Row]) -> Int { olds.size - missing_rows(olds, news) }

pub spec fn has_too_many_changed(olds: [Row], news: [Row], at: Int, check: Check) -> Bool {
  opaque
  check.max_changed_percent is some(share)
    and changed_cells(olds, news, at) * 100 * 10_000 > kept_rows(olds, news) * share.units
}

pub spec fn has_too_many_blanked(olds: [Row], news: [Row], at: Int, check: Check) -> Bool {
  opaque
  check.max_blanked_percent is some(share)
    and blanked_cells(olds, news, at, check) * 100 * 10_000
      > valued_cells(olds, news, at, check) * share.units
}

// Whether every column is within its limits, and none has gone blank unless it may.
pub spec fn columns_pass(olds: [Row], news: [Row], columns: [Text], allowed: Allowances) -> Bool {
  every at, name in columns {
    not is_blanked(olds, news, at, allowed.asked_of(name))
      and not has_too_many_changed(olds, news, at, allowed.asked_of(name))
      and not has_too_many_blanked(olds, news, at, allowed.asked_of(name))
  }
}

// Whether these rows call for this very warning. `columns` names their cells.
pub spec fn Warning.is_due(
  self,
  olds: [Row],
  news: [Row],
  columns: [Text],
  allowed: Allowances,
) -> Bool {
  match self {
    :cut_short(cut) =>
      not is_within(olds, news, allowed) and cut.missing_from_end == rows_past_end(olds, news)
    :blank_column(name) => any at in 0..columns.size {
      columns[at] == name and is_blanked(olds, news, at, allowed.asked_of(name))
    }
    :too_many_changed(name) => any at in 0..columns.size {
      columns[at] == name and has_too_many_changed(olds, news, at, allowed.asked_of(name))
    }
    :too_many_blanked(name) => any at in 0..columns.size {
      columns[at] == name and has_too_many_blanked(olds, news, at, allowed.asked_of(name))
    }
  }
}

// Whether it has the true counts of each column in which a field changed, and has no others.
spec fn counts_columns(
  by_name: Map<Text, ColumnCounts>,
  olds: [Row],
  news: [Row],
  columns: [Text],
  allowed: Allowances,
) -> Bool {
  every name, counts in by_name {
    counts.changed > 0 and any at in 0..columns.size {
      columns[at] == name and counts.are_of(olds, news, at, allowed.asked_of(name))
    }
  } and every at, name in columns { changed_cells(olds, news, at) == 0 or by_name.has(name) }
}

// Whether all that it says of these rows is right.
pub spec fn Verdict.judges(
  self,
  olds: [Row],
  news: [Row],
  columns: [Text],
  allowed: Allowances,
) -> Bool {
  @approved == (is_within(olds, news, allowed) and columns_pass(olds, news, columns, allowed))
    and every warning: Warning {
      @warnings.has(warning) == warning.is_due(olds, news, columns, allowed)
    }
    and @rows.are_of(olds, news)
    and counts_columns(@columns, olds, news, columns, allowed)
}

// Whether it says that this many rows were skipped in each export, just if the job asked for that.
pub spec fn Verdict.counts_repeats(self, was_asked: Bool, in_old: Int, in_new: Int) -> Bool {
  repeats = @repeats else return not was_asked
  was_asked and repeats.old == in_old and repeats.new == in_new
}

// `columns` names a row's cells.
pub fn Tally.new(take columns: List<Text>, take allowed: Allowances) -> Tally {
  by_column = List.filled_by(columns.size, at => ColumnTally(at, allowed.check(columns[at])))
  Tally { columns, allowed, by_column }
}

pub fn Tally.count(edit self, pair: Pair) {
  proved require pair.follows(@olds(), @news())
  claim @olds() == old @olds() + pair.olds() and @news() == old @news() + pair.news()
  claim @columns == old @columns and identical(@allowed, old @allowed)

  proof missing_after(@olds(), @news(), pair)
  proof added_after(@olds(), @news(), pair)
  proof changed_after(@olds(), @news(), pair)
  proof unchanged_after(@olds(), @news(), pair)
  proof past_end_after(@olds(), @news(), pair)
  is_unchanged = pair is :both(before, after) and before.fields == after.fields
  match pair {
    :only_old(_) => {
      @rows.old += 1
      @rows.removed += 1
    }
    :only_new(_) => {
      @rows.new += 1
      @rows.added += 1
    }
    :both(_, _) => {
      @rows.old += 1
      @rows.new += 1
      if is_unchanged { @rows.unchanged += 1 } else { @rows.changed += 1 }
    }
  }

  @missing_from_end = if pair is :only_old(_) { @missing_from_end + 1 } else { 0 }
  for edit tally in @by_column { tally.count(pair, is_unchanged) }
  @old_rows = proof_only(@old_rows + pair.olds())
  @new_rows = proof_only(@new_rows + pair.news())
}

pub fn Tally.verdict(self) -> Verdict {
  claim result.approved
    == (is_within(@olds(), @news(), @allowed)
      and columns_pass(@olds(), @news(), @columns, @allowed))
  claim result.rows.are_of(@olds(), @news())
  claim counts_columns(result.columns, @olds(), @news(), @columns, @allowed)
  claim every warning: Warning {
    result.warnings.has(warning) == warning.is_due(@olds(), @news(), @columns, @allowed)
  }

  var warnings = List<Warning>()
  if is_over(@allowed.max_removed_percent, @rows.removed, @rows.old)
      or @missing_from_end > @allowed.max_missing_from_end {
    warnings.push(:cut_short(CutShort { missing_from_end: @missing_from_end }))
  }

  warnings += @blank_warnings() + @limit_warnings()
  prove every at, name in @columns {
    check = @allowed.asked_of(name)
    (if is_blanked(@olds(), @news(), at, check) { warnings.has(:blank_column(name)) })
      and (if has_too_many_changed(@olds(), @news(), at, check) {
        warnings.has(:too_many_changed(name))
      })
      and (if has_too_many_blanked(@olds(), @news(), at, check) {
        warnings.has(:too_many_blanked(name))
      })
  }

  Verdict { approved: warnings.is_empty(), warnings, rows: @rows, columns: @changed_columns() }
}

fn Tally.blank_warnings(self) -> List<Warning> {
  claim every warning: Warning {
    result.has(warning)
      == (warning is :blank_column(_) and warning.is_due(@olds(), @news(), @columns, @allowed))
  }

  var warnings = List<Warning>()
  for at, name in @columns {
    if @has_gone_blank(at) { warnings.push(:blank_column(name)) }
  }

  warnings
}

fn Tally.limit_warnings(self) -> List<Warning> {
  claim every warning: Warning {
    result.has(warning)
      == (warning is :too_many_changed(_) | :too_many_blanked(_)
        and warning.is_due(@olds(), @news(), @columns, @allowed))
  }

  var warnings = List<Warning>()
  for at, name in @columns {
    if @changes_too_many(at) { warnings.push(:too_many_changed(name)) }
    if @blanks_too_many(at) { warnings.push(:too_many_blanked(name)) }
  }

  warnings
}

// A kept row's key can't have changed, so these are all compared columns.
fn Tally.changed_columns(self) -> Map<Text, ColumnCounts> {
  claim counts_columns(result, @olds(), @news(), @columns, @allowed)

  var by_name = Map<Text, ColumnCounts>()
  for at, tally in @by_column {
    if tally.kept.changed > 0 { by_name[@columns[at]] = tally.kept }
  }

  by_name
}

// An export with no rows at all is cut short, and has no columns to call blank.
fn Tally.has_gone_blank(self, at: Size) -> Bool {
  claim result == is_blanked(@olds(), @news(), at, @allowed.asked_of(@columns[at]))

  if @allowed.check(@columns[at]).may_go_blank { return false }
  @by_column[at].has_old_value and not @by_column[at].has_new_value and @rows.new > 0
}

fn Tally.changes_too_many(self, at: Size) -> Bool {
  claim result == has_too_many_changed(@olds(), @news(), at, @allowed.asked_of(@columns[at]))

  share = @allowed.check(@columns[at]).max_changed_percent else return false
  is_over(share, @by_column[at].kept.changed, @rows.old - @rows.removed)
}

fn Tally.blanks_too_many(self, at: Size) -> Bool {
  claim result == has_too_many_blanked(@olds(), @news(), at, @allowed.asked_of(@columns[at]))

  share = @allowed.check(@columns[at]).max_blanked_percent else return false
  is_over(share, @by_column[at].kept.blanked, @by_column[at].kept.had_value)
}
