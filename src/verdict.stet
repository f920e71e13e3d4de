// Counts what happened to the rows, and decides whether the batch is safe to apply.
import ./row { Pair, Row }

pub type Percent = Decimal(4) where 0 <= it <= 100

pub data Counts {
  old: Size = 0,
  new: Size = 0,
  added: Size = 0,
  removed: Size = 0,
  changed: Size = 0,
  unchanged: Size = 0,
}

// `missing_from_end` is how many of the removed rows sort after the whole of the new export.
pub data CutShort { missing_from_end: Size }

pub type Warning = cut_short(CutShort) | blank_column(Text)

pub data Verdict { approved: Bool, warnings: List<Warning>, rows: Counts }

pub type Tally {
  columns: List<Text>,
  // For each column, whether any row of that export has had a value in it.
  filled_in_old: List<Bool>,
  filled_in_new: List<Bool>,
  rows: Counts = Counts {},
  missing_from_end: Size = 0,
}

// `columns` names a row's cells.
pub fn Tally.new(take columns: List<Text>) -> Tally {
  unfilled = List.filled(columns.size, false)
  Tally { columns, filled_in_old: unfilled, filled_in_new: unfilled }
}

// The pairs have to come in the order of their keys.
pub fn Tally.count(edit self, pair: Pair) {
  match pair {
    :only_old(row) => {
      @count_old(row)
      @rows.removed += 1
    }
    :only_new(row) => {
      @count_new(row)
      @rows.added += 1
    }
    :both(before, after) => {
      @count_old(before)
      @count_new(after)
      if before.fields == after.fields { @rows.unchanged += 1 } else { @rows.changed += 1 }
    }
  }

  @missing_from_end = if pair is :only_old(_) { @missing_from_end + 1 } else { 0 }
}

fn Tally.count_old(edit self, row: Row) {
  @rows.old += 1
  mark_filled(edit @filled_in_old, row)
}

fn Tally.count_new(edit self, row: Row) {
  @rows.new += 1
  mark_filled(edit @filled_in_new, row)
}

fn mark_filled(edit filled: List<Bool>, row: Row) {
  for at in 0..filled.size {
    if not filled[at] and not row.cell(at).is_blank() { filled[at] = true }
  }
}

pub fn Tally.verdict(self, max_removed: Percent) -> Verdict {
  var warnings = List<Warning>()
  if removes_too_many(@rows, max_removed) {
    warnings.push(:cut_short(CutShort { missing_from_end: @missing_from_end }))
  }

  for at, name in @columns {
    if @has_gone_blank(at) { warnings.push(:blank_column(name)) }
  }

  Verdict { approved: warnings.is_empty(), warnings, rows: @rows }
}

// An export with no rows at all is cut short, and has no columns to call blank.
fn Tally.has_gone_blank(self, at: Size) -> Bool {
  @filled_in_old[at] and not @filled_in_new[at] and @rows.new > 0
}

// A Percent's units are millionths of the whole. Multiplying out avoids any rounding.
fn removes_too_many(rows: Counts, max_removed: Percent) -> Bool {
  i128(rows.removed) * 1_000_000 > i128(rows.old) * max_removed.units
}
