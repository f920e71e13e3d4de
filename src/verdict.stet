// Counts what happened to the rows, and decides whether the batch is safe to apply.
import ./row { Pair }

pub type Percent = Decimal(4) where 0 <= it <= 100

pub data Counts {
  old: Size = 0,
  new: Size = 0,
  added: Size = 0,
  removed: Size = 0,
  changed: Size = 0,
  unchanged: Size = 0,
}

// `missing_from_end` is how many of the removed rows sort after the whole of the new export.
pub data CutShort { missing_from_end: Size }

pub type Warning = cut_short(CutShort)

pub data Verdict { approved: Bool, warnings: List<Warning>, rows: Counts }

pub type Tally { rows: Counts = Counts {}, missing_from_end: Size = 0 }

pub fn Tally.new() -> Tally { Tally {} }

// The pairs have to come in the order of their keys.
pub fn Tally.count(edit self, pair: Pair) {
  match pair {
    :only_old(_) => {
      @rows.old += 1
      @rows.removed += 1
    }
    :only_new(_) => {
      @rows.new += 1
      @rows.added += 1
    }
    :both(before, after) => {
      @rows.old += 1
      @rows.new += 1
      if before.fields == after.fields { @rows.unchanged += 1 } else { @rows.changed += 1 }
    }
  }

  @missing_from_end = if pair is :only_old(_) { @missing_from_end + 1 } else { 0 }
}

pub fn Tally.verdict(self, max_removed: Percent) -> Verdict {
  var warnings = List<Warning>()
  if removes_too_many(@rows, max_removed) {
    warnings.push(:cut_short(CutShort { missing_from_end: @missing_from_end }))
  }

  Verdict { approved: warnings.is_empty(), warnings, rows: @rows }
}

// A Percent's units are millionths of the whole. Multiplying out avoids any rounding.
fn removes_too_many(rows: Counts, max_removed: Percent) -> Bool {
  i128(rows.removed) * 1_000_000 > i128(rows.old) * max_removed.units
}
