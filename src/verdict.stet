// The closing message of a good batch. It counts what happened to the rows, and says whether the
// batch is safe to apply.
part specs/verdict, proofs/verdict

pub data Counts {
  old: Size = 0,
  new: Size = 0,
  added: Size = 0,
  removed: Size = 0,
  changed: Size = 0,
  unchanged: Size = 0,
}

// These count only the kept rows, whose key is in both exports.
pub data ColumnCounts { changed: Size = 0, had_value: Size = 0, blanked: Size = 0 }

// `missing_from_end` is how many of the removed rows sort after the whole of the new export.
pub data CutShort { missing_from_end: Size }

pub type Warning =
  | cut_short(CutShort)
  | blank_column(Text)
  | too_many_changed(Text)
  | too_many_blanked(Text)

// How many rows were skipped in each export.
pub data Repeats { old: Size, new: Size }

pub data Verdict {
  approved: Bool,
  warnings: List<Warning>,
  rows: Counts,
  columns: Map<Text, ColumnCounts>,  // only those in which some field changed
  repeats: Repeats? = none,          // only if the job asked to skip them
}
