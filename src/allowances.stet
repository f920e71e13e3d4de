// What a job allows a batch to do, and still be approved.
import json { Json }

pub type Percent = Decimal(4) where 0 <= it <= 100

// What a job asks of one compared column. A share that's left out sets no limit.
pub data Check {
  max_changed_percent: Percent? = none,  // of the kept rows
  max_blanked_percent: Percent? = none,  // of the kept rows that had a value
  placeholders: List<Text> = [],         // texts that also count as blank
  may_go_blank: Bool = false,
}

// A null is more likely a job's slip than its wish to go without a limit.
pub Check is Json { null_is_none = false }

pub type RowCount = Int where it >= 0

// How much of the old export a job agrees to lose, and how far its columns may move. A batch has to
// keep within all of them.
pub data Allowances {
  max_removed_percent: Percent,
  max_missing_from_end: RowCount,
  checks: Map<Text, Check> = Map(),
}

// What the job asked of this column.
pub spec fn Allowances.asked_of(self, column: Text) -> Check { @checks.get(column) else Check {} }

pub fn Allowances.check(self, column: Text) -> Check {
  claim result == @asked_of(column)

  @checks.get(column) else Check {}
}

// A Percent's units are millionths of the whole. Multiplying out avoids any rounding.
pub fn is_over(share: Percent, count: Size, whole: Size) -> Bool {
  i128(count) * 1_000_000 > i128(whole) * share.units
}
