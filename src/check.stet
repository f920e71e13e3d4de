// What a job asks of one compared column.
import json { Json }

pub type Percent = Decimal(4) where 0 <= it <= 100

// A share that's left out sets no limit.
pub data Check {
  max_changed_percent: Percent? = none,  // of the kept rows
  max_blanked_percent: Percent? = none,  // of the kept rows that had a value
  placeholders: List<Text> = [],         // texts that also count as blank
  may_go_blank: Bool = false,
}

// A null is more likely a job's slip than its wish to go without a limit.
pub Check is Json { null_is_none = false }
