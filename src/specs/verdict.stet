// What a verdict has to say of two whole exports, worked out in the plainest way.
part of verdict

import ../allowances { Allowances, Check, Percent }
import ../applying { fields_at }
import ../row { Row }

// How many of the old rows have a key that no new row has.
pub spec fn missing_rows(olds: [Row], news: [Row]) -> Int {
  olds.count(row => fields_at(news, row.key) is none)
}

// How many of the old rows have a later key than every new row.
pub spec fn rows_past_end(olds: [Row], news: [Row]) -> Int {
  olds.count(row => every other in news { other.key < row.key })
}

pub spec fn changed_rows(olds: [Row], news: [Row]) -> Int {
  olds.count(row => fields_at(news, row.key) is some(fields) and fields != row.fields)
}

pub spec fn unchanged_rows(olds: [Row], news: [Row]) -> Int {
  olds.count(row => fields_at(news, row.key) == row.fields)
}

pub spec fn Counts.are_of(self, olds: [Row], news: [Row]) -> Bool {
  @old == olds.size
    and @new == news.size
    and @added == missing_rows(news, olds)
    and @removed == missing_rows(olds, news)
    and @changed == changed_rows(olds, news)
    and @unchanged == unchanged_rows(olds, news)
}

pub spec fn cell_at(row: Row, at: Int) -> Text? {
  if row.key.get(at) is some(part) { part.text } else { row.fields.get(at - row.key.size) }
}

pub spec fn has_value(row: Row, at: Int, check: Check) -> Bool {
  if row.key.get(at) is some(part) {
    return not part.text.is_blank() and not check.placeholders.has(part.text)
  }

  field = row.fields.get(at - row.key.size) else return false
  not field.is_blank() and not check.placeholders.has(field)
}

pub spec fn any_value(rows: [Row], at: Int, check: Check) -> Bool {
  any row in rows { has_value(row, at, check) }
}

pub spec fn changed_cells(olds: [Row], news: [Row], at: Int) -> Int {
  olds.count(before => any after in news {
    after.key == before.key and cell_at(after, at) != cell_at(before, at)
  })
}

pub spec fn valued_cells(olds: [Row], news: [Row], at: Int, check: Check) -> Int {
  olds.count(
    before => has_value(before, at, check) and any after in news { after.key == before.key }
  )
}

pub spec fn blanked_cells(olds: [Row], news: [Row], at: Int, check: Check) -> Int {
  olds.count(
    before => has_value(before, at, check)
      and any after in news { after.key == before.key and not has_value(after, at, check) }
  )
}

pub spec fn ColumnCounts.are_of(self, olds: [Row], news: [Row], at: Int, check: Check) -> Bool {
  @changed == changed_cells(olds, news, at)
    and @had_value == valued_cells(olds, news, at, check)
    and @blanked == blanked_cells(olds, news, at, check)
}

// A share of 2.5% has 25,000 units.
pub spec fn is_within_share(olds: [Row], news: [Row], share: Percent) -> Bool {
  missing_rows(olds, news) * 100 * 10_000 <= olds.size * share.units
}

pub spec fn is_within(olds: [Row], news: [Row], allowed: Allowances) -> Bool {
  is_within_share(olds, news, allowed.max_removed_percent)
    and rows_past_end(olds, news) <= allowed.max_missing_from_end
}

// Whether the column has gone blank throughout, and the job didn't say that it may.
pub spec fn is_blanked(olds: [Row], news: [Row], at: Int, check: Check) -> Bool {
  opaque
  not check.may_go_blank
    and any_value(olds, at, check)
    and news.size > 0
    and not any_value(news, at, check)
}

spec fn kept_rows(olds: [Row], news: [Row]) -> Int { olds.size - missing_rows(olds, news) }

pub spec fn has_too_many_changed(olds: [Row], news: [Row], at: Int, check: Check) -> Bool {
  opaque
  check.max_changed_percent is some(share)
    and changed_cells(olds, news, at) * 100 * 10_000 > kept_rows(olds, news) * share.units
}

pub spec fn has_too_many_blanked(olds: [Row], news: [Row], at: Int, check: Check) -> Bool {
  opaque
  check.max_blanked_percent is some(share)
    and blanked_cells(olds, news, at, check) * 100 * 10_000
      > valued_cells(olds, news, at, check) * share.units
}

// Whether every column is within its limits, and none has gone blank unless it may.
pub spec fn columns_pass(olds: [Row], news: [Row], columns: [Text], allowed: Allowances) -> Bool {
  every at, name in columns {
    not is_blanked(olds, news, at, allowed.asked_of(name))
      and not has_too_many_changed(olds, news, at, allowed.asked_of(name))
      and not has_too_many_blanked(olds, news, at, allowed.asked_of(name))
  }
}

// Whether these rows call for this very warning. `columns` names their cells.
pub spec fn Warning.is_due(
  self,
  olds: [Row],
  news: [Row],
  columns: [Text],
  allowed: Allowances,
) -> Bool {
  match self {
    :cut_short(cut) =>
      not is_within(olds, news, allowed) and cut.missing_from_end == rows_past_end(olds, news)
    :blank_column(name) => any at in 0..columns.size {
      columns[at] == name and is_blanked(olds, news, at, allowed.asked_of(name))
    }
    :too_many_changed(name) => any at in 0..columns.size {
      columns[at] == name and has_too_many_changed(olds, news, at, allowed.asked_of(name))
    }
    :too_many_blanked(name) => any at in 0..columns.size {
      columns[at] == name and has_too_many_blanked(olds, news, at, allowed.asked_of(name))
    }
  }
}

// Whether it has the true counts of each column in which a field changed, and has no others.
pub spec fn counts_columns(
  by_name: Map<Text, ColumnCounts>,
  olds: [Row],
  news: [Row],
  columns: [Text],
  allowed: Allowances,
) -> Bool {
  every name, counts in by_name {
    counts.changed > 0 and any at in 0..columns.size {
      columns[at] == name and counts.are_of(olds, news, at, allowed.asked_of(name))
    }
  } and every at, name in columns { changed_cells(olds, news, at) == 0 or by_name.has(name) }
}

// Whether all that it says of these rows is right.
pub spec fn Verdict.judges(
  self,
  olds: [Row],
  news: [Row],
  columns: [Text],
  allowed: Allowances,
) -> Bool {
  @approved == (is_within(olds, news, allowed) and columns_pass(olds, news, columns, allowed))
    and every warning: Warning {
      @warnings.has(warning) == warning.is_due(olds, news, columns, allowed)
    }
    and @rows.are_of(olds, news)
    and counts_columns(@columns, olds, news, columns, allowed)
}

// Whether it says that this many rows were skipped in each export, just if the job asked for that.
pub spec fn Verdict.counts_repeats(self, was_asked: Bool, in_old: Int, in_new: Int) -> Bool {
  repeats = @repeats else return not was_asked
  was_asked and repeats.old == in_old and repeats.new == in_new
}
