// One night's comparison: cells go in, and changes and then a verdict come out.
part proofs/batch

import ./applying { apply_all, changes_to, explains_all, fields_at, listed }
import ./allowances { Allowances, Check }
import ./columns { Side }
import ./export { Export, keys_rise }
import ./layout { Layout }
import ./row { Change, Key, Row }
import ./tally { Tally }
import ./verdict { Repeats, Verdict }
import ./walk { Walk }

pub type Batch {
  pub readonly layout: Layout,
  walk: Walk,
  tally: Tally,
  // all that next_change has returned
  pub readonly reported: ProofOnly<List<Change>> = proof_only([]),
}
  claim explains_all(@reported, @walk.old_export.taken, @walk.new_export.taken)
  claim @tally.olds() == @walk.old_export.taken and @tally.news() == @walk.new_export.taken
  claim @tally.columns == @layout.names()
  claim @layout.shapes(@olds()) and @layout.shapes(@news())
  // What was agreed at the start is what the verdict goes by.
  claim every method {
    identical(@allowed(), old @allowed())
      and identical(@layout, old @layout)
      and @skips_repeats() == old @skips_repeats()
  }

pub spec fn Batch.allowed(self) -> Allowances { @tally.allowed }
pub spec fn Batch.skips_repeats(self) -> Bool { @walk.old_export.skips_repeats }

// All the rows that have been added to each export, apart from the repeats.
pub spec fn Batch.olds(self) -> [Row] { @walk.old_export.received() }
pub spec fn Batch.news(self) -> [Row] { @walk.new_export.received() }

spec fn Batch.export(self, side: Side) -> Export {
  if side is :old { @walk.old_export } else { @walk.new_export }
}

pub spec fn Batch.skipped(self, side: Side) -> Int { @export(side).repeats }

pub fn Batch.has_ended(self, side: Side) -> Bool {
  if side is :old { @walk.old_export.has_ended } else { @walk.new_export.has_ended }
}

// The job closed its side between two lines, before these exports had ended.
pub data Unfinished { exports: List<Side> }

Unfinished is Shown {
  fn text(self) -> Text {
    names = @exports.map(side => "the {side.name} export").join(" and ")
    "the input stopped before the end of {names}"
  }
}

pub fn Batch.new(take layout: Layout, take allowed: Allowances, skips_repeats: Bool) -> Batch {
  claim result.olds() == [] and result.news() == [] and result.reported == []
  claim not result.has_ended(:old) and not result.has_ended(:new)
  claim identical(result.layout, old layout) and identical(result.allowed(), old allowed)
  claim result.skips_repeats() == skips_repeats
  claim result.skipped(:old) == 0 and result.skipped(:new) == 0

  tally = Tally((layout.key + layout.compared).map(column => column.name), allowed)
  Batch { layout, walk: Walk(skips_repeats), tally }
}

// Whether these cells are a repeat that's to be skipped.
spec fn Batch.skips(self, side: Side, cells: [Text]) -> Bool {
  @skips_repeats()
    and not @has_ended(side)
    and @layout.can_read(side, cells)
    and @export(side).received().last() is some(previous)
    and @layout.picks(side, cells, previous)
}

pub fn Batch.add(edit self, side: Side, cells: [Text]) {
  claim if succeeds and not (old self).skips(side, cells) {
    match side {
      :old => @olds() == old @olds() + [@layout.row(side, cells)] and @news() == old @news()
      :new => @news() == old @news() + [@layout.row(side, cells)] and @olds() == old @olds()
    }
  }

  // A repeat alters nothing that the changes or the verdict go by, apart from its own count.
  claim if (old self).skips(side, cells) {
    @olds() == old @olds() and @news() == old @news() and identical(@tally, old @tally)
  }

  claim every each: Side {
    @skipped(each)
      == (old self).skipped(each)
        + if each == side and (old self).skips(side, cells) { 1 } else { 0 }
  }

  // So if the job asked, any row that's accepted can be sent again, and does no harm.
  claim if succeeds { @skips(side, cells) == @skips_repeats() }

  claim succeeds
    == ((old self).skips(side, cells)
      or (@layout.can_read(side, cells)
        and (old self).export(side).can_take(@layout.row(side, cells))))
  claim @reported == old @reported
  claim every each: Side { @has_ended(each) == (old self).has_ended(each) }

  @walk.add(side, @layout.row(side, cells))
}

pub fn Batch.end(edit self, side: Side) {
  claim @olds() == old @olds() and @news() == old @news() and @reported == old @reported
  claim succeeds == not (old self).has_ended(side)
  claim every each: Side { @skipped(each) == (old self).skipped(each) }
  claim every each: Side {
    @has_ended(each) == (each == side or (old self).has_ended(each))
  }

  @walk.end(side)
}

// Returns none when the rows so far settle nothing more.
pub fn Batch.next_change(edit self) -> Change? {
  claim @reported == old @reported + listed(result)
  claim if result is some(change) { change.has_size(@layout.key.size, @layout.compared.size) }
  claim @olds() == old @olds() and @news() == old @news()
  claim every side: Side { @has_ended(side) == (old self).has_ended(side) }
  claim every side: Side { @skipped(side) == (old self).skipped(side) }
  claim if result is none { @awaited() is not none or @walk.is_finished() }

  loop {
    spec olds = @walk.old_export.taken
    spec news = @walk.new_export.taken

    pair = try @walk.next_pair()
    @tally.count(pair)
    spec paired = pair
    change = pair.change()
    proof applying.one_more_pair(@reported, olds, news, paired, listed(change))
    @reported = proof_only(@reported + listed(change))
    if change is not none { return change }
  }
}

// The export whose rows would let the comparison go on.
pub fn Batch.awaited(self) -> Side? { @walk.awaited() }

// Returns none until both exports have ended and every change has been taken.
pub fn Batch.verdict(self) -> Verdict? {
  claim (result is not none) == (@walk.old_export.is_finished() and @walk.new_export.is_finished())

  // Only a finished batch of sorted exports gets one.
  claim if result is not none {
    @has_ended(:old) and @has_ended(:new) and keys_rise(@olds()) and keys_rise(@news())
  }

  // Applying the changes to the old rows gives the new rows.
  claim if result is not none {
    every key: Key {
      apply_all(fields_at(@olds(), key), changes_to(@reported, key)) == fields_at(@news(), key)
    }
  }

  // A key that's the same has no change, and any other has one, which lists just what differs.
  claim if result is not none { explains_all(@reported, @olds(), @news()) }

  // It's approved exactly if what's gone is within both allowances, and every column passes. It has
  // every warning that the rows call for and no other, and its counts are true.
  claim if result is some(closing) {
    closing.judges(@olds(), @news(), @layout.names(), @allowed())
  }

  claim if result is some(closing) {
    closing.counts_repeats(@skips_repeats(), @skipped(:old), @skipped(:new))
  }

  // An empty export never gets a catalog wiped out, unless the job agreed to lose all of it.
  claim if result is some(closing) and @olds().size > 0 and @news().size == 0 {
    not closing.approved
      or (@allowed().max_removed_percent == 100 and @olds().size <= @allowed().max_missing_from_end)
  }

  // Nor does one that broke off. It has to get as far as every old row but the last few.
  claim if result is some(closing) and closing.approved {
    every at in 0..@olds().size - @allowed().max_missing_from_end {
      any row in @news() { row.key >= @olds()[at].key }
    }
  }

  proof verdict.only_the_tail_is_unreached(@olds(), @news())
  if @walk.is_finished() { @tally.verdict(@repeats()) } else { none }
}

fn Batch.repeats(self) -> Repeats? {
  if not @walk.old_export.skips_repeats { return none }
  Repeats { old: @walk.old_export.repeats, new: @walk.new_export.repeats }
}

// In an approved batch, a column that had a value is never wiped out, even by placeholders, unless
// the job said that it may. And a limit of 0 protects every kept row, whatever is added or removed.
pub proof fn approval_harms_no_column(batch: Batch) {
  claim if batch.verdict() is some(closing) and closing.approved {
    every at, column in batch.layout.compared {
      is_unharmed(batch.olds(), batch.news(), at, batch.allowed().asked_of(column.name))
    }
  }

  if batch.verdict() is some(closing) and closing.approved {
    prove every at, column in batch.layout.compared {
      is_unharmed(batch.olds(), batch.news(), at, batch.allowed().asked_of(column.name))
    } by {
      prove batch.layout.names()[batch.layout.key.size + at] == column.name
      passing_column_is_unharmed(
        batch.olds(),
        batch.news(),
        batch.layout.key.size,
        at,
        batch.allowed().asked_of(column.name),
      )
    }
  }
}

spec fn is_unharmed(olds: [Row], news: [Row], at: Int, check: Check) -> Bool {
  (if news.size > 0 and not check.may_go_blank and any row in olds { shows_value(row, at, check) } {
    any row in news { shows_value(row, at, check) }
  })
    and every before in olds, after in news {
      if before.key == after.key {
        (if check.max_changed_percent == 0 { after.fields.get(at) == before.fields.get(at) })
          and (if check.max_blanked_percent == 0 and shows_value(before, at, check) {
            shows_value(after, at, check)
          })
      }
    }
}

// Whether a job would find something real in this field.
spec fn shows_value(row: Row, at: Int, check: Check) -> Bool {
  row.fields.get(at) is some(field) and not (field.is_blank() or check.placeholders.has(field))
}
