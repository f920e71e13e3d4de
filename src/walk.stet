// Walks two sorted exports together, and pairs up the rows that have the same key.
import ./columns { Side }
import ./export { Export }
import ./row { Pair, Row }

pub type Walk { pub readonly old_export: Export, pub readonly new_export: Export }
  // Once a key has been paired, no row with that key can turn up in either export.
  claim every row in @old_export.taken {
    @old_export.is_past(row.key) and @new_export.is_past(row.key)
  }
  claim every row in @new_export.taken {
    @old_export.is_past(row.key) and @new_export.is_past(row.key)
  }
  claim @old_export.skips_repeats == @new_export.skips_repeats

pub fn Walk.new(skips_repeats: Bool = false) -> Walk {
  Walk { old_export: Export(skips_repeats), new_export: Export(skips_repeats) }
}

pub fn Walk.add(edit self, side: Side, take row: Row) {
  match side {
    :old => @old_export.add(row)
    :new => @new_export.add(row)
  }
}

pub fn Walk.end(edit self, side: Side) {
  match side {
    :old => @old_export.end()
    :new => @new_export.end()
  }
}

// The export that the walk can't go on without. A row that one export has may still turn up in the
// other, so nothing is decided until both have shown their next row or ended.
pub fn Walk.awaited(self) -> Side? {
  if @old_export.is_awaited() { :old } else if @new_export.is_awaited() { :new } else { none }
}

pub fn Walk.is_finished(self) -> Bool { @old_export.is_finished() and @new_export.is_finished() }

// Takes the rows that have the lowest key, or returns none if it's finished or has to wait.
pub fn Walk.next_pair(edit self) -> Pair? {
  claim (result is none) == (old @awaited() is not none or old @is_finished())
  claim if result is none { identical(self, old self) }
  claim if result is some(pair) {
    pair.follows(old @old_export.taken, old @new_export.taken)
      and @old_export.taken == old @old_export.taken + pair.olds()
      and @new_export.taken == old @new_export.taken + pair.news()
  }

  claim @old_export.received() == old @old_export.received()
  claim @new_export.received() == old @new_export.received()

  if @awaited() is not none or @is_finished() { return none }
  if @new_export.is_finished() { return :only_old(@old_export.pop()) }
  if @old_export.is_finished() { return :only_new(@new_export.pop()) }

  if @old_export.waiting[0].key == @new_export.waiting[0].key {
    :both(@old_export.pop(), @new_export.pop())
  } else if @old_export.waiting[0].key < @new_export.waiting[0].key {
    :only_old(@old_export.pop())
  } else {
    :only_new(@new_export.pop())
  }
}
