// One night's comparison: cells go in, and changes and then a verdict come out.
import ./layout { Layout, Side }
import ./row { Change }
import ./verdict { Percent, Tally, Verdict }
import ./walk { Walk }

pub type Batch { pub readonly layout: Layout, max_removed: Percent, walk: Walk, tally: Tally }

pub fn Batch.new(take layout: Layout, max_removed: Percent) -> Batch {
  tally = Tally((layout.key + layout.compared).map(column => column.name))
  Batch { layout, max_removed, walk: Walk(), tally }
}

pub fn Batch.add(edit self, side: Side, cells: [Text]) { @walk.add(side, @layout.row(side, cells)) }

pub fn Batch.end(edit self, side: Side) { @walk.end(side) }

// Returns none when the rows so far settle nothing more.
pub fn Batch.next_change(edit self) -> Change? {
  loop {
    pair = try @walk.next_pair()
    @tally.count(pair)
    if pair.change() is some(change) { return change }
  }
}

// The export whose rows would let the comparison go on.
pub fn Batch.awaited(self) -> Side? { @walk.awaited() }

// Returns none until both exports have ended and every change has been taken.
pub fn Batch.verdict(self) -> Verdict? {
  if @walk.is_finished() { @tally.verdict(@max_removed) } else { none }
}
