// How one more pair changes each of a column's counts.
part of column_tally

import ../verdict { blanked_cells, cell_at, changed_cells, has_value, valued_cells }

proof fn changed_after(olds: [Row], news: [Row], pair: Pair, at: Int) {
  require pair.follows(olds, news)
  claim changed_cells(olds + pair.olds(), news + pair.news(), at)
    == changed_cells(olds, news, at)
      + if pair is :both(before, after) and cell_at(before, at) != cell_at(after, at) {
        1
      } else {
        0
      }
}

proof fn valued_after(olds: [Row], news: [Row], pair: Pair, at: Int, check: Check) {
  require pair.follows(olds, news)
  claim valued_cells(olds + pair.olds(), news + pair.news(), at, check)
    == valued_cells(olds, news, at, check)
      + if pair is :both(before, _) and has_value(before, at, check) { 1 } else { 0 }
}

proof fn blanked_after(olds: [Row], news: [Row], pair: Pair, at: Int, check: Check) {
  require pair.follows(olds, news)
  claim blanked_cells(olds + pair.olds(), news + pair.news(), at, check)
    == blanked_cells(olds, news, at, check)
      + if pair is :both(before, after)
          and has_value(before, at, check)
          and not has_value(after, at, check) {
            1
          } else {
            0
          }
}
