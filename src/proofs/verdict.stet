// How one more pair changes each count, and what the count of the tail means.
part of verdict

import ../export { keys_rise }

// A later key can't bring back a row that was counted as missing.
proof fn missing_after(olds: [Row], news: [Row], pair: Pair) {
  require pair.follows(olds, news)
  claim missing_rows(olds + pair.olds(), news + pair.news())
    == missing_rows(olds, news) + if pair is :only_old(_) { 1 } else { 0 }
}

proof fn added_after(olds: [Row], news: [Row], pair: Pair) {
  require pair.follows(olds, news)
  claim missing_rows(news + pair.news(), olds + pair.olds())
    == missing_rows(news, olds) + if pair is :only_new(_) { 1 } else { 0 }
}

proof fn changed_after(olds: [Row], news: [Row], pair: Pair) {
  require pair.follows(olds, news)
  claim changed_rows(olds + pair.olds(), news + pair.news())
    == changed_rows(olds, news)
      + if pair is :both(before, after) and before.fields != after.fields { 1 } else { 0 }
}

proof fn unchanged_after(olds: [Row], news: [Row], pair: Pair) {
  require pair.follows(olds, news)
  claim unchanged_rows(olds + pair.olds(), news + pair.news())
    == unchanged_rows(olds, news)
      + if pair is :both(before, after) and before.fields == after.fields { 1 } else { 0 }
}

proof fn past_end_after(olds: [Row], news: [Row], pair: Pair) {
  require pair.follows(olds, news)
  claim rows_past_end(olds + pair.olds(), news + pair.news())
    == if pair is :only_old(_) { rows_past_end(olds, news) + 1 } else { 0 }
}

// If the new export stops short of one old row, it stops short of all the later ones.
pub proof fn only_the_tail_is_unreached(olds: [Row], news: [Row]) {
  require keys_rise(olds)
  claim every at in 0..olds.size - rows_past_end(olds, news) {
    any row in news { row.key >= olds[at].key }
  }

  if olds.size > 0 { only_the_tail_is_unreached(olds[..olds.size - 1], news) }
}
