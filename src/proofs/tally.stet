// How one more pair changes each count of rows.
part of tally

import ../verdict { changed_rows, missing_rows, unchanged_rows }

// A later key can't bring back a row that was counted as missing.
proof fn missing_after(olds: [Row], news: [Row], pair: Pair) {
  require pair.follows(olds, news)
  claim missing_rows(olds + pair.olds(), news + pair.news())
    == missing_rows(olds, news) + if pair is :only_old(_) { 1 } else { 0 }
}

proof fn added_after(olds: [Row], news: [Row], pair: Pair) {
  require pair.follows(olds, news)
  claim missing_rows(news + pair.news(), olds + pair.olds())
    == missing_rows(news, olds) + if pair is :only_new(_) { 1 } else { 0 }
}

proof fn changed_after(olds: [Row], news: [Row], pair: Pair) {
  require pair.follows(olds, news)
  claim changed_rows(olds + pair.olds(), news + pair.news())
    == changed_rows(olds, news)
      + if pair is :both(before, after) and before.fields != after.fields { 1 } else { 0 }
}

proof fn unchanged_after(olds: [Row], news: [Row], pair: Pair) {
  require pair.follows(olds, news)
  claim unchanged_rows(olds + pair.olds(), news + pair.news())
    == unchanged_rows(olds, news)
      + if pair is :both(before, after) and before.fields == after.fields { 1 } else { 0 }
}

proof fn past_end_after(olds: [Row], news: [Row], pair: Pair) {
  require pair.follows(olds, news)
  claim rows_past_end(olds + pair.olds(), news + pair.news())
    == if pair is :only_old(_) { rows_past_end(olds, news) + 1 } else { 0 }
}
