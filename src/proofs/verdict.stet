// What the count of the tail means.
part of verdict

import ../export { keys_rise }

// If the new export stops short of one old row, it stops short of all the later ones.
pub proof fn only_the_tail_is_unreached(olds: [Row], news: [Row]) {
  require keys_rise(olds)
  claim every at in 0..olds.size - rows_past_end(olds, news) {
    any row in news { row.key >= olds[at].key }
  }

  if olds.size > 0 { only_the_tail_is_unreached(olds[..olds.size - 1], news) }
}
