// What a compared column's passing its checks says of the rows.
part of batch

import ../verdict { has_too_many_blanked, has_too_many_changed, is_blanked }

proof fn passing_column_is_unharmed(
  olds: [Row],
  news: [Row],
  key_size: Int,
  at: Int,
  check: Check,
) {
  require at >= 0,
    every row in olds { row.key.size == key_size },
    every row in news { row.key.size == key_size }
  require not is_blanked(olds, news, key_size + at, check)
  require not has_too_many_changed(olds, news, key_size + at, check)
  require not has_too_many_blanked(olds, news, key_size + at, check)
  claim is_unharmed(olds, news, at, check)
}
