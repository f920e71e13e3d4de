// What a job does with the changes that it's sent. Only claims use this.
//
// A catalog is described one key at a time: by that key's fields, or by none if it has no such row.
import ./row { Change, Edit, Key, Pair, Row }

pub spec fn fields_at(rows: [Row], key: Key) -> [Text]? {
  claim (result is none) == every row in rows { row.key != key }

  last = try rows.last()
  if last.key == key { last.fields } else { fields_at(rows[..rows.size - 1], key) }
}

pub spec fn changes_to(changes: [Change], key: Key) -> [Change] {
  changes.filter(change => change.key() == key)
}

// A key's fields once these changes to it have been applied in order.
pub spec fn apply_all(fields: [Text]?, changes: [Change]) -> [Text]? {
  last = changes.last() else return fields
  apply(apply_all(fields, changes[..changes.size - 1]), last)
}

pub spec fn apply(fields: [Text]?, change: Change) -> [Text]? {
  match change {
    :added(row) => row.fields
    :removed(_) => none
    :changed(_, edits) => edited(try fields, edits)
  }
}

pub spec fn edited(fields: [Text], edits: [Edit]) -> [Text] {
  claim result.size == fields.size

  last = edits.last() else return fields
  before = edited(fields, edits[..edits.size - 1])
  if last.at < fields.size { before.with_item_at(last.at, last.to) } else { before }
}

// Whether a change says only true things about the two versions, and lists no field that's the
// same.
pub spec fn is_accurate(change: Change, before: [Text]?, after: [Text]?) -> Bool {
  match change {
    :added(row) => before is none and after == row.fields
    :removed(row) => before == row.fields and after is none
    :changed(_, edits) => before is some(from)
      and after is some(to)
      and every each in edits { differs(each, from, to) }
  }
}

pub spec fn differs(each: Edit, before: [Text], after: [Text]) -> Bool {
  before.get(each.at) == each.from and after.get(each.at) == each.to and each.from != each.to
}

// Whether these are the right changes for one key: none if it's the same, and otherwise just one.
pub spec fn explains(changes: [Change], before: [Text]?, after: [Text]?) -> Bool {
  if before == after { return changes.is_empty() }
  changes.size == 1
    and apply(before, changes[0]) == after
    and is_accurate(changes[0], before, after)
}

pub spec fn explains_all(changes: [Change], olds: [Row], news: [Row]) -> Bool {
  every key: Key {
    explains(changes_to(changes, key), fields_at(olds, key), fields_at(news, key))
  }
}

// Whether `found` is the right change, or the right lack of one, for this pair.
pub spec fn explains_pair(found: [Change], pair: Pair) -> Bool {
  explains(found, fields_at(pair.olds(), pair.key()), fields_at(pair.news(), pair.key()))
    and every change in found { change.key() == pair.key() }
}

pub spec fn listed(change: Change?) -> [Change] {
  if change is some(one) { [one] } else { [] }
}

// A pair's key is new, so its change doesn't disturb what has been said of the other keys.
pub proof fn one_more_pair(
  changes: [Change],
  olds: [Row],
  news: [Row],
  pair: Pair,
  found: [Change],
) {
  require explains_all(changes, olds, news), pair.follows(olds, news), explains_pair(found, pair)
  claim explains_all(changes + found, olds + pair.olds(), news + pair.news())
}
