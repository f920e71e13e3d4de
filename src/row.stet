// Rows, and the changes between two versions of one.
import ./applying { differs, edited, explains_pair, listed }

// One column of a key. In a numeric column `digits` is the text's length, so that 9 sorts before
// 10. In any other it's 0, which leaves the order to the text's bytes.
pub data KeyPart { digits: Size = 0, text: Text }
pub KeyPart is Ordered

pub type Key = List<KeyPart>

// A row's key and its compared fields. Both exports' rows have these in the same order.
pub data Row { key: Key, fields: List<Text> }

pub spec fn Row.has_size(self, key_size: Int, field_count: Int) -> Bool {
  @key.size == key_size and @fields.size == field_count
}

// Numbers the key's columns first, and then the fields.
pub fn Row.cell(self, at: Size) -> Str {
  if at < @key.size { @key[at].text } else { @fields[at - @key.size] }
}

// The field at position `at` has a different value.
pub data Edit { at: Size, from: Text, to: Text }

pub type Change = added(Row) | removed(Row) | changed(key: Key, edits: List<Edit>)

pub spec fn Change.key(self) -> Key {
  match self {
    :added(row) | :removed(row) => row.key
    :changed(key, _) => key
  }
}

// Whether it could be a change to a row of this size, and edits no field twice.
pub spec fn Change.has_size(self, key_size: Int, field_count: Int) -> Bool {
  match self {
    :added(row) | :removed(row) => row.has_size(key_size, field_count)
    :changed(key, edits) => key.size == key_size and are_in_order(edits, field_count)
  }
}

spec fn are_in_order(edits: [Edit], field_count: Int) -> Bool {
  every each in edits { each.at < field_count }
    and every i in 0..edits.size, j in i + 1..edits.size { edits[i].at < edits[j].at }
}

// What the two exports have under one key.
pub type Pair = only_old(Row) | only_new(Row) | both(before: Row, after: Row)

pub spec fn Pair.key(self) -> Key {
  match self {
    :only_old(row) | :only_new(row) | :both(row, _) => row.key
  }
}

pub spec fn Pair.olds(self) -> [Row] {
  match self {
    :only_old(row) | :both(row, _) => [row]
    :only_new(_) => []
  }
}

pub spec fn Pair.news(self) -> [Row] {
  match self {
    :only_new(row) | :both(_, row) => [row]
    :only_old(_) => []
  }
}

// Whether the pair's rows share a key, which is later than that of any of these rows.
pub spec fn Pair.follows(self, olds: [Row], news: [Row]) -> Bool {
  (if self is :both(before, after) { before.key == after.key })
    and every row in olds { row.key < @key() }
    and every row in news { row.key < @key() }
}

pub fn Pair.change(take self) -> Change? {
  proved require if self is :both(before, after) { before.key == after.key }
  claim explains_pair(listed(result), old self)
  claim if result is some(change) {
    every row in (old self).olds() + (old self).news() {
      change.has_size(row.key.size, row.fields.size)
    }
  }

  match take self {
    :only_old(row) => :removed(row)
    :only_new(row) => :added(row)
    :both(before, after) => {
      if before.fields == after.fields { return none }
      :changed(after.key, edits_between(before.fields, after.fields))
    }
  }
}

fn edits_between(before: [Text], after: [Text]) -> List<Edit> {
  require before.size == after.size
  claim edited(before, result) == after
  claim every each in result { differs(each, before, after) }
  claim are_in_order(result, before.size)

  var edits = List<Edit>()
  for at, from in before {
    invariant edited(before, edits) == after[..at] + before[at..]

    if from != after[at] { edits.push(Edit { at, from, to: after[at] }) }
  }

  edits
}
