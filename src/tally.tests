import ./allowances { Percent, RowCount }
import ./row { KeyPart }

// Each letter is a row in key order: - was removed, + added, ~ changed, and = is the same.
fn judge(rows: Str, share: Percent, tail: RowCount = 100) -> Verdict {
  before = Row { key: [KeyPart { text: "k" }], fields: ["before"] }
  after = Row { key: [KeyPart { text: "k" }], fields: ["after"] }
  var tally =
    Tally(["id", "note"], Allowances { max_removed_percent: share, max_missing_from_end: tail })
  for letter in rows.bytes {
    tally.count(match letter {
      '-' => :only_old(before)
      '+' => :only_new(after)
      '~' => :both(before, after)
      else => :both(before, before)
    })
  }

  tally.verdict(repeats: none)
}

expect judge("-++~~~====", 50).rows
  == Counts { old: 8, new: 9, added: 2, removed: 1, changed: 3, unchanged: 4 }

test "exactly the agreed share is approved, and any more isn't" {
  expect judge("=-==", 25).approved
  expect not judge("=-==", 24.9999).approved
  expect judge("=-=", 33.3334).approved
  expect not judge("=-=", 33.3333).approved
  expect judge("=~+", 0).approved
  expect not judge("{"=".repeat(5000)}-", 0).approved
  expect judge("---", 100).approved
}

test "additions don't make up for removals" {
  expect not judge("--=={"+".repeat(100)}", 10).approved
}

test "a warning says how many rows are missing from the end" {
  expect judge("-=---", 10).warnings == [:cut_short(CutShort { missing_from_end: 3 })]
  expect judge("=---+", 10).warnings == [:cut_short(CutShort { missing_from_end: 0 })]
  expect judge("--", 99.9999).warnings == [:cut_short(CutShort { missing_from_end: 2 })]
}

test "only removals after the last new row count against the tail's allowance" {
  expect judge("---=--", 100, tail: 2).approved
  expect judge("=---+", 100, tail: 0).approved
  expect judge("=+---", 100, tail: 2).warnings == [:cut_short(CutShort { missing_from_end: 3 })]
}

test "with no old rows, nothing can be missing" { expect judge(each("", "+++"), 0).approved }

// Each row is written as "id,note". No key is in both exports, and any share may be removed.
fn warnings_for(olds: [Str], news: [Str]) -> List<Warning> {
  var tally =
    Tally(["id", "note"], Allowances { max_removed_percent: 100, max_missing_from_end: 100 })
  for line in olds { tally.count(:only_old(row_of(line))) }
  for line in news { tally.count(:only_new(row_of(line))) }
  tally.verdict(repeats: none).warnings
}

fn row_of(line: Str) -> Row {
  (id, note) = line.cut(',')
  Row { key: [KeyPart { text: id }], fields: [note else panic("a row has two cells")] }
}

test "a column has gone blank if it had a value, and now has only whitespace" {
  expect warnings_for(["a,", "b,x"], ["c,", "d, \t", "e,\u{a0}"]) == [:blank_column("note")]
  expect warnings_for(["a,x"], [",x"]) == [:blank_column("id")]
  expect warnings_for(["a,x"], [","]) == [:blank_column("id"), :blank_column("note")]
}

test "a column hasn't gone blank if a value is left, or it never had one, or there are no rows" {
  expect warnings_for(["a,x", "b,x"], ["c,", "d,0", "e,"]) == []
  expect warnings_for(["a,", "b, "], ["c,"]) == []
  expect warnings_for([], ["c,"]) == []
  expect warnings_for(["a,x"], []) == []
}
