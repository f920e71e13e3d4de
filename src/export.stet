// One export as it streams in. It keeps only the rows that haven't been compared yet.
import ./row { Key, Row }

pub type Export {
  pub readonly waiting: Deque<Row> = Deque(),
  pub readonly has_ended: Bool = false,
  last_key: Key? = none,
}

pub fn Export.new() -> Export { Export {} }

pub type Misplaced = after_end | duplicate_key | out_of_order

pub fn Export.add(edit self, take row: Row) {
  if @has_ended { fail Misplaced.after_end }
  if @last_key is some(last) {
    if row.key == last { fail Misplaced.duplicate_key }
    if row.key < last { fail Misplaced.out_of_order }
  }

  @last_key = row.key
  @waiting.push_back(row)
}

pub fn Export.end(edit self) {
  if @has_ended { fail Misplaced.after_end }
  @has_ended = true
}

pub fn Export.pop(edit self) -> Row {
  require not @waiting.is_empty()

  @waiting.pop_front() else panic("a row is waiting")
}

// Whether its next row has yet to arrive.
pub fn Export.is_awaited(self) -> Bool { @waiting.is_empty() and not @has_ended }

pub fn Export.is_finished(self) -> Bool { @waiting.is_empty() and @has_ended }
