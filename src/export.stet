// One export as it streams in. It keeps only the rows that haven't been compared yet.
import ./row { Key, Row }

// How far one export may run ahead of the other, in bytes of `weight`. README.md promises that any
// 1 MiB of lines fits.
pub const max_backlog = 16 << 20

pub type Export {
  pub readonly waiting: Deque<Row> = Deque(),
  pub readonly has_ended: Bool = false,
  last_key: Key? = none,
  backlog: Size = 0,  // the weight of the waiting rows
}

pub fn Export.new() -> Export { Export {} }

pub type Misplaced = after_end | duplicate_key | out_of_order | too_far_ahead

pub fn Export.add(edit self, take row: Row) {
  if @has_ended { fail Misplaced.after_end }
  if @last_key is some(last) {
    if row.key == last { fail Misplaced.duplicate_key }
    if row.key < last { fail Misplaced.out_of_order }
  }

  backlog = @backlog + weight(row)
  if backlog > max_backlog { fail Misplaced.too_far_ahead }

  @backlog = backlog
  @last_key = row.key
  @waiting.push_back(row)
}

pub fn Export.end(edit self) {
  if @has_ended { fail Misplaced.after_end }
  @has_ended = true
}

pub fn Export.pop(edit self) -> Row {
  require not @waiting.is_empty()

  row = @waiting.pop_front() else panic("a row is waiting")
  @backlog -= weight(row)
  row
}

// Roughly the memory that a row takes. Even an empty cell takes some.
fn weight(row: Row) -> Size {
  128 + row.key.sum(part => 32 + part.text.size) + row.fields.sum(field => 32 + field.size)
}

// Whether its next row has yet to arrive.
pub fn Export.is_awaited(self) -> Bool { @waiting.is_empty() and not @has_ended }

pub fn Export.is_finished(self) -> Bool { @waiting.is_empty() and @has_ended }
