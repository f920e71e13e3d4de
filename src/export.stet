// One export as it streams in. It keeps only the rows that haven't been compared yet.
import ./row { Key, Row }

// How far one export may run ahead of the other, in bytes of `weight`. README.md promises that any
// 1 MiB of lines fits.
pub const max_backlog = 16 << 20

pub type Export {
  pub readonly skips_repeats: Bool,
  pub readonly waiting: Deque<Row> = Deque(),
  pub readonly has_ended: Bool = false,
  pub readonly last_key: Key? = none,
  last_fields: List<Text>? = none,  // kept only if it skips repeats
  pub readonly repeats: Size = 0,   // how many rows it has skipped
  backlog: Size = 0,                // the weight of the waiting rows
  pub readonly taken: ProofOnly<List<Row>> = proof_only([]),
}
  claim @backlog == @waiting.items().sum(row => exact_weight(row)) and @backlog <= max_backlog
  claim every row in @waiting.items() { @has_reached(row.key) }
  claim keys_rise(@waiting.items())
  claim keys_rise_to(@received(), @last_key)
  claim if @skips_repeats { ends_with_fields(@received(), @last_fields) }
  claim every method { @skips_repeats == old @skips_repeats }

pub spec fn keys_rise(rows: [Row]) -> Bool {
  every i in 0..rows.size, j in i + 1..rows.size { rows[i].key < rows[j].key }
}

spec fn keys_rise_to(rows: [Row], last_key: Key?) -> Bool {
  opaque  // The walk's proofs don't need it, and are far slower if they look inside.
  keys_rise(rows) and last_key == rows.last()?.key
}

spec fn ends_with_fields(rows: [Row], last_fields: List<Text>?) -> Bool {
  opaque
  last_fields == rows.last()?.fields
}

// All of its rows so far, apart from the repeats.
pub spec fn Export.received(self) -> [Row] { @taken + @waiting.items() }

pub spec fn Export.has_reached(self, key: Key) -> Bool { @last_key is some(last) and key <= last }

// Whether all of its waiting and future rows have later keys.
pub spec fn Export.is_past(self, key: Key) -> Bool {
  (@has_ended or @has_reached(key)) and every row in @waiting.items() { key < row.key }
}

// Whether this row may come next, and can wait within the 16 MiB that README.md promises.
pub spec fn Export.can_take(self, row: Row) -> Bool {
  not @has_ended
    and every earlier in @received() { earlier.key < row.key }
    and @waiting.items().sum(each => exact_weight(each)) + exact_weight(row) <= 16_777_216
}

// Whether this row is a repeat that's to be skipped.
pub spec fn Export.skips(self, row: Row) -> Bool {
  @skips_repeats and not @has_ended and @received().last() == row
}

pub fn Export.new(skips_repeats: Bool) -> Export { Export { skips_repeats } }

pub type Misplaced = after_end | duplicate_key | conflicting_repeat | out_of_order | too_far_ahead

Misplaced is Shown {
  fn text(self) -> Text {
    match self {
      :after_end => "that export has already ended"
      :duplicate_key => "the export's previous row has the same key"
      :conflicting_repeat =>
        "the export's previous row has the same key, but differs in a compared field"
      :out_of_order => "the export's previous row has a later key"
      :too_far_ahead => "too many rows are waiting for the other export"
    }
  }
}

pub fn Export.add(edit self, take row: Row) {
  spec is_repeat = (old self).skips(old row)

  // A repeat is counted, and leaves no other trace.
  claim if is_repeat {
    @repeats == old @repeats + 1 and identical(self, Export { ..old self, repeats: @repeats })
  }

  claim if succeeds and not is_repeat {
    @received() == old @received() + [old row] and @repeats == old @repeats
  }

  claim succeeds == (is_repeat or (old self).can_take(old row))
  claim if fails { identical(self, old self) }

  if @has_ended { fail Misplaced.after_end }
  if @last_key is some(last) {
    if row.key == last { return @skip_repeat(row) }
    if row.key < last { fail Misplaced.out_of_order }
  }

  backlog = @backlog + weight(row)
  if backlog > max_backlog { fail Misplaced.too_far_ahead }

  @backlog = backlog
  @last_key = row.key
  if @skips_repeats { @last_fields = row.fields }
  @waiting.push_back(row)
}

// Skips or refuses a row that has the previous row's key.
fn Export.skip_repeat(edit self, row: Row) {
  if not @skips_repeats { fail Misplaced.duplicate_key }

  // No changes could give both versions of a row, and skipping one would lose its values unseen.
  if @last_fields != row.fields { fail Misplaced.conflicting_repeat }
  @repeats += 1
}

pub fn Export.end(edit self) {
  if @has_ended { fail Misplaced.after_end }
  @has_ended = true
}

pub fn Export.pop(edit self) -> Row {
  require not @waiting.is_empty()
  claim result == old @waiting[0]
  claim @taken == old @taken + [result] and @received() == old @received()
  claim @is_past(result.key)
  claim every key: Key {
    if (old self).is_past(key) { @is_past(key) }
  }

  spec before = @waiting.items()
  row = @waiting.pop_front() else panic("a row is waiting")

  // The rest of the waiting rows came after it, so they have later keys.
  prove every at, later in @waiting.items() { later == before[at + 1] and row.key < later.key }

  @backlog -= weight(row)
  @taken = proof_only(@taken + [row])
  row
}

// Roughly the memory that a row takes. Even an empty cell takes some.
fn weight(row: Row) -> Size {
  claim result == exact_weight(row)

  128 + row.key.sum(part => 32 + part.text.size) + row.fields.sum(field => 32 + field.size)
}

spec fn exact_weight(row: Row) -> Int {
  128 + row.key.sum(part => 32 + part.text.size) + row.fields.sum(field => 32 + field.size)
}

// Whether its next row has yet to arrive.
pub fn Export.is_awaited(self) -> Bool { @waiting.is_empty() and not @has_ended }

pub fn Export.is_finished(self) -> Bool { @waiting.is_empty() and @has_ended }
