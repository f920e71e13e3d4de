// A catalog that several subjects share. Its two exports have their columns in different orders.
import ./batches { Setup, end_new, end_old, row }
import ./job { closed }

pub const bolts: Setup = Setup {
  columns: `{"old":["sku","name","price"],"new":["price","sku","name"],"key":["sku"]}`,
  max_removed_percent: "25",
}

pub const bolts_ready = `{"ready":{"key":["sku"],"compared":["price","name"]}}`

pub fn old_bolt(sku: Str) -> Text { row("old", "{sku},Bolt,0.10") }

pub fn new_bolt(sku: Str) -> Text { row("new", "0.10,{sku},Bolt") }

// A batch that removes the row with this key and keeps nothing.
pub fn lone_removal(sku: Str) -> List<Text> { [bolts.line(), old_bolt(sku), end_old, end_new] }

pub fn lone_removal_replies(sku: Str) -> List<Text> {
  [
    bolts_ready,
    `{"removed":{"key":{"sku":"SKU"},"fields":{"price":"0.10","name":"Bolt"}}}`.replace("SKU", sku),
    `{"verdict":{"approved":false,"warnings":[{"cut_short":{"missing_from_end":1}}],"rows":{"old":1,"new":0,"added":0,"removed":1,"changed":0,"unchanged":0},"columns":{}}}`,
    closed,
  ]
}
