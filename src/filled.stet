// Remembers which of an export's columns have had a value, without keeping its rows.
import ./row { Row }

pub type Filled {
  pub readonly columns: List<Bool>,
  pub readonly rows: ProofOnly<List<Row>> = proof_only([]),
}
  claim every at in 0..@columns.size { @columns[at] == any_value(@rows, at) }

pub spec fn any_value(rows: [Row], at: Int) -> Bool {
  any row in rows { has_value(row, at) }
}

spec fn has_value(row: Row, at: Int) -> Bool {
  if row.key.get(at) is some(part) { return not part.text.is_blank() }
  row.fields.get(at - row.key.size) is some(field) and not field.is_blank()
}

pub fn Filled.new(width: Size) -> Filled { Filled { columns: List.filled(width, false) } }

pub fn Filled.add(edit self, row: Row) {
  claim @rows == old @rows + [row] and @columns.size == old @columns.size

  for at in 0..@columns.size {
    if not @columns[at] and not row.cell(at).is_blank() { @columns[at] = true }
  }

  @rows = proof_only(@rows + [row])
}
