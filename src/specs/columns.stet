// What makes a setup's columns or a row good, in the job's own terms.
part of columns

pub spec fn Columns.new_name(self, old_name: Text) -> Text { @renamed.get(old_name) else old_name }

// One export's columns in the order of its cells, by their new names.
pub spec fn Columns.names(self, side: Side) -> [Text] {
  match side {
    :old => @old.map(name => @new_name(name))
    :new => @new
  }
}

// All that README.md and NOTES.md ask of a setup's columns.
pub spec fn Columns.is_good(self) -> Bool {
  olds = @names(:old)
  @key.size > 0
    and repeats_only(olds, @ignore)
    and repeats_only(@new, @ignore)
    and repeats_only(@key, [])
    and every name, _ in @renamed { @old.has(name) }
    and every name in @key { olds.has(name) and @new.has(name) and not @ignore.has(name) }
    and every name in @numeric { @key.has(name) }
    and every name in @ignore { olds.has(name) or @new.has(name) }
    and every name in olds { @new.has(name) or @ignore.has(name) }
    and every name in @new { olds.has(name) or @ignore.has(name) }
}

// Whether every name that's listed twice is one of those allowed.
spec fn repeats_only(names: [Text], allowed: [Text]) -> Bool {
  every i in 0..names.size, j in i + 1..names.size { names[i] != names[j] or allowed.has(names[i]) }
}

pub spec fn Columns.compares(self, name: Text) -> Bool {
  @new.has(name) and not @key.has(name) and not @ignore.has(name)
}

// A good row isn't its export's header, and has a cell for each column, with a whole number in each
// numeric one.
pub spec fn Columns.is_good_row(self, side: Side, cells: [Text]) -> Bool {
  cells != (if side is :old { @old } else { @new })
    and cells.size == @names(side).size
    and every at, name in @names(side) {
      if @numeric.has(name) { spells_number(cells[at]) }
    }
}

pub spec fn spells_number(text: [u8]) -> Bool {
  text.size > 0 and every byte in text { '0' <= byte <= '9' } and (text[0] != '0' or text.size == 1)
}

// Whether two rows have the same cell under every name that isn't ignored, wherever it is in each.
pub spec fn Columns.agree(self, old_cells: [Text], new_cells: [Text]) -> Bool {
  every i, old_name in @old {
    every j, name in @new {
      if @new_name(old_name) == name and not @ignore.has(name) {
        old_cells.get(i) == new_cells.get(j)
      }
    }
  }
}
