// Why it's enough to rename each of the old export's names once.
part of columns

// A new name can only repeat if its old name does, or if two old names become the same.
proof fn renaming_repeats(columns: Columns, listed: [Text], renamed: [Text]) {
  require repeats_only(listed, []), every name: Text { listed.has(name) == columns.old.has(name) }
  require renamed.size == listed.size,
    every at, name in listed { renamed[at] == columns.new_name(name) }
  claim repeats_only(columns.names(:old), columns.ignore)
    == (repeats_only(renamed, columns.ignore)
      and every i in 0..columns.old.size, j in i + 1..columns.old.size {
        columns.old[i] != columns.old[j] or columns.ignore.has(columns.new_name(columns.old[i]))
      })
}
