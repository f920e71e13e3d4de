// What a job says of its exports' columns, and whether that can be used.
part specs/columns, proofs/columns

import json { Json }

pub type Side = old | new

// What a job says about its exports before it sends any rows. `renamed` maps a column's old name to
// its new one, and the fields after it use the new names.
pub data Columns is Json {
  old: List<Text>,
  new: List<Text>,
  renamed: Map<Text, Text> = Map(),
  key: List<Text>,
  numeric: List<Text> = [],  // the key's columns that are sorted as whole numbers
  ignore: List<Text> = [],
}

pub type BadColumns =
  | no_key
  | repeated(Text)
  | missing(name: Text, from: Side)
  | numeric_outside_key(Text)
  | ignored_key(Text)
  | nothing_to_ignore(Text)
  | nothing_to_check(Text)

BadColumns is Shown {
  fn text(self) -> Text {
    match self {
      :no_key => "the key needs at least one column"
      :repeated(name) => "column '{name}' is listed twice"
      :missing(name, side) => "the {side} export has no column '{name}'"
      :numeric_outside_key(name) => "column '{name}' isn't part of the key, so it can't be numeric"
      :ignored_key(name) => "column '{name}' is part of the key, so it can't be ignored"
      :nothing_to_ignore(name) => "neither export has a column '{name}' to ignore"
      :nothing_to_check(name) => "'{name}' isn't a compared column, so it can't have checks"
    }
  }
}

// Fails with the first fault that it finds.
pub fn Columns.confirm_good(self) {
  claim succeeds == @is_good()

  if @key.is_empty() { fail BadColumns.no_key }
  ignored = Set.of(@ignore)
  olds = @renamed_olds(ignored)
  news = distinct(@new, may_repeat: ignored)
  key = distinct(@key, may_repeat: Set())

  for name in @numeric {
    if not key.has(name) { fail BadColumns.numeric_outside_key(name) }
  }

  for name in @ignore {
    if key.has(name) { fail BadColumns.ignored_key(name) }
    if not olds.has(name) and not news.has(name) { fail BadColumns.nothing_to_ignore(name) }
  }

  for name in olds {
    if not news.has(name) and not ignored.has(name) { fail BadColumns.missing(name, :new) }
  }

  for name in @key {
    if not olds.has(name) { fail BadColumns.missing(name, :old) }
  }

  for name in @new {
    if not olds.has(name) and not ignored.has(name) { fail BadColumns.missing(name, :old) }
  }
}

// The new names of the old export's columns. A name that the export lists twice is refused as the
// job wrote it, and two that are renamed alike are refused by their new name.
fn Columns.renamed_olds(self, ignored: Set<Text>) -> Set<Text> {
  proved require every name: Text { ignored.has(name) == @ignore.has(name) }
  claim if succeeds {
    every name: Text { result.has(name) == @names(:old).has(name) }
  }

  claim succeeds
    == (repeats_only(@names(:old), @ignore) and every name, _ in @renamed { @old.has(name) })

  listed = distinct(@old, may_repeat: @before_renaming(ignored))
  for name, _ in @renamed {
    if not listed.has(name) { fail BadColumns.missing(name, :old) }
  }

  renamed = listed.map(name => @rename(name))
  proof renaming_repeats(self, listed.keys(), renamed)
  distinct(renamed, may_repeat: ignored)
}

// The set of these names. Fails at the first one that comes again, unless it may.
fn distinct(names: [Text], may_repeat: Set<Text>) -> Set<Text> {
  claim succeeds == repeats_only(names, may_repeat.keys())
  claim if succeeds {
    every name: Text { result.has(name) == names.has(name) }
  }

  var found = Set<Text>()
  found.reserve(names.size)
  for name in names {
    if not found.add(name) and not may_repeat.has(name) { fail BadColumns.repeated(name) }
  }

  found
}

// The renames all happen at once, so two columns can swap names.
pub fn Columns.rename(self, old_name: Text) -> Text {
  claim result == @new_name(old_name)

  @renamed.get(old_name) else old_name
}

// The old names that become any of these. Thousands of ignored columns may share a long new name,
// so looking each of them up here is far cheaper than renaming it.
pub fn Columns.before_renaming(self, new_names: Set<Text>) -> Set<Text> {
  claim every name: Text { result.has(name) == new_names.has(@new_name(name)) }

  var old_names = copy new_names
  for old_name, name in @renamed {
    if new_names.has(name) { old_names.add(old_name) } else { old_names.swap_remove(old_name) }
  }

  old_names
}
