// What a job says of its exports' columns, and whether that can be used.
part specs/columns

import json { Json }

pub type Side = old | new

// What a job says about its exports before it sends any rows. `renamed` maps a column's old name to
// its new one, and the fields after it use the new names.
pub data Columns is Json {
  old: List<Text>,
  new: List<Text>,
  renamed: Map<Text, Text> = Map(),
  key: List<Text>,
  numeric: List<Text> = [],  // the key's columns that are sorted as whole numbers
  ignore: List<Text> = [],
}

pub type BadColumns =
  | no_key
  | repeated(Text)
  | missing(name: Text, from: Side)
  | numeric_outside_key(Text)
  | ignored_key(Text)
  | nothing_to_ignore(Text)
  | nothing_to_check(Text)

BadColumns is Shown {
  fn text(self) -> Text {
    match self {
      :no_key => "the key needs at least one column"
      :repeated(name) => "column '{name}' is listed twice"
      :missing(name, side) => "the {side} export has no column '{name}'"
      :numeric_outside_key(name) => "column '{name}' isn't part of the key, so it can't be numeric"
      :ignored_key(name) => "column '{name}' is part of the key, so it can't be ignored"
      :nothing_to_ignore(name) => "neither export has a column '{name}' to ignore"
      :nothing_to_check(name) => "'{name}' isn't a compared column, so it can't have checks"
    }
  }
}

// The old export's positions by their new names. The renames all happen at once, so two columns can
// swap names. Each name is renamed just once, since thousands of columns may share a long new name.
pub fn Columns.old_positions(self) -> Map<Text, Size> {
  claim if succeeds { is_index(result, @names(:old), @ignore) }
  claim succeeds
    == (repeats_only(@names(:old), @ignore) and every name, _ in @renamed { @old.has(name) })

  ignored = Set.of(@ignore)
  may_repeat = Set.of(@old).keys().filter(name => ignored.has(@renamed.get(name) else name))
  prove every name in @old { may_repeat.has(name) == @ignore.has(@new_name(name)) }
  prove if repeats_only(@names(:old), @ignore) { repeats_only(@old, may_repeat) }
  listed = positions(@old, may_repeat)
  for name, _ in @renamed {
    if not listed.has(name) { fail BadColumns.missing(name, :old) }
  }

  var found = Map<Text, Size>()
  for old_name, at in listed {
    invariant every name, place in found {
      place < @old.size and @new_name(@old[place]) == name and not _rest.has(@old[place])
    }

    invariant every done, place in listed {
      _rest.has(done)
        or (found.has(@new_name(done))
          and (@ignore.has(@new_name(done)) or found.get(@new_name(done)) == place))
    }

    name = @renamed.get(old_name) else old_name
    if found.has(name) and not ignored.has(name) { fail BadColumns.repeated(name) }
    found[name] = at
  }

  prove is_index(found, @names(:old), @ignore)
  found
}

pub fn positions(names: [Text], may_repeat: [Text]) -> Map<Text, Size> {
  claim if succeeds { is_index(result, names, may_repeat) }
  claim succeeds == repeats_only(names, may_repeat)

  allowed = Set.of(may_repeat)
  var found = Map<Text, Size>()
  for at, name in names {
    if found.has(name) and not allowed.has(name) { fail BadColumns.repeated(name) }
    found[name] = at
  }

  found
}
