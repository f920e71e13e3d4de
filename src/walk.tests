import ./export { max_backlog }
import ./row { KeyPart }

fn keyed(key: Str) -> Row {
  Row { key: key.split('/').map(text => KeyPart { text }), fields: [] }
}

test "a row waits until the other export has reached its key" {
  var walk = Walk()
  walk.add(:old, keyed("a"))
  walk.add(:old, keyed("c"))
  expect walk.next_pair() is none
  expect walk.awaited() == :new

  walk.add(:new, keyed("c"))
  walk.add(:new, keyed("d"))
  expect walk.next_pair() == :only_old(keyed("a"))
  expect walk.next_pair() == :both(keyed("c"), keyed("c"))
  expect walk.next_pair() is none
  expect walk.awaited() == :old

  walk.end(:old)
  expect walk.next_pair() == :only_new(keyed("d"))
  expect not walk.is_finished()
  walk.end(:new)
  expect walk.is_finished()
}

test "keys have to rise, even after the earlier row has been paired" {
  var walk = Walk()
  walk.add(:old, keyed("b"))
  walk.add(:new, keyed("b"))
  expect walk.next_pair() is some(:both(_, _))

  side = each(Side.all)
  expect walk.add(side, keyed("b")) fails :duplicate_key
  expect walk.add(side, keyed("a")) fails :out_of_order
}

test "keys sort by their bytes, one column after another" {
  var walk = Walk()
  for key in ["/z", "10/a", "9/a", "Z/a", "a/z", "a-/a", "ab/", "ab/a", "é/a"] {
    walk.add(:old, keyed(key))
  }

  expect walk.add(:old, keyed("z/z")) fails :out_of_order
}

test "nothing follows an export's end" {
  var walk = Walk()
  side = each(Side.all)
  walk.end(side)
  expect walk.add(side, keyed("a")) fails :after_end
  expect walk.end(side) fails :after_end
}

test "an export can only run so far ahead, and pairing a row makes room" {
  // A row weighs 128, and each of its cells 32 and its text.
  filler = "x".repeat(max_backlog / 2 - 128 - 33 - 32)
  var walk = Walk()
  walk.add(:old, Row { ..keyed("a"), fields: [filler] })
  expect walk.add(:old, Row { ..keyed("b"), fields: [filler + "x"] }) fails :too_far_ahead
  walk.add(:old, Row { ..keyed("b"), fields: [filler] })
  expect walk.add(:old, keyed("c")) fails :too_far_ahead

  walk.add(:new, keyed("z"))
  expect walk.next_pair() is some(:only_old(_))
  walk.add(:old, Row { ..keyed("c"), fields: [filler] })
}

test "a repeat needs no room to wait, and takes none" {
  filler = "x".repeat(max_backlog / 2 - 128 - 33 - 32)
  var walk = Walk(skips_repeats: true)
  side = each(Side.all)
  for key in ["a", "a", "a", "b", "b"] { walk.add(side, Row { ..keyed(key), fields: [filler] }) }
  expect walk.add(side, keyed("c")) fails :too_far_ahead
}
