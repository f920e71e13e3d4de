const bolt: Row = Row { key: [KeyPart { text: "A1" }], fields: ["Bolt", "0.10", "steel"] }

expect Pair.only_old(bolt).change() == :removed(bolt)
expect Pair.only_new(bolt).change() == :added(bolt)
expect Pair.both(bolt, bolt).change() is none

test "a change lists just the fields that differ, byte for byte" {
  after = Row { ..bolt, fields: ["Bolt ", "0.10", ""] }
  expect Pair.both(bolt, after).change() == :changed(
    [KeyPart { text: "A1" }],
    [Edit { at: 0, from: "Bolt", to: "Bolt " }, Edit { at: 2, from: "steel", to: "" }],
  )
}
