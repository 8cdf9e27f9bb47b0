import ./parser

// Returns the overlaps among these lines, each as "LINE: MESSAGE".
fn overlaps_in(lines: [Str]) -> List<Text> {
  _ = InstructionSet(parser.parse(lines.join("\n")) catch _ {
    panic("the test has a typo")
  }) catch rejected {
    return rejected.mistakes.map(m => "{m.line}: {m.message}")
  }

  []
}

const add = "add 0001 rd:4 rs:4 rt:4"
const move = "move 0001 rd:4 rs:4 0000"
const discard = "discard 0001 0000 rs:4 rt:4"
const nop = "nop 0001 0000 0000 0000"

test "special cases may nest, in any order" {
  expect overlaps_in([add, move, nop]).is_empty()
  expect overlaps_in([nop, add, move, "sub 0010 rd:4 rs:4 rt:4"]).is_empty()
}

test "patterns that cross are rejected with a word that both match" {
  expect overlaps_in([add, move, discard]) == [
    "3: 'discard' overlaps 'move' on line 2, and neither lies inside the other: "
      + "both match 0x1000 (0001 0000 0000 0000)",
  ]
}

test "a third pattern for the shared words doesn't excuse two that cross" {
  expect overlaps_in(["both 0001 0000 rs:4 0000", move, discard]).size == 1
}

test "patterns with the same fixed bits are rejected, whatever their fields" {
  expect overlaps_in([add, "other 0001 ---- imm:8"]) == [
    "2: 'other' overlaps 'add' on line 1, and they have the same fixed bits: "
      + "both match 0x1000 (0001 0000 0000 0000)",
  ]
}

test "a pattern that clashes with several is reported once, with the first of them" {
  expect overlaps_in([add, move, "last 0001 rd:4 rs:4 1111", "wide 0001 0011 1111 rt:4", discard])
    == [
      "4: 'wide' overlaps 'move' on line 2, and neither lies inside the other: "
        + "both match 0x13F0 (0001 0011 1111 0000)",
      "5: 'discard' overlaps 'move' on line 2, and neither lies inside the other: "
        + "both match 0x1000 (0001 0000 0000 0000)",
    ]
}

test "a clash with a pattern that's itself rejected is reported too" {
  expect overlaps_in([move, discard, "third 0001 rd:4 1111 rt:4"]).map(m => m.cut(':').0)
    == ["2", "3"]
  expect overlaps_in([move, discard, "third 0001 rd:4 rs:4 1111"]).map(m => m.cut(',').0)
    == ["2: 'discard' overlaps 'move' on line 1", "3: 'third' overlaps 'discard' on line 2"]
}
