import ./samples { patterns_of }

// Returns the overlaps among these lines, each as "LINE: MESSAGE".
fn overlaps_in(lines: [Str]) -> List<Text> {
  _ = InstructionSet(patterns_of(lines)) catch rejected {
    return rejected.mistakes.map(m => "{m.line}: {m.message}")
  }

  []
}

const add = "add 0001 rd:4 rs:4 rt:4"
const move = "move 0001 rd:4 rs:4 0000"
const discard = "discard 0001 0000 rs:4 rt:4"
const nop = "nop 0001 0000 0000 0000"

// --- Patterns that may stand together ---

test "special cases may nest, in any order" {
  expect overlaps_in([add, move, nop]).is_empty()
  expect overlaps_in([nop, add, move, "sub 0010 rd:4 rs:4 rt:4"]).is_empty()
}

test "a special case may have fewer fixed bits than its general one" {
  expect overlaps_in([add, "few n:16 if n > 0x1000 and n < 0x1FFF"]).is_empty()
}

test "conditions can part two patterns that would cross" {
  expect overlaps_in([add, "{move} if rd != 0", discard]).is_empty()
  expect overlaps_in(["less a:8 b:8 if a < b", "more a:8 b:8 if a > b"]).is_empty()
}

// --- Patterns that cross ---

test "patterns that cross are rejected with a word that both match" {
  expect overlaps_in([add, move, discard]) == [
    "3: 'discard' overlaps 'move' on line 2, and neither lies inside the other: "
      + "both match 0x1000 (0001 0000 0000 0000)",
  ]
}

test "patterns that cross by their conditions are rejected with the lowest word of both" {
  expect overlaps_in(["{add} if rd != rs", move]) == [
    "2: 'move' overlaps 'add' on line 1, and neither lies inside the other: "
      + "both match 0x1010 (0001 0000 0001 0000)",
  ]

  expect overlaps_in(["a x:16 if x > 4", "b x:16 signed x if x >= 0"]) == [
    "2: 'b' overlaps 'a' on line 1, and neither lies inside the other: "
      + "both match 0x0005 (0000 0000 0000 0101)",
  ]
}

test "a third pattern for the shared words doesn't excuse two that cross" {
  expect overlaps_in(["both 0001 0000 rs:4 0000", move, discard]).size == 1
}

// --- Patterns that match the same words ---

test "patterns with the same fixed bits are rejected, whatever their fields" {
  expect overlaps_in([add, "other 0001 ---- imm:8"]) == [
    "2: 'other' overlaps 'add' on line 1, and they have the same fixed bits: "
      + "both match 0x1000 (0001 0000 0000 0000)",
  ]
}

test "patterns that match the same words are rejected, however they're written" {
  other = each("0001 1 x:11", "0001 rd:4 imm:8 signed rd if rd < 0")
  expect overlaps_in(["upper 0001 rd:4 imm:8 if rd >= 8", "wide {other}"]) == [
    "2: 'wide' overlaps 'upper' on line 1, and they match the very same words: "
      + "both match 0x1800 (0001 1000 0000 0000)",
  ]

  expect overlaps_in(["a x:16 if x > 0", "b x:16 if x != 0"])[0].contains("the very same words")
}

// --- Several overlaps ---

test "a pattern that clashes with several is reported once, with the first of them" {
  expect overlaps_in([add, move, "last 0001 rd:4 rs:4 1111", "wide 0001 0011 1111 rt:4", discard])
    == [
      "4: 'wide' overlaps 'move' on line 2, and neither lies inside the other: "
        + "both match 0x13F0 (0001 0011 1111 0000)",
      "5: 'discard' overlaps 'move' on line 2, and neither lies inside the other: "
        + "both match 0x1000 (0001 0000 0000 0000)",
    ]
}

test "a clash with a pattern that's itself rejected is reported too" {
  expect overlaps_in([move, discard, "third 0001 rd:4 1111 rt:4"]).map(m => m.cut(':').0)
    == ["2", "3"]
  expect overlaps_in([move, discard, "third 0001 rd:4 rs:4 1111"]).map(m => m.cut(',').0)
    == ["2: 'discard' overlaps 'move' on line 1", "3: 'third' overlaps 'discard' on line 2"]
}
