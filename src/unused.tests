import ./samples { Sprout, grow_set, set_of }

fn gaps_of(lines: [Str]) -> List<Text> {
  gaps = find_gaps(set_of(lines).patterns) catch _ { panic("the check failed") }
  gaps.map(gap => gap.diagram())
}

expect gaps_of([]) == ["---- ---- ---- ----"]
expect gaps_of(["low 0 x:15", "high 1 x:15", "nop 0000 0000 0000 0000"]).is_empty()
expect gaps_of(["nop 0000 0000 0000 0000"]).size == 16

test "free opcodes are listed whole, apart from the holes in used ones" {
  expect gaps_of(["shift 0000 rd:4 rs:4 00 mode:2"]) == [
    "0000 ---- ---- 01--",
    "0000 ---- ---- 1---",
    "0001 ---- ---- ----",
    "001- ---- ---- ----",
    "01-- ---- ---- ----",
    "1--- ---- ---- ----",
  ]
}

test "an opcode in the low bits is listed whole too" {
  expect gaps_of(["a 0 x:14 0", "b 1 x:14 0"]) == ["---- ---- ---- ---1"]
}

test "the check finds a word that's left out, listed twice or in use" {
  low = Encoding { mask: 0x8000, bits: 0 }
  high = Encoding { mask: 0x8000, bits: 0x8000 }
  last = Encoding { mask: 0xFFFF, bits: 0xFFFF }
  check_every_word([low], [high])
  expect check_every_word([low], []) fails FailedCheck { word: 0x8000 }
  expect check_every_word([low], [high, last]) fails FailedCheck { word: 0xFFFF }
  expect check_every_word([low], [any_word]) fails FailedCheck { word: 0 }
}

test "the gaps of any accepted set pass the check" (sprouts: List<Sprout>) {
  set_time_limit(120s)
  _ = find_gaps(grow_set(sprouts).patterns)
}
