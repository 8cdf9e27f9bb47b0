import ./samples { Sprout, grow_set, set_of }

fn gaps_of(lines: [Str]) -> List<Text> {
  gaps = find_gaps(set_of(lines)) catch _ { panic("the check failed") }
  gaps.map(gap => gap.diagram())
}

expect gaps_of([]) == ["---- ---- ---- ----"]
expect gaps_of(["low 0 x:15", "high 1 x:15", "nop 0000 0000 0000 0000"]).is_empty()
expect gaps_of(["nop 0000 0000 0000 0000"]).size == 16

test "free opcodes are listed whole, apart from the holes in used ones" {
  expect gaps_of(["shift 0000 rd:4 rs:4 00 mode:2"]) == [
    "0000 ---- ---- 01--",
    "0000 ---- ---- 1---",
    "0001 ---- ---- ----",
    "001- ---- ---- ----",
    "01-- ---- ---- ----",
    "1--- ---- ---- ----",
  ]
}

test "an opcode in the low bits is listed whole too" {
  expect gaps_of(["a 0 x:14 0", "b 1 x:14 0"]) == ["---- ---- ---- ---1"]
}

test "the words that conditions rule out are listed in blocks" {
  expect gaps_of(["a 0 x:10 rd:5 if rd != 0", "b 1 x:15"]) == ["0--- ---- ---0 0000"]
  expect gaps_of(["a x:16 if x > 2"]) == ["0000 0000 0000 000-", "0000 0000 0000 0010"]
  expect gaps_of(["swap a:8 b:8 if a != b"]).size == 256
}

test "a condition doesn't break up the free opcodes" {
  expect gaps_of(["a rd:4 x:10 01 if rd != 0"])
    == ["---- ---- ---- --00", "0000 ---- ---- --01", "---- ---- ---- --1-"]
}

test "a word that's ruled out isn't listed if another pattern matches it" {
  expect gaps_of(["a x:16 if x != 0", "zero x:16 if x == 0"]).is_empty()
  expect gaps_of(["a x:16 if x != 0", "any x:16"]).is_empty()
}

test "the check finds a word that's left out, listed twice or in use" {
  low = set_of(["low 0 x:15"])
  high = Encoding { mask: 0x8000, bits: 0x8000 }
  last = Encoding { mask: 0xFFFF, bits: 0xFFFF }
  check_every_word(low, [high])
  expect check_every_word(low, []) fails FailedCheck { word: 0x8000 }
  expect check_every_word(low, [high, last]) fails FailedCheck { word: 0xFFFF }
  expect check_every_word(low, [any_word]) fails FailedCheck { word: 0 }
}

test "the gaps of any accepted set pass the check" (sprouts: List<Sprout>) {
  set_time_limit(120s)
  _ = find_gaps(grow_set(sprouts))
}
