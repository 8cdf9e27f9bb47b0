import random
import ./encoding { WordBit }
import ./field { FieldBit }
import ./samples { set_of }

// Returns the extractor for the first field of a pattern with these parts.
fn extractor_for(parts: Str) -> Extractor {
  Extractor(set_of(["op {parts}"]).patterns[0].fields[0])
}

test "neighboring bits share one shift and mask" {
  expect extractor_for("0000 imm:8 0000").moves == [Move { shift: 4, mask: 0xFF }]
  expect extractor_for("0000 imm[8:5] 0000 imm[4:1]").moves
    == [Move { shift: 3, mask: 0x1E0 }, Move { shift: -1, mask: 0x1E }]
}

test "so do separate bits that move the same distance" {
  expect extractor_for("0000 imm[7:6] 0000 imm[1:0] 0000").moves == [Move { shift: 4, mask: 0xC3 }]
}

test "RISC-V's scrambled jump offset has its known values" {
  jump = extractor_for("101 imm[11|4|9:8|10|6|7|3:1|5] 01 signed imm")
  words: List<u16> = [0xA001, 0xA009, 0xBFFD, 0xAFFD, 0xB001, 0xA005]
  expect words.map(word => jump.apply(word)) == [0, 2, -2, 2046, -2048, 32]
}

test "the narrowest and the highest fields keep their signs" {
  expect extractor_for("x:1 rest:15 signed x").apply(0x8000) == -1
  expect extractor_for("x[31:16] signed x").apply(0x8000) == -2_147_483_648
  expect extractor_for("x[31:16]").apply(0xFFFF) == 0xFFFF_0000
  expect extractor_for("x[0] rest:14 x[31]").apply(0x8001) == 0x8000_0001
}

test "any arrangement of bits is extracted as the field defines it" (
  seed: u64,
  last: WordBit,
  is_signed: Bool,
  adjustment: Adjustment,
  word: u16,
) {
  var rng = random.new(seed), value_bits = List.filled_by(32, bit => bit)
  rng.shuffle(edit value_bits)
  bits = List.filled_by(last + 1, at => FieldBit { word_bit: 15 - at, value_bit: value_bits[at] })
  shuffled = Field { name: "x", is_signed, bits, adjustment }
  expect Extractor(shuffled).apply(word) == shuffled.value(word)
}
