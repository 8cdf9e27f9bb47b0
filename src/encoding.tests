const opcode_two = Encoding { mask: 0xF000, bits: 0x2000 }
const odd = Encoding { mask: 0x0001, bits: 0x0001 }

test "an encoding matches the words that have its fixed bits" {
  expect opcode_two.matches(0x2000) and opcode_two.matches(0x2FFF)
  expect not opcode_two.matches(0x3000) and not opcode_two.matches(0xA000)
  expect opcode_two.size() == 4096 and any_word.size() == 65_536
}

test "two encodings share their lowest common word" {
  expect opcode_two.shared_word(odd) == 0x2001
  expect opcode_two.with_bit(0, false).shared_word(odd) is none
}

test "an encoding is within one that fixes only some of its bits" {
  expect opcode_two.with_bit(0, true).is_within(odd)
  expect odd.is_within(odd) and odd.is_within(any_word)
  expect not opcode_two.is_within(odd) and not any_word.is_within(odd)
}

expect opcode_two.settings_of(0x3801) == [0x2000, 0x2001, 0x2800, 0x2801]
expect opcode_two.with_bit(3, true).diagram() == "0010 ---- ---- 1---"
