// Bits 0, 9 and 4 of the word hold bits 3, 2 and 1 of the value.
fn scattered(is_signed: Bool) -> Field {
  bits = [(9, 2), (4, 1), (0, 3)].map(((word_bit, value_bit)) => FieldBit { word_bit, value_bit })
  Field { name: "offset", is_signed, bits }
}

test "each bit of the word goes to its own bit of the value" {
  words: List<u16> = [0x0010, 0x0200, 0x0001, 0xFFFF, 0xFDEE]
  expect words.map(word => scattered(false).value(word)) == [2, 4, 8, 14, 0]
}

test "the sign is the value's highest bit, wherever it is in the word" {
  words: List<u16> = [0x0010, 0x0200, 0x0001, 0xFFFF, 0xFDEE]
  expect words.map(word => scattered(true).value(word)) == [2, 4, -8, -2, 0]
}

test "an adjustment is added after the sign is applied, and never wraps" {
  words: List<u16> = [0x0000, 0x0010, 0x0001, 0xFFFF]
  (field, values) = each(
    (Field { ..scattered(true), adjustment: 4 }, [4, 6, -4, 2]),
    (Field { ..scattered(false), adjustment: 4 }, [4, 6, 12, 18]),
    (Field { ..scattered(false), adjustment: -8 }, [-8, -6, 0, 6]),
  )
  expect words.map(word => field.value(word)) == values
}
