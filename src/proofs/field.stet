// Since no bit of a value is given twice, adding its bits up is the same as joining them by OR.
part of field

// One bit of the word, moved to its place in the value.
pub spec fn placed(bit: FieldBit, word: u16) -> u32 {
  u32((word >> bit.word_bit) & 1) <<% bit.value_bit
}

pub spec fn gathered(bits: [FieldBit], word: u16) -> u32 {
  last = bits.last() else return 0
  gathered(bits[..bits.size - 1], word) | placed(last, word)
}

// The number that these bits stand for, if they have this sign bit.
pub spec fn extended(bits: u32, is_signed: Bool, top: ValueBit) -> Int {
  if is_signed and has_bit32(bits, top) { Int(bits) - (2 << top) } else { Int(bits) }
}

proof fn or_sets_one_bit(bits: u32, bit: FieldBit, word: u16, position: ValueBit) {
  claim has_bit32(bits | placed(bit, word), position)
    == (has_bit32(bits, position)
      or bit.value_bit == position and (word >> bit.word_bit) & 1 == 1) by bits
}

proof fn gathered_bit(bits: [FieldBit], word: u16, position: ValueBit) {
  claim has_bit32(gathered(bits, word), position) == sets_bit(bits, word, position)

  if bits.last() is some(last) {
    gathered_bit(bits[..bits.size - 1], word, position)
    or_sets_one_bit(gathered(bits[..bits.size - 1], word), last, word, position)
  }
}

proof fn or_adds(bits: u32, bit: FieldBit, word: u16) {
  require not has_bit32(bits, bit.value_bit)
  claim Int(bits | placed(bit, word))
    == Int(bits) + (Int((word >> bit.word_bit) & 1) << bit.value_bit) by bits
}

spec fn worth(bit: FieldBit, word: u16, is_signed: Bool, top: ValueBit) -> Int {
  size = Int((word >> bit.word_bit) & 1) << bit.value_bit
  if is_signed and bit.value_bit == top { -size } else { size }
}

proof fn extended_step(bits: u32, bit: FieldBit, word: u16, is_signed: Bool, top: ValueBit) {
  require not has_bit32(bits, bit.value_bit)
  claim extended(bits | placed(bit, word), is_signed, top)
    == extended(bits, is_signed, top) + worth(bit, word, is_signed, top)

  or_adds(bits, bit, word)
  or_sets_one_bit(bits, bit, word, top)
}

proof fn sum_is_gathered(bits: [FieldBit], word: u16, is_signed: Bool, top: ValueBit) {
  require are_distinct(bits)
  claim bits.sum(bit => worth(bit, word, is_signed, top))
    == extended(gathered(bits, word), is_signed, top)

  if bits.last() is some(last) {
    before = bits[..bits.size - 1]
    sum_is_gathered(before, word, is_signed, top)
    gathered_bit(before, word, last.value_bit)
    extended_step(gathered(before, word), last, word, is_signed, top)
  }
}

proof fn gathered_is_small(bits: [FieldBit], word: u16, top: ValueBit) {
  require every bit in bits { bit.value_bit <= top }
  claim gathered(bits, word) >> top <= 1

  if bits.last() is some(last) {
    before = bits[..bits.size - 1]
    gathered_is_small(before, word, top)
    or_stays_small(gathered(before, word), last, word, top)
  }
}

proof fn or_stays_small(bits: u32, bit: FieldBit, word: u16, top: ValueBit) {
  require bits >> top <= 1, bit.value_bit <= top
  claim (bits | placed(bit, word)) >> top <= 1 by bits
}

proof fn extended_digits(bits: u32, is_signed: Bool, top: ValueBit, position: ValueBit) {
  require bits >> top <= 1, position <= top

  spec value = extended(bits, is_signed, top)
  claim ((value >> position) & 1 == 1) == has_bit32(bits, position) by bits
  claim value >> (top + 1) == if is_signed and has_bit32(bits, top) { -1 } else { 0 } by bits
}

proof fn value_is_gathered(field: Field, word: u16) {
  spec top = field.top_bit()
  spec value = extended(gathered(field.bits, word), field.is_signed, top)
  claim field.bits.sum(bit => worth(bit, word, field.is_signed, top)) == value
  claim every position in 0..=top {
    ((value >> position) & 1 == 1) == sets_bit(field.bits, word, position)
  }

  claim value >> (top + 1)
    == if field.is_signed and sets_bit(field.bits, word, top) { -1 } else { 0 }

  sum_is_gathered(field.bits, word, field.is_signed, top)
  gathered_is_small(field.bits, word, top)
  gathered_bit(field.bits, word, top)
  extended_digits(gathered(field.bits, word), field.is_signed, top, top)
  prove every position in 0..=top {
    ((value >> position) & 1 == 1) == sets_bit(field.bits, word, position)
  } by {
    extended_digits(gathered(field.bits, word), field.is_signed, top, position)
  }
}

pub proof fn value_extends_gathered(field: Field, word: u16) {
  claim field.value_of_bits(word)
    == extended(gathered(field.bits, word), field.is_signed, field.top_bit())

  value_is_gathered(field, word)
}

pub proof fn value_is_in_range(field: Field, word: u16) {
  spec top = field.top_bit()
  spec value = field.value_of_bits(word)
  claim if field.is_signed { -(1 << top) <= value < 1 << top } else { 0 <= value < 2 << top }

  value_extends_gathered(field, word)
  gathered_is_small(field.bits, word, top)
}

pub proof fn same_bits_same_value(a: Field, b: Field, word: u16) {
  require a.is_signed == b.is_signed, a.adjustment == b.adjustment
  require (every bit in a.bits { b.bits.has(bit) }), every bit in b.bits { a.bits.has(bit) }
  claim a.value(word) == b.value(word)

  value_extends_gathered(a, word)
  value_extends_gathered(b, word)
  prove every position in 0..32 {
    has_bit32(gathered(a.bits, word), position) == has_bit32(gathered(b.bits, word), position)
  } by {
    gathered_bit(a.bits, word, position)
    gathered_bit(b.bits, word, position)
  }

  same_digits(gathered(a.bits, word), gathered(b.bits, word))
}

proof fn same_digits(a: u32, b: u32) {
  require every position in 0..32 { has_bit32(a, position) == has_bit32(b, position) }
  claim a == b by bits
}
