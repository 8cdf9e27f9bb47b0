// A named number that's stored in some of a word's bits.
part proofs/field

import ./encoding { WordBit }

pub const max_value_bit = 31

// A position in a field's value. Bit 0 is the least significant.
pub type ValueBit = Int where 0 <= it <= max_value_bit

// Says which bit of the value one bit of the word holds.
pub data FieldBit { word_bit: WordBit, value_bit: ValueBit }

pub const max_adjustment = 65535

// A number that's added to the value of a field's bits. It's 0 if the field isn't adjusted.
pub type Adjustment = Int where -max_adjustment <= it <= max_adjustment

// The value's other bits are zero, apart from those above the sign of a signed field.
pub data Field { name: Text, is_signed: Bool, bits: List<FieldBit>, adjustment: Adjustment = 0 }
  where bits.size > 0 and has_no_repeat(bits)

// No bit of the value is given twice.
pub spec fn are_distinct(bits: [FieldBit]) -> Bool { bits.all_distinct(bit => bit.value_bit) }

fn has_no_repeat(bits: [FieldBit]) -> Bool {
  claim result == are_distinct(bits)

  every at in 0..bits.size {
    every earlier in 0..at { bits[earlier].value_bit != bits[at].value_bit }
  }
}

// One of these bits is for this position in the value, and it's 1 in the word.
pub spec fn sets_bit(bits: [FieldBit], word: u16, position: Int) -> Bool {
  any bit in bits {
    bit.value_bit == position and (word >> bit.word_bit) & 1 == 1
  }
}

// The value's highest bit, which is the sign if the field has one.
pub fn Field.top_bit(self) -> ValueBit {
  claim @bits.any(bit => bit.value_bit == result)
  claim @bits.all(bit => bit.value_bit <= result)

  var top = @bits[0].value_bit
  for bit in @bits { top = max(top, bit.value_bit) }
  top
}

// What the field means, both to the decoder's caller and to a condition. The generated shifts and
// masks are checked against this, so it must not share their code.
pub fn Field.value(self, word: u16) -> Int {
  claim result == @value_of_bits(word) + @adjustment
  claim never panics

  @value_of_bits(word) + @adjustment
}

// Each bit is worth its power of two, and a sign bit counts against the rest.
pub fn Field.value_of_bits(self, word: u16) -> Int {
  // These say the same of the number's binary digits, in two's complement.
  claim every position in 0..=@top_bit() {
    ((result >> position) & 1 == 1) == sets_bit(@bits, word, position)
  }

  claim result >> (@top_bit() + 1)
    == if @is_signed and sets_bit(@bits, word, @top_bit()) { -1 } else { 0 }
  claim never panics

  proof value_is_gathered(self, word)
  proof pigeonhole_in_range(@bits, bit => bit.value_bit, 0, max_value_bit + 1)
  prove @bits.size <= 32
  prove every bit in @bits {
    0 <= Int((word >> bit.word_bit) & 1) << bit.value_bit <= 1 << 31
  }

  top = @top_bit()
  @bits.sum(bit => {
    worth = Int((word >> bit.word_bit) & 1) << bit.value_bit
    if @is_signed and bit.value_bit == top { -worth } else { worth }
  })
}

// The least that the bits can be worth: only the sign is set, if there is one.
pub fn Field.lowest_of_bits(self) -> Int {
  claim every word: u16 { result <= @value_of_bits(word) }

  if @is_signed { -(1 << @top_bit()) } else { 0 }
}

// The most that they can be worth: all are set but the sign.
pub fn Field.highest_of_bits(self) -> Int {
  claim every word: u16 { @value_of_bits(word) <= result }
  claim result == @value_of_bits(0xFFFF) - @lowest_of_bits()

  top = @top_bit()
  @bits.sum(bit => if @is_signed and bit.value_bit == top { 0 } else { 1 << bit.value_bit })
}
