// A named number that's stored in some of a word's bits.
import ./encoding { WordBit }

pub const max_value_bit = 31

// A position in a field's value. Bit 0 is the least significant.
pub type ValueBit = Int where 0 <= it <= max_value_bit

// Says which bit of the value one bit of the word holds.
pub data FieldBit { word_bit: WordBit, value_bit: ValueBit }

// The value's other bits are zero, apart from those above the sign of a signed field.
pub data Field { name: Text, is_signed: Bool, bits: List<FieldBit> } where bits.size > 0

// The value's highest bit, which is the sign if the field has one.
pub fn Field.top_bit(self) -> ValueBit {
  claim @bits.any(bit => bit.value_bit == result)
  claim @bits.all(bit => bit.value_bit <= result)

  var top = @bits[0].value_bit
  for bit in @bits { top = max(top, bit.value_bit) }
  top
}

// What the field means: each bit is worth its power of two, and a sign bit counts against the rest.
// The generated shifts and masks are checked against this, so it must not share their code.
pub fn Field.value(self, word: u16) -> Int {
  top = @top_bit()
  @bits.sum(bit => {
    worth = Int((word >> bit.word_bit) & 1) << bit.value_bit
    if @is_signed and bit.value_bit == top { -worth } else { worth }
  })
}
