// Turns a field's bits into shifts and masks.
import ./encoding { word_size }
import ./field { Field, ValueBit, max_value_bit }

// How far bits move to the right. If it's negative, they move to the left.
pub type Shift = Int where -max_value_bit <= it < word_size

// Shifts the word, and then keeps the bits in `mask`.
pub data Move { shift: Shift, mask: u32 }

// A field's value is its moves joined by OR, and then extended from `sign_bit` if it has one.
pub data Extractor { name: Text, moves: List<Move>, sign_bit: ValueBit? }

// Bits that travel the same distance share a move, whether or not they're next to each other.
pub fn Extractor.new(field: Field) -> Extractor {
  var moves = List<Move>()
  for bit in field.bits {
    shift = bit.word_bit - bit.value_bit
    mask = u32(1) << bit.value_bit
    if moves.find_where(move => move.shift == shift) is some(at) {
      moves[at].mask |= mask
    } else {
      moves.push(Move { shift, mask })
    }
  }

  sign_bit = if field.is_signed { field.top_bit() } else { none }
  Extractor { name: field.name, moves, sign_bit }
}

fn Move.apply(self, word: u16) -> u32 {
  shifted = if @shift >= 0 { u32(word) >> @shift } else { u32(word) <<% -@shift }
  shifted & @mask
}

// Works out the value, as the generated code does.
pub fn Extractor.apply(self, word: u16) -> Int {
  var bits: u32 = 0
  for move in @moves { bits |= move.apply(word) }
  sign = u32(1) << (@sign_bit else return Int(bits))
  Int(bits ^ sign) - Int(sign)
}
