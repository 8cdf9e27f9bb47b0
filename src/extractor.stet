// Turns a field's bits into shifts and masks.
part proofs/extractor

import ./encoding { word_size }
import ./field {
  Adjustment, Field, FieldBit, ValueBit, extended, gathered, max_value_bit, placed,
  value_extends_gathered,
}

// How far bits move to the right. If it's negative, they move to the left.
pub type Shift = Int where -max_value_bit <= it < word_size

// Shifts the word, and then keeps the bits in `mask`.
pub data Move { shift: Shift, mask: u32 }

// A field's value is its moves joined by OR, extended from `sign_bit` if it has one, and then added
// to `adjustment`.
pub data Extractor { name: Text, moves: List<Move>, sign_bit: ValueBit?, adjustment: Adjustment }

// Bits that travel the same distance share a move, whether or not they're next to each other.
pub fn Extractor.new(field: Field) -> Extractor {
  claim result.name == field.name
  claim every word: u16 { result.apply(word) == field.value(word) }

  var moves = List<Move>()
  for done, bit in field.bits {
    invariant every word: u16 { joined(moves, word) == gathered(field.bits[..done], word) }

    spec before = moves
    shift = bit.word_bit - bit.value_bit
    mask = u32(1) << bit.value_bit
    if moves.find_where(move => move.shift == shift) is some(at) {
      moves[at].mask |= mask
      prove every word: u16 {
        joined(moves, word) == joined(before, word) | placed(bit, word)
      } by {
        wider_move(before[at], moves[at], bit, word)
        joined_with(before, at, moves[at], placed(bit, word), word)
      }
    } else {
      moves.push(Move { shift, mask })

      // A new move adds just this bit, as a wider one does above.
      prove every word: u16 {
        joined(moves, word) == joined(before, word) | placed(bit, word)
      } by {
        new_move(Move { shift, mask }, bit, word)
      }
    }
  }

  sign_bit = if field.is_signed { field.top_bit() } else { none }
  prove every word: u16 {
    field.value_of_bits(word) == extended(joined(moves, word), field.is_signed, field.top_bit())
  } by {
    value_extends_gathered(field, word)
  }

  Extractor { name: field.name, moves, sign_bit, adjustment: field.adjustment }
}

fn Move.apply(self, word: u16) -> u32 {
  shifted = if @shift >= 0 { u32(word) >> @shift } else { u32(word) <<% -@shift }
  shifted & @mask
}

// Works out the value, as the generated code does.
pub fn Extractor.apply(self, word: u16) -> Int {
  claim result
    == extended(joined(@moves, word), @sign_bit is not none, @sign_bit else 0) + @adjustment
  claim never panics

  var bits: u32 = 0
  for done, move in @moves {
    invariant bits == joined(@moves[..done], word)

    bits |= move.apply(word)
  }

  proof flip_extends(bits, @sign_bit else 0)
  sign = u32(1) << (@sign_bit else return Int(bits) + @adjustment)
  Int(bits ^ sign) - Int(sign) + @adjustment
}
