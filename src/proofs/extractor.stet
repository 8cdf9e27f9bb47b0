// The moves, joined by OR, hold the same bits as the field's bits do when they're placed singly.
part of extractor

spec fn joined(moves: [Move], word: u16) -> u32 {
  last = moves.last() else return 0
  joined(moves[..moves.size - 1], word) | last.apply(word)
}

proof fn new_move(move: Move, bit: FieldBit, word: u16) {
  require move.shift == bit.word_bit - bit.value_bit, move.mask == u32(1) <<% bit.value_bit
  claim move.apply(word) == placed(bit, word) by bits
}

proof fn wider_move(move: Move, wider: Move, bit: FieldBit, word: u16) {
  require wider.shift == move.shift == bit.word_bit - bit.value_bit
  require wider.mask == move.mask | (u32(1) <<% bit.value_bit)
  claim wider.apply(word) == move.apply(word) | placed(bit, word) by bits
}

proof fn or_in_any_order(a: u32, b: u32, c: u32) {
  claim (a | c) | b == (a | b) | c, a | (b | c) == (a | b) | c by bits
}

proof fn joined_with(moves: [Move], at: Int, wider: Move, added: u32, word: u16) {
  require 0 <= at < moves.size, wider.apply(word) == moves[at].apply(word) | added
  claim joined(moves.with_item_at(at, wider), word) == joined(moves, word) | added

  before = moves[..moves.size - 1]
  or_in_any_order(joined(before, word), moves[before.size].apply(word), added)
  if at < before.size { joined_with(before, at, wider, added, word) }
}

proof fn flip_extends(bits: u32, top: ValueBit) {
  spec sign = u32(1) <<% top
  claim Int(bits ^ sign) - Int(sign) == extended(bits, true, top) by bits
}
