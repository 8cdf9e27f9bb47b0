// Sets of sixteen-bit words that are described by fixing some bits and leaving the rest free.

part proofs/encoding

pub const word_size = 16
pub const word_count = 65_536

// A position in a word. Bit 0 is the least significant.
pub type WordBit = Int where 0 <= it < word_size

// The words that equal `bits` at each position in `mask`.
pub data Encoding { mask: u16, bits: u16 } where bits & mask == bits

pub const any_word = Encoding { mask: 0, bits: 0 }

pub fn Encoding.matches(self, word: u16) -> Bool { word & @mask == @bits }

// It matches the word, if only the bits in `among` are compared.
pub spec fn Encoding.agrees(self, word: u16, among: u16) -> Bool {
  (word ^ @bits) & @mask & among == 0
}

pub fn Encoding.fixes(self, bit: WordBit) -> Bool { (@mask >> bit) & 1 == 1 }

// The parser's claims are about single bits, and the decoder's are about `matches`. This joins
// them.
pub proof fn matches_bit_by_bit(each: Encoding, word: u16) {
  claim each.matches(word) == every bit in 0..16 {
    if each.fixes(bit) { (word >> bit) & 1 == (each.bits >> bit) & 1 }
  } by bits
}

// Narrows the set to the words that have this value at a bit that was free.
pub fn Encoding.with_bit(self, bit: WordBit, is_set: Bool) -> Encoding {
  place = u16(1) << bit
  Encoding { mask: @mask | place, bits: if is_set { @bits | place } else { @bits } }
}

// Returns the lowest word that both match.
pub fn Encoding.shared_word(self, other: Encoding) -> u16? {
  claim if result is some(word) { @matches(word) and other.matches(word) }
  claim if result is some(lowest) {
    every word: u16 {
      if @matches(word) and other.matches(word) { lowest <= word }
    }
  }

  claim if result is none {
    every word: u16 { not (@matches(word) and other.matches(word)) }
  }

  if (@bits ^ other.bits) & @mask & other.mask == 0 { @bits | other.bits } else { none }
}

// Every word that `inner` matches is matched by `outer`.
pub spec fn lies_within(inner: Encoding, outer: Encoding) -> Bool {
  every word: u16 {
    if inner.matches(word) { outer.matches(word) }
  }
}

pub fn Encoding.is_within(self, outer: Encoding) -> Bool {
  claim result == lies_within(self, outer)

  // If any word of this set is outside `outer`, its lowest or its highest is.
  outer.matches(@bits) and outer.matches(@bits | ~@mask)
}

// Lists each value that `word & group` has among the words that it matches.
pub fn Encoding.settings_of(self, group: u16) -> List<u16> {
  claim every bits: u16 {
    result.has(bits) == (bits & ~group == 0 and @agrees(bits, group))
  }

  var settings: List<u16> = [@bits & group]
  for bit in 0..word_size {
    invariant every bits: u16 { settings.has(bits) == @is_setting(bits, group, bit) }

    place = (u16(1) << bit) & group & ~@mask
    spec before = settings
    if place != 0 { settings.append(settings.map(setting => setting | place)) }
    prove every bits: u16 { settings.has(bits) == @is_setting(bits, group, bit + 1) } by {
      one_more_free_bit(self, bits, group, bit)
      prove every setting in before { @is_setting(setting | place, group, bit + 1) } by {
        one_more_free_bit(self, setting, group, bit)
      }

      prove if before.has(bits & ~place) { settings.has((bits & ~place) | place) }
    }
  }

  settings
}

pub fn Encoding.words(self) -> List<u16> {
  claim every word: u16 { result.has(word) == @matches(word) }

  @settings_of(0xFFFF)
}

// How many words it matches.
pub fn Encoding.size(self) -> Int { 1 << (~@mask).count_ones() }

// Of the bits in `among`, returns the one that the most encodings fix, and the highest in a tie.
// Returns none if they fix none of those bits.
pub fn busiest_bit(encodings: [Encoding], among: u16) -> WordBit? {
  claim if result is some(bit) { (among >> bit) & 1 == 1 }
  claim if result is none {
    every encoding in encodings { encoding.mask & among == 0 }
  }

  var busiest: WordBit? = none, most = 0
  for bit in reverse 0..word_size {
    invariant if busiest is some(found) { (among >> found) & 1 == 1 }
    invariant if busiest is none {
      most == 0 and every encoding in encodings { u32(encoding.mask & among) >> bit == 0 }
    }

    if (among >> bit) & 1 == 0 { continue }
    count = encodings.count(encoding => encoding.fixes(bit))
    if count > most {
      busiest = bit
      most = count
    }
  }

  busiest
}

spec fn column_of(bit: Int) -> Int { (15 - bit) + (15 - bit) / 4 }

spec fn Encoding.symbol(self, bit: WordBit) -> u8 {
  if not @fixes(bit) { '-' } else if (@bits >> bit) & 1 == 1 { '1' } else { '0' }
}

// Draws the bits as a pattern file would, as in "0010 ---- ---- 1---".
pub fn Encoding.diagram(self) -> Text {
  claim result.size == 19 and result[4] == ' ' and result[9] == ' ' and result[14] == ' '
  claim every bit in 0..word_size { result[column_of(bit)] == @symbol(bit) }

  var diagram = ""
  for bit in reverse 0..word_size {
    invariant diagram.size == if bit == 0 { 19 } else { column_of(bit - 1) }
    invariant every drawn in bit..word_size { diagram[column_of(drawn)] == @symbol(drawn) }
    invariant every space in [4, 9, 14] { space >= diagram.size or diagram[space] == ' ' }

    diagram.add(if @fixes(bit) { "{(@bits >> bit) & 1}" } else { "-" })
    if bit % 4 == 0 and bit > 0 { diagram.add(" ") }
  }

  diagram
}

// Shows a word in hex and in binary, as in "0x2008 (0010 0000 0000 1000)".
pub fn show_word(word: u16) -> Text {
  claim result.ends_with("({Encoding { mask: 0xFFFF, bits: word }.diagram()})")

  "0x{word.hex(4).upper_ascii()} ({Encoding { mask: 0xFFFF, bits: word }.diagram()})"
}
