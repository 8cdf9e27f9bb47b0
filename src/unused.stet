// Finds the words that no pattern matches, and gathers them into encodings that don't overlap.
import ./decoder { FailedCheck }
import ./encoding { Encoding, busiest_bit, any_word, word_count }
import ./pattern { Pattern }

// A word that no pattern matches is in exactly one gap, and any other word is in none.
spec fn is_listed_right(used: [Encoding], gaps: [Encoding], word: u16) -> Bool {
  is_unused = every each in used { not each.matches(word) }
  gaps.count(gap => gap.matches(word)) == if is_unused { 1 } else { 0 }
}

// The gaps are in order of their lowest words.
pub fn find_gaps(patterns: [Pattern]) -> List<Encoding> {
  claim if succeeds {
    every word: u16 {
      is_listed_right(patterns.map(each => each.encoding), result, word)
    }
  }

  used = patterns.map(each => each.encoding)
  gaps = gaps_among(used, 0xFFFF).sorted_by(gap => gap.bits)
  check_every_word(used, gaps)
  gaps
}

// Splits on the bits that the patterns care about most, so that the gaps follow their opcodes.
// The encodings agree on every bit that isn't `open`, and the gaps fix only open bits.
fn gaps_among(used: [Encoding], open: u16) -> List<Encoding> {
  if used.any(each => each.mask & open == 0) { return [] }
  bit = busiest_bit(used, open) else return [any_word]

  place = u16(1) << bit
  clear = gaps_among(used.filter(each => each.bits & place == 0), open & ~place)
  set = gaps_among(used.filter(each => (each.bits | ~each.mask) & place != 0), open & ~place)

  // A gap that's on both sides doesn't depend on this bit, so it's listed once, with the bit free.
  on_both = Set.of(clear).intersection(Set.of(set))
  clear.map(gap => if on_both.has(gap) { gap } else { gap.with_bit(bit, false) })
    + set.filter(gap => not on_both.has(gap)).map(gap => gap.with_bit(bit, true))
}

fn check_every_word(used: [Encoding], gaps: [Encoding]) {
  claim if succeeds {
    every word: u16 { is_listed_right(used, gaps, word) }
  }

  for number in 0..word_count {
    word = u16(number)
    expected = if used.any(each => each.matches(word)) { 0 } else { 1 }
    if gaps.count(gap => gap.matches(word)) != expected { fail FailedCheck { word } }
  }
}
