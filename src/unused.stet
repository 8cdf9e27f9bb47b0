// Finds the words that no pattern matches, and gathers them into encodings that don't overlap.
part proofs/unused

import ./decoder { FailedCheck }
import ./encoding { Encoding, WordBit, busiest_bit, any_word, word_count }
import ./pattern { Pattern }

// A word that no pattern matches is in exactly one gap, and any other word is in none.
spec fn is_listed_right(used: [Encoding], gaps: [Encoding], word: u16) -> Bool {
  is_unused = every each in used { not each.matches(word) }
  gaps.count(gap => gap.matches(word)) == if is_unused { 1 } else { 0 }
}

// The gaps are in order of their lowest words.
pub fn find_gaps(patterns: [Pattern]) -> List<Encoding> {
  claim succeeds and every word: u16 {
    is_listed_right(patterns.map(each => each.encoding), result, word)
  }

  claim succeeds and every at in 1..result.size { result[at - 1].bits <= result[at].bits }
  claim if succeeds { check_every_word(_, result) returned _ }
  claim never panics except ["deep recursion"]
  claim terminates

  used = patterns.map(each => each.encoding)
  gaps = gaps_among(used, 0xFFFF).sorted_by(gap => gap.bits)
  check_every_word(used, gaps)
  gaps
}

// Splits on the bits that the patterns care about most, so that the gaps follow their opcodes.
// The encodings agree on every bit that isn't `open`, and the gaps fix only open bits.
fn gaps_among(used: [Encoding], open: u16) -> List<Encoding> {
  decreases open
  claim every gap in result { gap.mask & ~open == 0 }
  claim every word: u16 { times_listed(result, word) == Int(is_free(used, open, word)) }

  if used.any(each => each.mask & open == 0) { return [] }
  bit = busiest_bit(used, open) else return [any_word]

  place = u16(1) << bit
  clear = gaps_among(used.filter(each => each.bits & place == 0), open & ~place)
  set = gaps_among(used.filter(each => (each.bits | ~each.mask) & place != 0), open & ~place)
  proof free_on_one_side(used, open, bit)
  prove every gap in clear + set { not gap.fixes(bit) and gap.mask & ~open == 0 }
  gaps = join_sides(clear, set, bit)
  prove every gap in gaps { gap.mask & ~open == 0 } by { prove (gap.mask & ~place) & ~open == 0 }

  gaps
}

// Joins the gaps where a bit is clear with those where it's set.
fn join_sides(clear: [Encoding], set: [Encoding], bit: WordBit) -> List<Encoding> {
  proved require every gap in clear + set { not gap.fixes(bit) }
  proved require every word: u16 {
    times_listed(clear, word) <= 1 and times_listed(set, word) <= 1
  }

  claim every gap in result {
    any side in clear + set { gap.mask & ~(u16(1) << bit) == side.mask }
  }

  claim every word: u16 {
    times_listed(result, word) == times_listed(side_of(word, bit, clear, set), word)
  }

  // A gap that's on both sides doesn't depend on this bit, so it's listed once, with the bit free.
  on_both = Set.of(clear).intersection(Set.of(set))
  first = clear.map(gap => if on_both.has(gap) { gap } else { gap.with_bit(bit, false) })
  only_set = set.filter(gap => not on_both.has(gap))
  second = only_set.map(gap => gap.with_bit(bit, true))

  prove every gap: Encoding { on_both.has(gap) == (clear.has(gap) and set.has(gap)) }
  prove only_set == set.filter(gap => not clear.has(gap))
  prove every gap in clear { not gap.fixes(bit) }
  prove every gap in set { not gap.fixes(bit) }
  prove every at, gap in first { gap.mask & ~(u16(1) << bit) == clear[at].mask }
  prove every at, gap in second { gap.mask & ~(u16(1) << bit) == only_set[at].mask }
  prove every word: u16 {
    times_listed(first + second, word) == times_listed(side_of(word, bit, clear, set), word)
  } by {
    count_clear_side(clear, set, first, bit, word)
    count_narrowed(only_set, second, bit, word)
    count_shared(clear, set, word)
  }

  first + second
}

fn check_every_word(used: [Encoding], gaps: [Encoding]) {
  claim succeeds == every word: u16 { is_listed_right(used, gaps, word) }

  for number in 0..word_count {
    word = u16(number)
    expected = if used.any(each => each.matches(word)) { 0 } else { 1 }
    if gaps.count(gap => gap.matches(word)) != expected { fail FailedCheck { word } }
  }
}
