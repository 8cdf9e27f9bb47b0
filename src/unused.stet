// Finds the words that no pattern matches, and gathers them into encodings that don't overlap.
part proofs/unused

import ./decoder { FailedCheck }
import ./encoding { Encoding, WordBit, busiest_bit, any_word, word_count }
import ./instruction_set { InstructionSet }
import ./pattern { Pattern }

// A word that no pattern matches is in exactly one gap, and any other word is in none.
spec fn is_listed_right(patterns: [Pattern], gaps: [Encoding], word: u16) -> Bool {
  is_unused = every each in patterns { not each.matches(word) }
  gaps.count(gap => gap.matches(word)) == if is_unused { 1 } else { 0 }
}

// The gaps are in order of their lowest words.
pub fn find_gaps(set: InstructionSet) -> List<Encoding> {
  claim succeeds and every word: u16 { is_listed_right(set.patterns, result, word) }

  claim succeeds and every at in 1..result.size { result[at - 1].bits <= result[at].bits }
  claim if succeeds { check_every_word(_, result) returned _ }
  claim never panics except ["deep recursion"]
  claim terminates

  gaps = gaps_among(set.words.as_encodings(), set.words.hulls, 0xFFFF).sorted_by(gap => gap.bits)
  check_every_word(set, gaps)
  gaps
}

// Splits on the bits that most of the patterns' hulls fix, so that the gaps follow their opcodes.
// The encodings agree on every bit that isn't `open`, and the gaps fix only open bits.
fn gaps_among(used: [Encoding], hulls: [Encoding], open: u16) -> List<Encoding> {
  decreases open
  claim every gap in result { gap.mask & ~open == 0 }
  claim every word: u16 { times_listed(result, word) == Int(is_free(used, open, word)) }

  if used.any(each => each.mask & open == 0) { return [] }
  busiest = busiest_bit(used, open) else return [any_word]
  bit = busiest_bit(hulls, open) else busiest

  place = u16(1) << bit
  undecided = hulls.filter(each => each.mask & open != 0)
  clear = gaps_among(where_clear(used, place), where_clear(undecided, place), open & ~place)
  set = gaps_among(where_set(used, place), where_set(undecided, place), open & ~place)
  proof free_on_one_side(used, open, bit)
  join_sides(clear, set, bit)
}

fn where_clear(encodings: [Encoding], place: u16) -> List<Encoding> {
  encodings.filter(each => each.bits & place == 0)
}

fn where_set(encodings: [Encoding], place: u16) -> List<Encoding> {
  encodings.filter(each => (each.bits | ~each.mask) & place != 0)
}

// Joins the gaps where a bit is clear with those where it's set.
fn join_sides(clear: [Encoding], set: [Encoding], bit: WordBit) -> List<Encoding> {
  proved require every gap in clear + set { not gap.fixes(bit) }
  proved require every word: u16 {
    times_listed(clear, word) <= 1 and times_listed(set, word) <= 1
  }

  claim every gap in result {
    any side in clear + set { gap.mask & ~(u16(1) << bit) == side.mask }
  }

  claim every word: u16 {
    times_listed(result, word) == times_listed(side_of(word, bit, clear, set), word)
  }

  // A gap that's on both sides doesn't depend on this bit, so it's listed once, with the bit free.
  on_both = Set.of(clear).intersection(Set.of(set))
  first = clear.map(gap => if on_both.has(gap) { gap } else { gap.with_bit(bit, false) })
  only_set = set.filter(gap => not on_both.has(gap))
  second = only_set.map(gap => gap.with_bit(bit, true))

  prove every gap: Encoding { on_both.has(gap) == (clear.has(gap) and set.has(gap)) }
  prove only_set == set.filter(gap => not clear.has(gap))
  prove every gap in clear { not gap.fixes(bit) }
  prove every gap in set { not gap.fixes(bit) }
  prove every at, gap in first { gap.mask & ~(u16(1) << bit) == clear[at].mask }
  prove every at, gap in second { gap.mask & ~(u16(1) << bit) == only_set[at].mask }
  prove every word: u16 {
    times_listed(first + second, word) == times_listed(side_of(word, bit, clear, set), word)
  } by {
    count_clear_side(clear, set, first, bit, word)
    count_narrowed(only_set, second, bit, word)
    count_shared(clear, set, word)
  }

  first + second
}

fn check_every_word(set: InstructionSet, gaps: [Encoding]) {
  claim succeeds == every word: u16 { is_listed_right(set.patterns, gaps, word) }

  for number in 0..word_count {
    word = u16(number)
    expected = if set.words.any_has(word) { 0 } else { 1 }

    // This step spares the proof a long search.
    prove is_listed_right(set.patterns, gaps, word) == (times_listed(gaps, word) == expected)
    if gaps.count(gap => gap.matches(word)) != expected { fail FailedCheck { word } }
  }
}
