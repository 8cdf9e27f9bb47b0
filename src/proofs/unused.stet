// Splitting on a bit, and joining the two sides again, lists each free word once.
part of unused

spec fn times_listed(gaps: [Encoding], word: u16) -> Int { gaps.count(gap => gap.matches(word)) }

spec fn is_free(used: [Encoding], open: u16, word: u16) -> Bool {
  every each in used { not each.agrees(word, open) }
}

spec fn side_of(word: u16, bit: WordBit, clear: [Encoding], set: [Encoding]) -> [Encoding] {
  if (word >> bit) & 1 == 0 { clear } else { set }
}

spec fn allows_bit(each: Encoding, bit: WordBit, word: u16) -> Bool {
  place = u16(1) << bit
  if word & place == 0 { each.bits & place == 0 } else { (each.bits | ~each.mask) & place != 0 }
}

proof fn free_on_one_side(used: [Encoding], open: u16, bit: WordBit) {
  spec place = u16(1) << bit
  spec clear = used.filter(each => each.bits & place == 0)
  spec set = used.filter(each => (each.bits | ~each.mask) & place != 0)

  require (open >> bit) & 1 == 1

  claim every word: u16 {
    is_free(used, open, word) == is_free(side_of(word, bit, clear, set), open & ~place, word)
  } by {
    prove every each in used {
      each.agrees(word, open) == (each.agrees(word, open & ~place) and allows_bit(each, bit, word))
    }
  }
}

proof fn narrowed_matches(gap: Encoding, bit: WordBit, is_set: Bool, word: u16) {
  require not gap.fixes(bit)
  claim gap.with_bit(bit, is_set).matches(word)
    == (gap.matches(word) and ((word >> bit) & 1 == 1) == is_set)
}

proof fn count_clear_side(
  clear: [Encoding],
  set: [Encoding],
  joined: [Encoding],
  bit: WordBit,
  word: u16,
) {
  require joined.size == clear.size,
    every at, gap in clear {
      not gap.fixes(bit) and joined[at] == if set.has(gap) { gap } else { gap.with_bit(bit, false) }
    }

  claim times_listed(joined, word)
    == if (word >> bit) & 1 == 0 {
      times_listed(clear, word)
    } else {
      clear.count(gap => set.has(gap) and gap.matches(word))
    }

  if clear.last() is some(last) {
    narrowed_matches(last, bit, false, word)
    count_clear_side(clear[..clear.size - 1], set, joined[..clear.size - 1], bit, word)
  }
}

proof fn count_narrowed(gaps: [Encoding], narrowed: [Encoding], bit: WordBit, word: u16) {
  require narrowed.size == gaps.size,
    every at, gap in gaps {
      not gap.fixes(bit) and narrowed[at] == gap.with_bit(bit, true)
    }

  claim times_listed(narrowed, word)
    == if (word >> bit) & 1 == 0 { 0 } else { times_listed(gaps, word) }

  if gaps.last() is some(last) {
    narrowed_matches(last, bit, true, word)
    count_narrowed(gaps[..gaps.size - 1], narrowed[..gaps.size - 1], bit, word)
  }
}

proof fn count_splits(gaps: [Encoding], others: [Encoding], word: u16) {
  claim times_listed(gaps, word)
    == gaps.count(gap => others.has(gap) and gap.matches(word))
      + times_listed(gaps.filter(gap => not others.has(gap)), word)
}

proof fn count_shared(clear: [Encoding], set: [Encoding], word: u16) {
  require times_listed(clear, word) <= 1, times_listed(set, word) <= 1
  claim times_listed(set, word)
    == clear.count(gap => set.has(gap) and gap.matches(word))
      + times_listed(set.filter(gap => not clear.has(gap)), word)

  count_splits(clear, set, word)
  count_range(clear, gap => set.has(gap) and gap.matches(word))
  count_range(set, gap => clear.has(gap) and gap.matches(word))
}
