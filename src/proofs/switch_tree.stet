// Each node answers with the best of its candidates, and at the root that's the right answer.
part of switch_tree

spec fn Candidate.matches(self, word: u16) -> Bool {
  opaque

  claim if result { @hull.matches(word) }

  @hull.matches(word) and every each in @predicates { each.passes(word) }
}

spec fn Candidate.stands_for(self, set: InstructionSet, index: Int) -> Bool {
  0 <= index < set.patterns.size
    and @index == index
    and @hull == set.words.sets[index].hull
    and @rank == set.words.sets[index].rank
    and every word: u16 { @matches(word) == set.patterns[index].matches(word) }
}

// Of two that share a word, the one with the higher rank fixes all the bits that the other does.
spec fn are_nested(candidates: [Candidate]) -> Bool {
  every inner in candidates {
    every outer in candidates {
      every word: u16 {
        if inner.matches(word) and outer.matches(word) and inner.rank > outer.rank {
          outer.hull.mask & ~inner.hull.mask == 0
        }
      }
    }
  }
}

spec fn is_group(group: u16, untested: u16) -> Bool { group != 0 and group & ~untested == 0 }

// The bits that have been tested let this word through to these candidates.
spec fn reaches(candidates: [Candidate], untested: u16, word: u16) -> Bool {
  every each in candidates { each.hull.agrees(word, ~untested) }
}

// If the word reaches them, the answer is the highest ranked of the candidates that match it.
spec fn is_best(candidates: [Candidate], untested: u16, word: u16, answer: Size?) -> Bool {
  opaque
  if not reaches(candidates, untested, word) { return true }
  index = answer else return every each in candidates { not each.matches(word) }
  any chosen in candidates {
    chosen.index == index and chosen.matches(word) and every other in candidates {
      if other.matches(word) { other.rank <= chosen.rank }
    }
  }
}

spec fn are_numbered(candidates: [Candidate], set: InstructionSet) -> Bool {
  candidates.size == set.patterns.size and every at, each in candidates { each.stands_for(set, at) }
}

proof fn best_is_right(set: InstructionSet, candidates: [Candidate], word: u16, answer: Size?) {
  require are_numbered(candidates, set), is_best(candidates, 0xFFFF, word, answer)
  claim is_right_answer(set.patterns, word, answer)

  if answer is some(at) {
    prove every other in 0..set.patterns.size {
      if other != at and set.patterns[other].matches(word) {
        lies_strictly_inside(set.patterns[at], set.patterns[other])
      }
    } by {
      ranks_follow_nesting(set, at, other, word)
    }
  }
}

proof fn numbered_are_nested(candidates: [Candidate], set: InstructionSet) {
  require are_numbered(candidates, set)
  claim are_nested(candidates)

  prove every a, inner in candidates {
    every b, outer in candidates {
      every word: u16 {
        if inner.matches(word) and outer.matches(word) and inner.rank > outer.rank {
          outer.hull.mask & ~inner.hull.mask == 0
        }
      }
    }
  } by {
    ranks_follow_nesting(set, a, b, word)
  }
}

proof fn all_bits_match(candidates: [Candidate], ranked: [Candidate], word: u16) {
  require is_permutation(ranked, candidates), reaches(candidates, 0, word)
  claim every each in ranked { each.hull.matches(word) } by { prove candidates.has(each) }
}

proof fn first_is_best(candidates: [Candidate], ranked: [Candidate], first: Int, word: u16) {
  require is_permutation(ranked, candidates), 0 <= first <= ranked.size
  require every at in 0..ranked.size {
    every earlier in 0..at { ranked[earlier].rank >= ranked[at].rank }
  }

  require every at in 0..first { not ranked[at].matches(word) }
  require first == ranked.size or ranked[first].matches(word)
  claim is_best(candidates, 0, word, ranked.get(first)?.index)
}

proof fn in_turn_is_best(
  candidates: [Candidate],
  untested: u16,
  group: u16,
  first: Node,
  second: Node,
) {
  spec others = candidates.filter(each => not each.ignores(group))
  spec indifferent = candidates.filter(each => each.ignores(group))

  require are_nested(candidates)
  require every word: u16 { is_best(others, untested, word, first.answer_for(word)) }
  require every word: u16 {
    is_best(indifferent, untested & ~group, word, second.answer_for(word))
  }

  claim every word: u16 {
    is_best(candidates, untested, word, Node.in_turn(first, second).answer_for(word))
  } by {
    in_turn_is_best_for(
      word,
      candidates,
      untested,
      group,
      first.answer_for(word),
      second.answer_for(word),
    )
  }
}

// A candidate that ignores the group can't outrank one that fixes it, on a word that both match.
proof fn in_turn_is_best_for(
  word: u16,
  candidates: [Candidate],
  untested: u16,
  group: u16,
  first: Size?,
  second: Size?,
) {
  spec others = candidates.filter(each => not each.ignores(group))
  spec indifferent = candidates.filter(each => each.ignores(group))

  require are_nested(candidates), is_best(others, untested, word, first)
  require is_best(indifferent, untested & ~group, word, second)

  claim is_best(candidates, untested, word, first else second)

  if reaches(candidates, untested, word) {
    prove reaches(others, untested, word) and reaches(indifferent, untested & ~group, word)
    prove every one in others {
      every other in indifferent {
        if one.matches(word) and other.matches(word) { other.rank <= one.rank }
      }
    }
  }
}

// Once the group has been tested, it's enough to look at the candidates that agree with it.
proof fn narrowed_is_best(
  candidates: [Candidate],
  untested: u16,
  group: u16,
  narrowed: [Candidate],
  word: u16,
  answer: Size?,
) {
  require group & ~untested == 0, is_best(narrowed, untested & ~group, word, answer)
  require every each: Candidate {
    narrowed.has(each)
      == (candidates.has(each) and (each.ignores(group) or each.needs_case(group, word & group)))
  }

  claim is_best(candidates, untested, word, answer)

  prove every each in candidates {
    if each.matches(word) { narrowed.has(each) }
  }

  prove if reaches(candidates, untested, word) { reaches(narrowed, untested & ~group, word) }
}

// The case's key, moved back to the group's place in the word.
spec fn Case.bits(self, group: u16) -> u16 { @key <<% (group.trailing_zeros() % word_size) }

spec fn Case.fits(self, group: u16) -> Bool {
  @key & ~(group >> (group.trailing_zeros() % word_size)) == 0
}

spec fn Case.is_right(self, candidates: [Candidate], untested: u16, group: u16) -> Bool {
  @fits(group) and every word: u16 {
    if word & group == @bits(group) { is_best(candidates, untested, word, @body.answer_for(word)) }
  }
}

spec fn has_case(cases: [Case], group: u16, bits: u16) -> Bool {
  any case in cases { case.bits(group) == bits }
}

spec fn has_needed_cases(cases: [Case], candidates: [Candidate], group: u16) -> Bool {
  every bits: u16 {
    every each in candidates {
      if each.needs_case(group, bits) { has_case(cases, group, bits) }
    }
  }
}

// It has the best answer for each word that has no case.
spec fn Node.is_default(
  self,
  cases: [Case],
  candidates: [Candidate],
  untested: u16,
  group: u16,
) -> Bool {
  every word: u16 {
    if not has_case(cases, group, word & group) {
      is_best(candidates, untested, word, @answer_for(word))
    }
  }
}

proof fn key_selects_bits(case: Case, group: u16, word: u16) {
  spec shift = group.trailing_zeros() % word_size

  require case.fits(group)

  claim (case.key == (word >> shift) & (group >> shift))
    == (word & group == case.bits(group)) by bits
}

proof fn key_keeps_bits(case: Case, group: u16, bits: u16) {
  require group != 0, bits & ~group == 0, case.key == bits >> group.trailing_zeros()
  claim case.fits(group) and case.bits(group) == bits by bits
}

proof fn new_case_is_right(
  case: Case,
  candidates: [Candidate],
  untested: u16,
  group: u16,
  bits: u16,
  keyed: [Candidate],
  indifferent: [Candidate],
) {
  require group != 0, group & ~untested == 0, bits & ~group == 0
  require case.key == bits >> group.trailing_zeros()
  require indifferent == candidates.filter(each => each.ignores(group))
  require every each: Candidate {
    keyed.has(each) == (candidates.has(each) and each.needs_case(group, bits))
  }

  require every word: u16 {
    is_best(keyed + indifferent, untested & ~group, word, case.body.answer_for(word))
  }

  claim case.bits(group) == bits and case.is_right(candidates, untested, group)

  key_keeps_bits(case, group, bits)

  prove every word: u16 {
    if word & group == bits {
      is_best(candidates, untested, word, case.body.answer_for(word))
    }
  } by {
    narrowed_is_best(
      candidates,
      untested,
      group,
      keyed + indifferent,
      word,
      case.body.answer_for(word),
    )
  }
}

proof fn sorting_keeps_cases(
  unsorted: [Case],
  sorted: [Case],
  candidates: [Candidate],
  untested: u16,
  group: u16,
) {
  require is_permutation(sorted, unsorted), unsorted.all_distinct(case => case.key)
  require every case in unsorted { case.is_right(candidates, untested, group) }
  claim sorted.all_distinct(case => case.key)
  claim every case in sorted { case.is_right(candidates, untested, group) }
  claim every bits: u16 {
    has_case(sorted, group, bits) == has_case(unsorted, group, bits)
  }
}

proof fn last_case_is_default(cases: [Case], candidates: [Candidate], untested: u16, group: u16) {
  require cases.size == 1 << group.count_ones(), have_rising_keys(cases)
  require every case in cases { case.is_right(candidates, untested, group) }

  spec last = cases[cases.size - 1]
  spec others = cases[..cases.size - 1]
  claim last.body.is_default(others, candidates, untested, group)

  prove every word: u16 { has_case(cases, group, word & group) } by {
    every_key_has_a_case(cases, group, word)
  }
}

proof fn indifferent_are_default(
  default: Node,
  cases: [Case],
  candidates: [Candidate],
  untested: u16,
  group: u16,
) {
  spec indifferent = candidates.filter(each => each.ignores(group))

  require is_group(group, untested), has_needed_cases(cases, candidates, group)
  require every word: u16 {
    is_best(indifferent, untested & ~group, word, default.answer_for(word))
  }

  claim default.is_default(cases, candidates, untested, group)

  prove every word: u16 {
    if not has_case(cases, group, word & group) {
      is_best(candidates, untested, word, default.answer_for(word))
    }
  } by {
    narrowed_is_best(candidates, untested, group, indifferent, word, default.answer_for(word))
  }
}

proof fn switch_is_best(switch: Switch, candidates: [Candidate], untested: u16, group: u16) {
  require switch.shift == group.trailing_zeros(), switch.mask == group >> switch.shift
  require every case in switch.cases { case.is_right(candidates, untested, group) }
  require switch.otherwise.is_default(switch.cases, candidates, untested, group)

  claim every word: u16 {
    is_best(candidates, untested, word, Node.switch(switch).answer_for(word))
  } by {
    prove every case in switch.cases {
      (case.key == (word >> switch.shift) & switch.mask) == (word & group == case.bits(group))
    } by {
      key_selects_bits(case, group, word)
    }
  }
}

// The word's bits that are in the group and below `limit`, packed together into a number.
spec fn packed(word: u16, group: u16, limit: Int) -> Int {
  require 0 <= limit <= word_size

  if limit == 0 { return 0 }
  lower = packed(word, group, limit - 1)
  if (group >> (limit - 1)) & 1 == 1 { 2 * lower + Int((word >> (limit - 1)) & 1) } else { lower }
}

spec fn below(bits: u16, limit: Int) -> u16 {
  require 0 <= limit <= word_size

  bits & u16.wrap((u32(1) <<% limit) -% 1)
}

proof fn one_more_bit(bits: u16, bit: WordBit) {
  claim below(bits, bit + 1).count_ones()
    == below(bits, bit).count_ones() + Int((bits >> bit) & 1) by bits
  claim (below(bits, bit + 1) == 0) == (below(bits, bit) == 0 and (bits >> bit) & 1 == 0) by bits
}

proof fn packed_is_small(word: u16, group: u16, limit: Int) {
  require 0 <= limit <= word_size
  claim 0 <= packed(word, group, limit) < 1 << below(group, limit).count_ones()

  if limit > 0 {
    packed_is_small(word, group, limit - 1)
    one_more_bit(group, limit - 1)
  }
}

proof fn packed_loses_nothing(a: u16, b: u16, group: u16, limit: Int) {
  require 0 <= limit <= word_size, packed(a, group, limit) == packed(b, group, limit)
  claim below((a ^ b) & group, limit) == 0

  if limit > 0 {
    packed_loses_nothing(a, b, group, limit - 1)
    one_more_bit((a ^ b) & group, limit - 1)
  }
}

// By the pigeonhole principle, as many different keys as the group has settings are all of them.
proof fn every_key_has_a_case(cases: [Case], group: u16, word: u16) {
  require cases.size == 1 << group.count_ones(), cases.all_distinct(case => case.key)
  require every case in cases { case.fits(group) }
  claim has_case(cases, group, word & group)

  prove every case in cases { 0 <= packed(case.bits(group), group, word_size) < cases.size } by {
    packed_is_small(case.bits(group), group, word_size)
  }

  prove every at in 0..cases.size {
    every earlier in 0..at {
      packed(cases[at].bits(group), group, word_size)
        != packed(cases[earlier].bits(group), group, word_size)
    }
  } by {
    same_packed(cases[at], group, cases[earlier].bits(group))
    key_selects_bits(cases[at], group, cases[earlier].bits(group))
    key_selects_bits(cases[earlier], group, cases[earlier].bits(group))
  }

  pigeonhole_in_range(cases, case => packed(case.bits(group), group, word_size), 0, cases.size)

  prove every case in cases {
    if packed(case.bits(group), group, word_size) == packed(word, group, word_size) {
      case.bits(group) == word & group
    }
  }
}

proof fn same_packed(case: Case, group: u16, word: u16) {
  require case.fits(group)
  claim if packed(case.bits(group), group, word_size) == packed(word, group, word_size) {
    case.bits(group) == word & group
  } by {
    packed_loses_nothing(case.bits(group), word, group, word_size)
    prove case.bits(group) & ~group == 0 by bits
  }
}
