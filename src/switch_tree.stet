// Nested switches that find a word's pattern.
part proofs/switch_tree

import ./encoding { Encoding, WordBit, busiest_bit, word_size }
import ./instruction_set {
  InstructionSet, is_right_answer, lies_strictly_inside, ranks_follow_nesting,
}
import ./predicate { Predicate }

// An answer is the index of a pattern, or none for an illegal word.
pub type Node =
  | answer(Size?)
  | switch(Switch)
  | guarded(List<Guard>, otherwise: Size?)  // The first guard that passes gives the answer.
  | in_turn(Node, Node)  // The second answers for the words that the first has no pattern for.

pub data Guard { pattern: Size, predicates: List<Predicate> }

fn Guard.passes(self, word: u16) -> Bool { @predicates.all(each => each.passes(word)) }

// Switches on `(word >> shift) & mask`.
pub type Switch {
  pub readonly shift: WordBit,
  pub readonly mask: u16,
  pub readonly cases: List<Case>,
  pub readonly otherwise: Node,
}
  // C doesn't allow two cases with the same key.
  claim have_rising_keys(@cases)

pub data Case { key: u16, body: Node }

spec fn have_rising_keys(cases: [Case]) -> Bool {
  every at in 0..cases.size {
    every earlier in 0..at { cases[earlier].key < cases[at].key }
  }
}

// What the switches mean.
pub spec fn Node.answer_for(self, word: u16) -> Size? {
  match self {
    :answer(pattern) => pattern
    :switch(switch) => {
      at = switch.cases.find_where(case => case.key == (word >> switch.shift) & switch.mask)
        else return switch.otherwise.answer_for(word)
      switch.cases[at].body.answer_for(word)
    }
    :guarded(guards, otherwise) => {
      at = guards.find_where(guard => guard.passes(word)) else return otherwise
      guards[at].pattern
    }
    :in_turn(first, second) => first.answer_for(word) else second.answer_for(word)
  }
}

// Runs the switches, as the generated code does.
pub fn Node.identify(self, word: u16) -> Size? {
  claim result == @answer_for(word)

  match self {
    :answer(pattern) => pattern
    :switch(switch) => {
      key = (word >> switch.shift) & switch.mask
      chosen = switch.cases.first_where(case => case.key == key)
        else return switch.otherwise.identify(word)
      chosen.body.identify(word)
    }
    :guarded(guards, otherwise) =>
      guards.first_where(guard => guard.passes(word))?.pattern else otherwise
    :in_turn(first, second) => first.identify(word) else second.identify(word)
  }
}

pub fn Node.switch_count(self) -> Int {
  if self is :in_turn(first, second) { return first.switch_count() + second.switch_count() }
  :switch(switch) = self else return 0
  1 + switch.otherwise.switch_count() + switch.cases.sum(case => case.body.switch_count())
}

// How deeply the switches are nested.
pub fn Node.depth(self) -> Int {
  if self is :in_turn(first, second) { return max(first.depth(), second.depth()) }
  :switch(switch) = self else return 0
  var deepest = switch.otherwise.depth()
  for case in switch.cases { deepest = max(deepest, case.body.depth()) }
  1 + deepest
}

// A pattern that agrees with all the bits that have been tested so far. The switches go by the hull
// of its words, so they also test any bits that its conditions fix. If that settles the conditions,
// it has no predicates.
data Candidate { index: Size, hull: Encoding, rank: Size, predicates: List<Predicate> }

fn Candidate.new(set: InstructionSet, index: Size) -> Candidate {
  require index < set.patterns.size and index < set.words.sets.size
  claim result.stands_for(set, index)

  words = set.words.sets[index]
  conditions = set.patterns[index].conditions
  predicates: List<Predicate> = if words.has_holes() {
    conditions.map(each => Predicate(each))
  } else {
    []
  }

  Candidate { index, hull: words.hull, rank: words.rank, predicates }
}

pub fn build(set: InstructionSet) -> Node {
  claim every word: u16 { is_right_answer(set.patterns, word, result.answer_for(word)) }

  candidates = List.filled_by(set.patterns.size, index => Candidate(set, index))
  proof numbered_are_nested(candidates, set)
  tree = build_node(candidates, 0xFFFF)
  prove every word: u16 { is_right_answer(set.patterns, word, tree.answer_for(word)) } by {
    best_is_right(set, candidates, word, tree.answer_for(word))
  }

  tree
}

// Chooses a group of the untested bits, and tells the candidates apart by it.
fn build_node(candidates: [Candidate], untested: u16) -> Node {
  proved require are_nested(candidates)
  decreases (untested, candidates.size, 2)
  claim every word: u16 { is_best(candidates, untested, word, result.answer_for(word)) }

  group = choose_group(candidates, untested) else return build_leaf(candidates)

  // A switch copies each candidate that ignores the group into every case, which could repeat
  // conditions.
  has_conditions = candidates.any(each => not each.predicates.is_empty())
  if has_conditions and candidates.any(each => each.ignores(group)) {
    build_in_turn(candidates, untested, group)
  } else {
    build_switch(candidates, untested, group)
  }
}

fn Candidate.ignores(self, group: u16) -> Bool { @hull.mask & group == 0 }

// The candidates that ignore the group come once, after the others. That's late enough, since none
// can lie inside a pattern whose hull fixes more than its own.
fn build_in_turn(candidates: [Candidate], untested: u16, group: u16) -> Node {
  proved require are_nested(candidates) and is_group(group, untested)
  proved require candidates.any(each => each.ignores(group))
  decreases (untested, candidates.size, 1)
  claim every word: u16 { is_best(candidates, untested, word, result.answer_for(word)) }

  first = build_node(candidates.filter(each => not each.ignores(group)), untested)
  second = build_node(candidates.filter(each => each.ignores(group)), untested & ~group)
  proof in_turn_is_best(candidates, untested, group, first, second)
  :in_turn(first, second)
}

// A word that has no case can only match a candidate that ignores the group, so those make the
// default.
fn build_switch(candidates: [Candidate], untested: u16, group: u16) -> Node {
  proved require are_nested(candidates) and is_group(group, untested)
  decreases (untested, candidates.size, 1)
  claim every word: u16 { is_best(candidates, untested, word, result.answer_for(word)) }

  indifferent = candidates.filter(each => each.ignores(group))
  var cases = build_cases(candidates, indifferent, untested, group)
  spec all_cases = cases

  // If every key has a case, no word is left for a default, so the last case serves as one.
  otherwise = if cases.size == 1 << group.count_ones() {
    last = cases.pop() else panic("a group has at least two keys")
    proof last_case_is_default(all_cases, candidates, untested, group)
    last.body
  } else {
    default = build_node(indifferent, untested & ~group)
    proof indifferent_are_default(default, cases, candidates, untested, group)
    default
  }

  shift = group.trailing_zeros()
  switch = Switch { shift, mask: group >> shift, cases, otherwise }
  proof switch_is_best(switch, candidates, untested, group)
  :switch(switch)
}

// Makes a case for each setting of the group that a candidate asks for. The indifferent ones, which
// ignore the group, go into every case. That's how a general pattern catches the words that turn
// out not to be its special cases.
fn build_cases(
  candidates: [Candidate],
  indifferent: [Candidate],
  untested: u16,
  group: u16,
) -> List<Case> {
  proved require are_nested(candidates) and is_group(group, untested)
  proved require indifferent == candidates.filter(each => each.ignores(group))
  decreases (untested, candidates.size, 0)
  claim every case in result { case.is_right(candidates, untested, group) }
  claim has_needed_cases(result, candidates, group)
  claim have_rising_keys(result)

  by_bits = split_by(group, candidates)
  var cases = List<Case>()
  for bits, keyed in by_bits {
    invariant every case in cases { case.is_right(candidates, untested, group) }
    invariant every case in cases { not _rest.has(case.bits(group)) }
    invariant cases.all_distinct(case => case.key)
    invariant every setting, _ in by_bits { _rest.has(setting) or has_case(cases, group, setting) }

    body = build_node(keyed + copy indifferent, untested & ~group)
    case = Case { key: bits >> group.trailing_zeros(), body }
    prove every each: Candidate { keyed.has(each) == is_filed(by_bits, bits, each) }
    proof new_case_is_right(case, candidates, untested, group, bits, keyed, indifferent)
    cases.push(case)
  }

  spec unsorted = cases
  cases.sort_by(case => case.key)
  proof sorting_keeps_cases(unsorted, cases, candidates, untested, group)
  cases
}

spec fn Candidate.needs_case(self, group: u16, bits: u16) -> Bool {
  not @ignores(group) and bits & ~group == 0 and @hull.agrees(bits, group)
}

spec fn is_filed(by_bits: Map<u16, List<Candidate>>, bits: u16, candidate: Candidate) -> Bool {
  by_bits.get(bits) is some(keyed) and keyed.has(candidate)
}

// Files each candidate that fixes any of the group under every setting of the group that it allows.
fn split_by(group: u16, candidates: [Candidate]) -> Map<u16, List<Candidate>> {
  claim every bits, _ in result { bits & ~group == 0 }
  claim every bits: u16 {
    every each: Candidate {
      is_filed(result, bits, each) == (candidates.has(each) and each.needs_case(group, bits))
    }
  }

  var by_bits = Map<u16, List<Candidate>>()
  for done, candidate in candidates {
    invariant every bits, _ in by_bits { bits & ~group == 0 }
    invariant every bits: u16 {
      every each: Candidate {
        is_filed(by_bits, bits, each)
          == (candidates[..done].has(each) and each.needs_case(group, bits))
      }
    }

    if candidate.ignores(group) { continue }
    spec before = by_bits
    settings = candidate.hull.settings_of(group)
    for filed, bits in settings {
      invariant every key, _ in by_bits { key & ~group == 0 }
      invariant every key: u16 {
        every each: Candidate {
          is_filed(by_bits, key, each)
            == (is_filed(before, key, each) or each == candidate and settings[..filed].has(key))
        }
      }

      by_bits.get_or_insert(bits, []).push(candidate)
    }
  }

  by_bits
}

// Chooses the bits to switch on next, or returns none if there's nothing left to test. It starts
// with the bit that the most candidates fix, together with every other that just the same ones fix.
fn choose_group(candidates: [Candidate], untested: u16) -> u16? {
  claim if result is some(chosen) { is_group(chosen, untested) }
  claim if result is none {
    every each in candidates { each.hull.mask & untested == 0 }
  }

  claim terminates

  hulls = candidates.map(each => each.hull)
  busiest = try busiest_bit(hulls, untested)
  var group = untested
  for each in hulls {
    invariant (group >> busiest) & 1 == 1 and group & ~untested == 0

    group &= if each.fixes(busiest) { each.mask } else { ~each.mask }
  }

  loop {
    decreases 0xFFFF - group

    group |= u16(1) << (neighbor_to_add(group, candidates, untested) else return group)
  }
}

// Finds a bit beside the group that at least three quarters of its cases would go on to test.
// Without this, one short opcode would split the switch for all the longer ones into two levels.
fn neighbor_to_add(group: u16, candidates: [Candidate], untested: u16) -> WordBit? {
  claim if result is some(bit) { ((untested & ~group) >> bit) & 1 == 1 }

  neighbors = ((group <<% 1) | (group >> 1)) & untested & ~group
  cases = split_by(group, candidates)
  for bit in reverse 0..word_size {
    if (neighbors >> bit) & 1 == 0 { continue }

    // Such a candidate would need a case for every setting of the group.
    if candidates.any(each => each.ignores(group) and each.hull.fixes(bit)) { continue }

    // And such a one would have its conditions repeated.
    if candidates.any(
      each => not each.ignores(group)
        and not each.hull.fixes(bit)
        and not each.predicates.is_empty()
    ) {
      continue
    }

    testing = cases.count((_, keyed) => keyed.all(each => each.hull.fixes(bit)))
    if 4 * testing >= 3 * cases.size { return bit }
  }

  none
}

// By now the word has the bits of every candidate, so they're tried from the innermost outward.
fn build_leaf(candidates: [Candidate]) -> Node {
  claim every word: u16 { is_best(candidates, 0, word, result.answer_for(word)) }

  ranked = candidates.sorted_by(each => -each.rank)
  tested = ranked.find_where(each => each.predicates.is_empty()) else ranked.size
  guards = ranked[..tested].map(each => Guard { pattern: each.index, predicates: each.predicates })
  otherwise = ranked.get(tested)?.index
  spec tried = guards
  leaf: Node = if guards.is_empty() { :answer(otherwise) } else { :guarded(guards, otherwise) }
  prove every word: u16 { is_best(candidates, 0, word, leaf.answer_for(word)) } by {
    spec first = tried.find_where(guard => guard.passes(word)) else tested
    if reaches(candidates, 0, word) {
      all_bits_match(candidates, ranked, word)
      first_is_best(candidates, ranked, first, word)
    }
  }

  leaf
}
