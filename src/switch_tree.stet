// Nested switches that find a word's pattern.
import ./encoding { Encoding, WordBit, busiest_bit, word_size }
import ./instruction_set { InstructionSet }

// An answer is the index of a pattern, or none for an illegal word.
pub type Node = answer(Size?) | switch(Switch)

// Switches on `(word >> shift) & mask`. The cases are in order of their keys.
pub data Switch { shift: WordBit, mask: u16, cases: List<Case>, otherwise: Node }
pub data Case { key: u16, body: Node }

// Runs the switches, as the generated code does.
pub fn Node.identify(self, word: u16) -> Size? {
  match self {
    :answer(pattern) => pattern
    :switch(switch) => {
      key = (word >> switch.shift) & switch.mask
      chosen = switch.cases.first_where(case => case.key == key)
        else return switch.otherwise.identify(word)
      chosen.body.identify(word)
    }
  }
}

pub fn Node.switch_count(self) -> Int {
  :switch(switch) = self else return 0
  1 + switch.otherwise.switch_count() + switch.cases.sum(case => case.body.switch_count())
}

// The most switches that any word goes through.
pub fn Node.depth(self) -> Int {
  :switch(switch) = self else return 0
  var deepest = switch.otherwise.depth()
  for case in switch.cases { deepest = max(deepest, case.body.depth()) }
  1 + deepest
}

// A pattern that agrees with all the bits that have been tested so far.
data Candidate { index: Size, encoding: Encoding }

pub fn build(set: InstructionSet) -> Node {
  var candidates = List<Candidate>()
  for index, pattern in set.patterns {
    candidates.push(Candidate { index, encoding: pattern.encoding })
  }

  build_node(candidates, 0xFFFF)
}

fn build_node(candidates: [Candidate], untested: u16) -> Node {
  group = choose_group(candidates, untested) else return :answer(most_specific(candidates))
  remaining = untested & ~group
  shift = group.trailing_zeros()

  // A candidate that ignores the group goes into every case. That's how a general pattern catches
  // the words that turn out not to be its special cases.
  indifferent = candidates.filter(each => each.encoding.mask & group == 0)
  var cases = List<Case>()
  for bits, keyed in split_by(group, candidates) {
    cases.push(Case { key: bits >> shift, body: build_node(keyed + copy indifferent, remaining) })
  }

  cases.sort_by(case => case.key)

  // If every key has a case, no word is left for a default, so the last case serves as one.
  otherwise = if cases.size == 1 << group.count_ones() {
    (cases.pop() else panic("a group has at least two keys")).body
  } else {
    build_node(indifferent, remaining)
  }

  :switch(Switch { shift, mask: group >> shift, cases, otherwise })
}

// Files each candidate that fixes any of the group under every setting of the group that it allows.
fn split_by(group: u16, candidates: [Candidate]) -> Map<u16, List<Candidate>> {
  var by_bits = Map<u16, List<Candidate>>()
  for candidate in candidates {
    if candidate.encoding.mask & group == 0 { continue }
    for bits in candidate.encoding.settings_of(group) {
      by_bits.get_or_insert(bits, []).push(candidate)
    }
  }

  by_bits
}

// Chooses the bits to switch on next, or returns none if there's nothing left to test. It starts
// with the bit that the most candidates fix, together with every other that just the same ones fix.
fn choose_group(candidates: [Candidate], untested: u16) -> u16? {
  encodings = candidates.map(each => each.encoding)
  busiest = try busiest_bit(encodings, untested)
  var group = untested
  for each in encodings {
    group &= if each.fixes(busiest) { each.mask } else { ~each.mask }
  }

  loop {
    group |= u16(1) << (neighbor_to_add(group, candidates, untested) else return group)
  }
}

// Finds a bit beside the group that at least three quarters of its cases would go on to test.
// Without this, one short opcode would split the switch for all the longer ones into two levels.
fn neighbor_to_add(group: u16, candidates: [Candidate], untested: u16) -> WordBit? {
  neighbors = ((group <<% 1) | (group >> 1)) & untested & ~group
  cases = split_by(group, candidates)
  for bit in reverse 0..word_size {
    if (neighbors >> bit) & 1 == 0 { continue }

    // Such a candidate would need a case for every setting of the group.
    if candidates.any(each => each.encoding.mask & group == 0 and each.encoding.fixes(bit)) {
      continue
    }

    testing = cases.count((_, keyed) => keyed.all(each => each.encoding.fixes(bit)))
    if 4 * testing >= 3 * cases.size { return bit }
  }

  none
}

// By now every candidate matches the word. They're nested, so the innermost fixes the most bits.
fn most_specific(candidates: [Candidate]) -> Size? {
  candidates.max_by(each => each.encoding.mask.count_ones())?.index
}
