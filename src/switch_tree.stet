// Nested switches that find a word's pattern.
import ./encoding { Encoding, WordBit, busiest_bit }
import ./instruction_set { InstructionSet }

// An answer is the index of a pattern, or none for an illegal word.
pub type Node = answer(Size?) | switch(Switch)

// Switches on `(word >> shift) & mask`. The cases are in order of their keys.
pub data Switch { shift: WordBit, mask: u16, cases: List<Case>, otherwise: Node }
pub data Case { key: u16, body: Node }

// Runs the switches, as the generated code does.
pub fn Node.identify(self, word: u16) -> Size? {
  match self {
    :answer(pattern) => pattern
    :switch(switch) => {
      key = (word >> switch.shift) & switch.mask
      chosen = switch.cases.first_where(case => case.key == key)
        else return switch.otherwise.identify(word)
      chosen.body.identify(word)
    }
  }
}

pub fn Node.switch_count(self) -> Int {
  :switch(switch) = self else return 0
  1 + switch.otherwise.switch_count() + switch.cases.sum(case => case.body.switch_count())
}

// The most switches that any word goes through.
pub fn Node.depth(self) -> Int {
  :switch(switch) = self else return 0
  var deepest = switch.otherwise.depth()
  for case in switch.cases { deepest = max(deepest, case.body.depth()) }
  1 + deepest
}

// A pattern that agrees with all the bits that have been tested so far.
data Candidate { index: Size, encoding: Encoding }

pub fn build(set: InstructionSet) -> Node {
  var candidates = List<Candidate>()
  for index, pattern in set.patterns {
    candidates.push(Candidate { index, encoding: pattern.encoding })
  }

  build_node(candidates, 0xFFFF)
}

fn build_node(candidates: [Candidate], untested: u16) -> Node {
  group = choose_group(candidates.map(each => each.encoding), untested)
    else return :answer(most_specific(candidates))
  remaining = untested & ~group
  shift = group.trailing_zeros()

  // A candidate that ignores the group goes into every case. That's how a general pattern catches
  // the words that turn out not to be its special cases.
  var indifferent = List<Candidate>(), by_key = Map<u16, List<Candidate>>()
  for candidate in candidates {
    if candidate.encoding.mask & group == 0 {
      indifferent.push(candidate)
    } else {
      by_key.get_or_insert((candidate.encoding.bits & group) >> shift, []).push(candidate)
    }
  }

  var cases = List<Case>()
  for key, keyed in by_key {
    cases.push(Case { key, body: build_node(keyed + copy indifferent, remaining) })
  }

  cases.sort_by(case => case.key)

  // If every key has a case, no word is left for a default, so the last case serves as one.
  otherwise = if cases.size == 1 << group.count_ones() {
    (cases.pop() else panic("a group has at least two keys")).body
  } else {
    build_node(indifferent, remaining)
  }

  :switch(Switch { shift, mask: group >> shift, cases, otherwise })
}

// Chooses the bits to switch on next: the untested bit that the most encodings fix, together with
// every other that just the same ones fix. So each encoding fixes all of the group or none of it.
// Returns none if there's nothing left to test.
fn choose_group(encodings: [Encoding], untested: u16) -> u16? {
  bit = try busiest_bit(encodings, untested)
  var group = untested
  for encoding in encodings {
    group &= if encoding.fixes(bit) { encoding.mask } else { ~encoding.mask }
  }

  group
}

// By now every candidate matches the word. They're nested, so the innermost fixes the most bits.
fn most_specific(candidates: [Candidate]) -> Size? {
  candidates.max_by(each => each.encoding.mask.count_ones())?.index
}
