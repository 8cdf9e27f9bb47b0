// The rule for overlaps: two patterns may share a word only if one lies strictly inside the other.
import ./encoding { Encoding, lies_within, show_word }
import ./pattern { Mistake, Pattern, Rejected }

spec fn are_disjoint(a: Encoding, b: Encoding) -> Bool {
  every word: u16 { not (a.matches(word) and b.matches(word)) }
}

pub spec fn lies_strictly_inside(inner: Encoding, outer: Encoding) -> Bool {
  lies_within(inner, outer) and not lies_within(outer, inner)
}

pub spec fn can_coexist(a: Encoding, b: Encoding) -> Bool {
  are_disjoint(a, b) or lies_strictly_inside(a, b) or lies_strictly_inside(b, a)
}

pub spec fn all_coexist(patterns: [Pattern]) -> Bool {
  every later in 0..patterns.size {
    every earlier in 0..later {
      can_coexist(patterns[earlier].encoding, patterns[later].encoding)
    }
  }
}

// The word is illegal if no pattern matches it. Otherwise the answer is a pattern that matches it,
// and that lies strictly inside every other one that does.
pub spec fn is_right_answer(encodings: [Encoding], word: u16, answer: Size?) -> Bool {
  at = answer else return every each in encodings { not each.matches(word) }
  at < encodings.size and encodings[at].matches(word) and every other in 0..encodings.size {
    if other != at and encodings[other].matches(word) {
      lies_strictly_inside(encodings[at], encodings[other])
    }
  }
}

// Patterns that follow the rule, so that no word is ambiguous.
pub type InstructionSet { pub readonly patterns: List<Pattern> }
  claim all_coexist(@patterns)

pub fn InstructionSet.new(patterns: [Pattern]) -> InstructionSet {
  claim succeeds == all_coexist(patterns)
  claim if succeeds { result.patterns == patterns }
  claim if fails Rejected { mistakes } {
    overlaps = find_overlaps(patterns)
    are_all_the_overlaps(overlaps, patterns)
      and mistakes.size == overlaps.size
      and every at, overlap in overlaps { mistakes[at] == overlap.as_mistake(patterns) }
  }

  claim never panics
  claim terminates

  overlaps = find_overlaps(patterns)
  if not overlaps.is_empty() {
    fail Rejected { mistakes: overlaps.map(overlap => overlap.as_mistake(patterns)) }
  }

  InstructionSet { patterns }
}

// Two patterns that break the rule, by their indexes, and a word that both match.
data Overlap { earlier: Size, later: Size, word: u16 }

spec fn clashes_with_any(pattern: Pattern, others: [Pattern]) -> Bool {
  any other in others { not can_coexist(other.encoding, pattern.encoding) }
}

spec fn is_lowest_shared(lowest: u16, a: Encoding, b: Encoding) -> Bool {
  a.matches(lowest) and b.matches(lowest) and every word: u16 {
    if a.matches(word) and b.matches(word) { lowest <= word }
  }
}

// It names the first pattern that the later one clashes with, and the lowest word that they share.
spec fn Overlap.is_first(self, patterns: [Pattern]) -> Bool {
  @earlier < @later < patterns.size
    and not can_coexist(patterns[@earlier].encoding, patterns[@later].encoding)
    and not clashes_with_any(patterns[@later], patterns[..@earlier])
    and is_lowest_shared(@word, patterns[@earlier].encoding, patterns[@later].encoding)
}

// There's one for each pattern that clashes with any above it, in the order of the patterns.
spec fn are_all_the_overlaps(overlaps: [Overlap], patterns: [Pattern]) -> Bool {
  (every overlap in overlaps { overlap.is_first(patterns) })
    and (every at in 1..overlaps.size { overlaps[at - 1].later < overlaps[at].later })
    and every later, pattern in patterns {
      if clashes_with_any(pattern, patterns[..later]) { overlaps.any(each => each.later == later) }
    }
}

fn find_overlaps(patterns: [Pattern]) -> List<Overlap> {
  claim result.is_empty() == all_coexist(patterns)
  claim are_all_the_overlaps(result, patterns)

  encodings = patterns.map(each => each.encoding)  // Packed together, these are quicker to scan.
  var overlaps = List<Overlap>()
  for later, encoding in encodings {
    invariant every overlap in overlaps { overlap.later < later }
    invariant every at in 1..overlaps.size { overlaps[at - 1].later < overlaps[at].later }
    invariant every at in 0..later {
      if clashes_with_any(patterns[at], patterns[..at]) { overlaps.any(each => each.later == at) }
    }

    for earlier in 0..later {
      word = ambiguous_word(encodings[earlier], encoding) else continue
      overlaps.push(Overlap { earlier, later, word })
      break
    }
  }

  overlaps
}

fn ambiguous_word(a: Encoding, b: Encoding) -> u16? {
  claim (result is none) == can_coexist(a, b)
  claim if result is some(word) { is_lowest_shared(word, a, b) }

  word = try a.shared_word(b)
  if a.is_within(b) == b.is_within(a) { word } else { none }
}

fn Overlap.as_mistake(self, patterns: [Pattern]) -> Mistake {
  require @earlier < @later < patterns.size
  claim result.line == patterns[@later].line
  spec first = patterns[@earlier]
  claim result.message.starts_with(
    "'{patterns[@later].name}' overlaps '{first.name}' on line {first.line},"
  )
  claim result.message.ends_with("both match {show_word(@word)}")

  earlier = patterns[@earlier]
  later = patterns[@later]
  why = if earlier.encoding == later.encoding {
    "they have the same fixed bits"
  } else {
    "neither lies inside the other"
  }

  pair = "'{later.name}' overlaps '{earlier.name}' on line {earlier.line}"
  Mistake { line: later.line, message: "{pair}, and {why}: both match {show_word(@word)}" }
}
