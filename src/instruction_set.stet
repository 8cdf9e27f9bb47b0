// The rule for overlaps: two patterns may share a word only if one lies strictly inside the other.
import ./encoding { Encoding, lies_within, show_word }
import ./pattern { Mistake, Pattern, Rejected }

spec fn are_disjoint(a: Encoding, b: Encoding) -> Bool {
  every word: u16 { not (a.matches(word) and b.matches(word)) }
}

pub spec fn lies_strictly_inside(inner: Encoding, outer: Encoding) -> Bool {
  lies_within(inner, outer) and not lies_within(outer, inner)
}

pub spec fn can_coexist(a: Encoding, b: Encoding) -> Bool {
  are_disjoint(a, b) or lies_strictly_inside(a, b) or lies_strictly_inside(b, a)
}

pub spec fn all_coexist(patterns: [Pattern]) -> Bool {
  every later in 0..patterns.size {
    every earlier in 0..later {
      can_coexist(patterns[earlier].encoding, patterns[later].encoding)
    }
  }
}

// Patterns that follow the rule, so that no word is ambiguous.
pub type InstructionSet { pub readonly patterns: List<Pattern> }
  claim all_coexist(@patterns)

pub fn InstructionSet.new(patterns: [Pattern]) -> InstructionSet {
  claim succeeds == all_coexist(patterns)
  claim if succeeds { result.patterns == patterns }

  overlaps = find_overlaps(patterns)
  if not overlaps.is_empty() {
    fail Rejected { mistakes: overlaps.map(overlap => overlap.as_mistake(patterns)) }
  }

  InstructionSet { patterns }
}

// Two patterns that break the rule, by their indexes, and a word that both match.
data Overlap { earlier: Size, later: Size, word: u16 }

spec fn Overlap.is_real(self, patterns: [Pattern]) -> Bool {
  @earlier < @later < patterns.size
    and not can_coexist(patterns[@earlier].encoding, patterns[@later].encoding)
    and patterns[@earlier].encoding.matches(@word)
    and patterns[@later].encoding.matches(@word)
}

// Pairs each pattern with the first one above it that it clashes with, if there is one.
fn find_overlaps(patterns: [Pattern]) -> List<Overlap> {
  claim result.is_empty() == all_coexist(patterns)
  claim every overlap in result { overlap.is_real(patterns) }

  encodings = patterns.map(each => each.encoding)  // Packed together, these are quicker to scan.
  var overlaps = List<Overlap>()
  for later, encoding in encodings {
    for earlier in 0..later {
      word = ambiguous_word(encodings[earlier], encoding) else continue
      overlaps.push(Overlap { earlier, later, word })
      break
    }
  }

  overlaps
}

fn ambiguous_word(a: Encoding, b: Encoding) -> u16? {
  claim (result is none) == can_coexist(a, b)
  claim if result is some(word) { a.matches(word) and b.matches(word) }

  word = try a.shared_word(b)
  if a.is_within(b) == b.is_within(a) { word } else { none }
}

fn Overlap.as_mistake(self, patterns: [Pattern]) -> Mistake {
  earlier = patterns[@earlier]
  later = patterns[@later]
  why = if earlier.encoding == later.encoding {
    "they have the same fixed bits"
  } else {
    "neither lies inside the other"
  }

  pair = "'{later.name}' overlaps '{earlier.name}' on line {earlier.line}"
  Mistake { line: later.line, message: "{pair}, and {why}: both match {show_word(@word)}" }
}
