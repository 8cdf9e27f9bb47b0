// The rule for overlaps: two patterns may share a word only if one lies strictly inside the other.
import ./encoding { show_word }
import ./pattern { Mistake, Pattern, Rejected }
import ./word_set { WordSet, WordSets, inner_ranks_higher }

spec fn are_disjoint(a: Pattern, b: Pattern) -> Bool {
  every word: u16 { not (a.matches(word) and b.matches(word)) }
}

spec fn lies_within(inner: Pattern, outer: Pattern) -> Bool {
  opaque
  every word: u16 {
    if inner.matches(word) { outer.matches(word) }
  }
}

pub spec fn lies_strictly_inside(inner: Pattern, outer: Pattern) -> Bool {
  lies_within(inner, outer) and not lies_within(outer, inner)
}

pub spec fn can_coexist(a: Pattern, b: Pattern) -> Bool {
  opaque
  are_disjoint(a, b) or lies_strictly_inside(a, b) or lies_strictly_inside(b, a)
}

pub spec fn all_coexist(patterns: [Pattern]) -> Bool {
  every later in 0..patterns.size {
    every earlier in 0..later { can_coexist(patterns[earlier], patterns[later]) }
  }
}

// The word is illegal if no pattern matches it. Otherwise the answer is a pattern that matches it,
// and that lies strictly inside every other one that does.
pub spec fn is_right_answer(patterns: [Pattern], word: u16, answer: Size?) -> Bool {
  at = answer else return every each in patterns { not each.matches(word) }
  at < patterns.size and patterns[at].matches(word) and every other in 0..patterns.size {
    if other != at and patterns[other].matches(word) {
      lies_strictly_inside(patterns[at], patterns[other])
    }
  }
}

// Patterns that follow the rule, so that no word is ambiguous.
pub type InstructionSet { pub readonly patterns: List<Pattern>, pub readonly words: WordSets }
  claim all_coexist(@patterns)
  claim @words.are_of(@patterns)

// Of two patterns that share a word, the one with the higher rank is the special case.
pub proof fn ranks_follow_nesting(set: InstructionSet, a: Int, b: Int, word: u16) {
  require 0 <= a < set.patterns.size, 0 <= b < set.patterns.size, a != b
  require set.patterns[a].matches(word), set.patterns[b].matches(word)
  claim lies_strictly_inside(set.patterns[a], set.patterns[b])
    == (set.words.sets[a].rank > set.words.sets[b].rank)
  claim set.words.sets[a].rank != set.words.sets[b].rank
  claim if set.words.sets[a].rank > set.words.sets[b].rank {
    set.words.sets[b].hull.mask & ~set.words.sets[a].hull.mask == 0
  }

  prove can_coexist(set.patterns[min(a, b)], set.patterns[max(a, b)])
  prove set.words.sets[a].is_of(set.patterns[a]) and set.words.sets[b].is_of(set.patterns[b])
  prove set.words.sets[a].lies_within(set.words.sets[b])
    == lies_within(set.patterns[a], set.patterns[b])
  prove set.words.sets[b].lies_within(set.words.sets[a])
    == lies_within(set.patterns[b], set.patterns[a])

  if lies_strictly_inside(set.patterns[a], set.patterns[b]) {
    inner_ranks_higher(set.words.sets[a], set.words.sets[b])
  } else {
    inner_ranks_higher(set.words.sets[b], set.words.sets[a])
  }
}

pub fn InstructionSet.new(patterns: [Pattern]) -> InstructionSet {
  proved require every each in patterns { each.has_a_word() }
  claim succeeds == all_coexist(patterns)
  claim if succeeds { result.patterns == patterns }
  claim if fails Rejected { mistakes } {
    overlaps = find_overlaps(patterns, WordSets(patterns))
    are_all_the_overlaps(overlaps, patterns)
      and mistakes.size == overlaps.size
      and every at, overlap in overlaps { mistakes[at] == overlap.as_mistake(patterns) }
  }

  claim never panics
  claim terminates

  words = WordSets(patterns)
  overlaps = find_overlaps(patterns, words)
  if not overlaps.is_empty() {
    fail Rejected { mistakes: overlaps.map(overlap => overlap.as_mistake(patterns)) }
  }

  InstructionSet { patterns, words }
}

// Two patterns that break the rule, by their indexes, and a word that both match.
data Overlap { earlier: Size, later: Size, word: u16, is_same_set: Bool }

spec fn clashes_with_any(pattern: Pattern, others: [Pattern]) -> Bool {
  any other in others { not can_coexist(other, pattern) }
}

spec fn is_lowest_shared(lowest: u16, a: Pattern, b: Pattern) -> Bool {
  opaque
  a.matches(lowest) and b.matches(lowest) and every word: u16 {
    if a.matches(word) and b.matches(word) { lowest <= word }
  }
}

// It names the first pattern that the later one clashes with, and the lowest word that they share.
spec fn Overlap.is_first(self, patterns: [Pattern]) -> Bool {
  @earlier < @later < patterns.size
    and not can_coexist(patterns[@earlier], patterns[@later])
    and not clashes_with_any(patterns[@later], patterns[..@earlier])
    and is_lowest_shared(@word, patterns[@earlier], patterns[@later])
    and @is_same_set == lies_within(patterns[@earlier], patterns[@later])
}

// There's one for each pattern that clashes with any above it, in the order of the patterns.
spec fn are_all_the_overlaps(overlaps: [Overlap], patterns: [Pattern]) -> Bool {
  (every overlap in overlaps { overlap.is_first(patterns) })
    and (every at in 1..overlaps.size { overlaps[at - 1].later < overlaps[at].later })
    and every later, pattern in patterns {
      if clashes_with_any(pattern, patterns[..later]) { overlaps.any(each => each.later == later) }
    }
}

fn find_overlaps(patterns: [Pattern], words: WordSets) -> List<Overlap> {
  proved require words.are_of(patterns)
  claim result.is_empty() == all_coexist(patterns)
  claim are_all_the_overlaps(result, patterns)

  var overlaps = List<Overlap>()
  for later, hull in words.hulls {
    // The overlaps so far are for the patterns above this one.
    invariant every overlap in overlaps { overlap.later < later }

    // They're in order.
    invariant every at in 1..overlaps.size { overlaps[at - 1].later < overlaps[at].later }

    // Each of those patterns that clashes has one.
    invariant every at in 0..later {
      if clashes_with_any(patterns[at], patterns[..at]) { overlaps.any(each => each.later == at) }
    }

    for earlier in 0..later {
      invariant not clashes_with_any(patterns[later], patterns[..earlier])

      if words.hulls[earlier].shared_word(hull) is none {
        proof hulls_keep_apart(
          words.sets[earlier],
          words.sets[later],
          patterns[earlier],
          patterns[later],
        )
        continue
      }

      overlaps.push(overlap_of(earlier, later, patterns, words) else continue)
      break
    }
  }

  overlaps
}

proof fn hulls_keep_apart(a_words: WordSet, b_words: WordSet, a: Pattern, b: Pattern) {
  require a_words.is_of(a), b_words.is_of(b), a_words.hull.shared_word(b_words.hull) is none
  claim can_coexist(a, b)
}

fn overlap_of(earlier: Size, later: Size, patterns: [Pattern], words: WordSets) -> Overlap? {
  proved require earlier < later < patterns.size and words.are_of(patterns)
  claim (result is none) == can_coexist(patterns[earlier], patterns[later])
  claim if result is some(found) {
    found.earlier == earlier
      and found.later == later
      and is_lowest_shared(found.word, patterns[earlier], patterns[later])
      and found.is_same_set == lies_within(patterns[earlier], patterns[later])
  }

  a = words.sets[earlier]
  b = words.sets[later]
  prove a.is_of(patterns[earlier]) and b.is_of(patterns[later])
  is_within = a.is_within(b)
  if is_within != b.is_within(a) or not a.meets(b) { return none }
  Overlap { earlier, later, word: try a.lowest_shared(b), is_same_set: is_within }
}

fn Overlap.as_mistake(self, patterns: [Pattern]) -> Mistake {
  require @earlier < @later < patterns.size
  claim result.line == patterns[@later].line
  spec first = patterns[@earlier]
  claim result.message.starts_with(
    "'{patterns[@later].name}' overlaps '{first.name}' on line {first.line},"
  )
  claim result.message.ends_with("both match {show_word(@word)}")

  earlier = patterns[@earlier]
  later = patterns[@later]
  why = if not @is_same_set {
    "neither lies inside the other"
  } else if earlier.conditions.is_empty() and later.conditions.is_empty() {
    "they have the same fixed bits"
  } else {
    "they match the very same words"
  }

  pair = "'{later.name}' overlaps '{earlier.name}' on line {earlier.line}"
  Mistake { line: later.line, message: "{pair}, and {why}: both match {show_word(@word)}" }
}
