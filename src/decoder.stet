// A generated decoder, and the check of every word against the original patterns.
import ./encoding { word_count }
import ./extractor { Extractor }
import ./field { Field }
import ./instruction_set {
  InstructionSet, is_right_answer, lies_strictly_inside, ranks_follow_nesting,
}
import ./pattern { Pattern }
import ./switch_tree { Node }
import ./word_set { first_match }

spec fn are_right_fields(fields: [Field], word: u16, extractors: [Extractor]) -> Bool {
  extractors.size == fields.size and every at in 0..fields.size {
    extractors[at].name == fields[at].name and extractors[at].apply(word) == fields[at].value(word)
  }
}

spec fn decodes_right(
  patterns: [Pattern],
  tree: Node,
  extractors: [List<Extractor>],
  word: u16,
) -> Bool {
  answer = tree.answer_for(word)
  extractors.size == patterns.size
    and is_right_answer(patterns, word, answer)
    and if answer is some(at) { are_right_fields(patterns[at].fields, word, extractors[at]) }
}

// Only the check can make one of these, so nothing that's unchecked can be written out.
pub type Decoder {
  pub readonly patterns: List<Pattern>,
  pub readonly tree: Node,
  pub readonly extractors: List<List<Extractor>>,  // One list for each pattern.
}
  claim every word: u16 { decodes_right(@patterns, @tree, @extractors, word) }

// The value that these extractors give the field with this name.
spec fn decoded(extractors: [Extractor], name: [u8], word: u16) -> Int? {
  at = try extractors.find_where(each => each.name == name)
  extractors[at].apply(word)
}

// No word decodes to a pattern unless its conditions are true of the values that come with it.
pub proof fn conditions_hold_as_decoded(decoder: Decoder, word: u16, at: Size) {
  require at < decoder.patterns.size and decoder.patterns[at].tests_own_fields()
  require decoder.tree.answer_for(word) == at
  claim at < decoder.extractors.size and every condition in decoder.patterns[at].conditions {
    other: Int? = match condition.right {
      :number(number) => number
      :field(field) => decoded(decoder.extractors[at], field.name, word)
    }

    decoded(decoder.extractors[at], condition.left.name, word) is some(left)
      and other is some(right)
      and condition.comparison.holds(left, right)
  }

  prove decodes_right(decoder.patterns, decoder.tree, decoder.extractors, word)
  prove every field in decoder.patterns[at].fields {
    decoded(decoder.extractors[at], field.name, word) == field.value(word)
  }
}

// The generator made a decoder that gets this word wrong. That's a bug here, and not in the
// patterns.
pub data FailedCheck { word: u16 }

pub fn generate(set: InstructionSet) -> Decoder {
  claim succeeds and result.patterns == set.patterns
  claim check_every_word returned _  // It always passes, but SPEC.md asks for it on every run.
  claim never panics except ["deep recursion"]
  claim terminates

  extractors = set.patterns.map(each => each.fields.map(field => Extractor(field)))
  check_every_word(set, switch_tree.build(set), extractors)
}

// Each of its words also matches one of its special cases.
pub spec fn is_covered(general: Pattern, patterns: [Pattern]) -> Bool {
  every word: u16 {
    if general.matches(word) {
      any special in patterns {
        special.matches(word) and lies_strictly_inside(special, general)
      }
    }
  }
}

pub proof fn covered_means_never_chosen(decoder: Decoder) {
  claim every at, each in decoder.patterns {
    is_covered(each, decoder.patterns) == every word: u16 { decoder.tree.answer_for(word) != at }
  }
}

// Returns the patterns that no word decodes to, because their special cases cover them entirely.
pub fn Decoder.hidden_patterns(self) -> List<Pattern> {
  claim result == @patterns.filter(each => is_covered(each, @patterns))
  claim never panics except ["deep recursion"]
  claim terminates

  var is_chosen = List.filled(@patterns.size, false)
  for word in 0..word_count {
    invariant every at in 0..@patterns.size {
      is_chosen[at] == any done: u16 { done < word and @tree.answer_for(done) == at }
    }

    if @tree.identify(u16(word)) is some(at) { is_chosen[at] = true }
  }

  proof covered_means_never_chosen(self)

  var hidden = List<Pattern>()
  for at, each in @patterns {
    if not is_chosen[at] { hidden.push(each) }
  }

  hidden
}

fn check_every_word(
  set: InstructionSet,
  take tree: Node,
  take extractors: List<List<Extractor>>,
) -> Decoder {
  require extractors.size == set.patterns.size
  claim succeeds == every word: u16 { decodes_right(set.patterns, old tree, old extractors, word) }
  claim if succeeds { result.patterns == set.patterns }

  for number in 0..word_count {
    word = u16(number)
    answer = tree.identify(word)
    if not check_answer(set, word, answer) { fail FailedCheck { word } }
    if answer is some(at) and not check_fields(set.patterns[at].fields, word, extractors[at]) {
      fail FailedCheck { word }
    }
  }

  Decoder { patterns: set.patterns, tree, extractors }
}

fn check_answer(set: InstructionSet, word: u16, answer: Size?) -> Bool {
  claim result == is_right_answer(set.patterns, word, answer)

  at = answer else return not set.words.any_has(word)
  sets = set.words.sets
  hulls = set.words.hulls
  chosen = sets.get(at) else return false
  if not chosen.has(word) { return false }

  prove every index, each in set.patterns {
    each.matches(word) == (hulls[index].matches(word) and sets[index].has(word))
  }

  var from = 0
  while first_match(hulls[from..], word) is some(offset) {
    invariant from <= hulls.size and every done in 0..from {
      if done != at and set.patterns[done].matches(word) {
        lies_strictly_inside(set.patterns[at], set.patterns[done])
      }
    }

    other = from + offset
    from = other + 1
    if other != at and sets[other].has(word) {
      proof ranks_follow_nesting(set, at, other, word)
      if sets[other].rank >= chosen.rank { return false }
    }
  }

  true
}

fn check_fields(fields: [Field], word: u16, extractors: [Extractor]) -> Bool {
  claim result == are_right_fields(fields, word, extractors)

  if extractors.size != fields.size { return false }
  for at, field in fields {
    extractor = extractors[at]
    if extractor.name != field.name or extractor.apply(word) != field.value(word) { return false }
  }

  true
}
