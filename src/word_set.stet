// The words that a pattern matches, worked out once so that patterns are quick to compare.
part proofs/word_set

import bitset { BitSet }
import ./encoding { Encoding, inner_fixes_more, word_count }
import ./pattern { Pattern }

pub type WordSet {
  pub readonly hull: Encoding,  // Every bit on which all of the words agree.
  members: BitSet?,             // This is none if the set has every word of its hull.
  pub readonly rank: Size,      // A set that lies strictly inside another has a higher rank.
}
  claim is_hull(@hull, @members)
  claim @rank == rank_of(@hull, @members)

pub spec fn WordSet.is_of(self, pattern: Pattern) -> Bool {
  every word: u16 { @has(word) == pattern.matches(word) }
}

pub fn WordSet.new(pattern: Pattern) -> WordSet {
  proved require pattern.has_a_word()
  claim result.is_of(pattern)

  if pattern.conditions.is_empty() { return WordSet.whole(pattern.encoding) }

  // The steps here spare the proof a long search.
  words = pattern.encoding.words().filter(word => pattern.matches(word))
  prove every word: u16 { words.has(word) == pattern.matches(word) }
  hull = hull_of(words)
  var members = BitSet.new()
  for done, word in words {
    invariant every number: Int {
      members.has(number) == any each in words[..done] { each == number }
    }

    members.add(word)
  }

  prove every word: u16 { members.has(word) == pattern.matches(word) }
  if hull.words().all(word => members.has(word)) { return WordSet.whole(hull) }

  WordSet { hull, members, rank: hull.mask.count_ones() * rank_step + count_missing(members) }
}

// One more fixed bit outranks any number of missing words.
const rank_step = word_count + 1

fn WordSet.whole(hull: Encoding) -> WordSet {
  claim every word: u16 { result.has(word) == hull.matches(word) }

  WordSet { hull, members: none, rank: hull.mask.count_ones() * rank_step }
}

fn hull_of(words: [u16]) -> Encoding {
  require words.size > 0
  claim every word in words { result.matches(word) }
  claim every outer: Encoding {
    if every word in words { outer.matches(word) } { result.is_within(outer) }
  }

  var mask: u16 = 0xFFFF
  for word in words { mask &= ~(word ^ words[0]) }
  Encoding { mask, bits: words[0] & mask }
}

fn count_missing(members: BitSet) -> Int {
  claim result == missing_from(members)

  var missing = 0
  for word in 0..word_count {
    if not members.has(word) { missing += 1 }
  }

  missing
}

pub fn WordSet.has(self, word: u16) -> Bool {
  if @members is some(members) { members.has(word) } else { @hull.matches(word) }
}

// Some words of its hull aren't in it, so it can't be told by its bits alone.
pub fn WordSet.has_holes(self) -> Bool { @members is not none }

pub spec fn WordSet.lies_within(self, outer: WordSet) -> Bool {
  every word: u16 {
    if @has(word) { outer.has(word) }
  }
}

pub fn WordSet.is_within(self, outer: WordSet) -> Bool {
  claim result == @lies_within(outer)

  if not @hull.is_within(outer.hull) { return false }
  allowed = outer.members else return true
  members = @members else return @hull.words().all(word => allowed.has(word))
  allowed.has_all(members)
}

pub fn WordSet.meets(self, other: WordSet) -> Bool {
  claim result == any word: u16 { @has(word) and other.has(word) }

  if @members is some(mine) and other.members is some(theirs) { return mine.has_any(theirs) }
  @lowest_shared(other) is not none
}

pub fn WordSet.lowest_shared(self, other: WordSet) -> u16? {
  claim if result is some(word) { @has(word) and other.has(word) }
  claim every word: u16 {
    if @has(word) and other.has(word) { result is some(lowest) and lowest <= word }
  }

  lowest = try @hull.shared_word(other.hull)
  if @has(lowest) and other.has(lowest) { return lowest }
  in_both_hulls = Encoding { mask: @hull.mask | other.hull.mask, bits: lowest }
  prove every word: u16 {
    if @hull.matches(word) and other.hull.matches(word) { in_both_hulls.matches(word) }
  }

  shared = in_both_hulls.words().filter(word => @has(word) and other.has(word))
  prove every word: u16 { shared.has(word) == (@has(word) and other.has(word)) }
  shared.min()
}

// The word sets of a list of patterns, in the same order.
pub type WordSets {
  pub readonly sets: List<WordSet>,
  pub readonly hulls: List<Encoding>,  // Packed together, these are quicker to scan than the sets.
}
  claim @hulls == @sets.map(each => each.hull)

pub spec fn WordSets.are_of(self, patterns: [Pattern]) -> Bool {
  @sets.size == patterns.size and every at, pattern in patterns { @sets[at].is_of(pattern) }
}

pub fn WordSets.new(patterns: [Pattern]) -> WordSets {
  proved require every each in patterns { each.has_a_word() }
  claim result.are_of(patterns)

  sets = patterns.map(each => WordSet(each))
  hulls = sets.map(each => each.hull)
  WordSets { sets, hulls }
}

pub spec fn is_in_any(sets: [WordSet], word: u16) -> Bool {
  any each in sets { each.has(word) }
}

pub spec fn is_matched(encodings: [Encoding], word: u16) -> Bool {
  any each in encodings { each.matches(word) }
}

pub fn WordSets.any_has(self, word: u16) -> Bool {
  claim result == is_in_any(@sets, word)

  first = first_match(@hulls, word) else return false
  any at in first..@hulls.size { @hulls[at].matches(word) and @sets[at].has(word) }
}

// Nearly all the time for a large set is spent here, so it tests many hulls at once.
pub simd fn first_match(hulls: [Encoding], word: u16) -> Size? {
  for at, hull in hulls {
    if hull.matches(word) { return at }
  }

  none
}

// Returns encodings, which may overlap, that match just the words of these sets. The words of the
// sets that have holes get one each.
pub fn WordSets.as_encodings(self) -> List<Encoding> {
  claim every word: u16 { is_matched(result, word) == is_in_any(@sets, word) }

  var encodings = List<Encoding>(), singles = BitSet.new()
  for done, each in @sets {
    invariant every word: u16 {
      (singles.has(word) or is_matched(encodings, word)) == is_in_any(@sets[..done], word)
    }

    if each.members is some(members) { singles.add_all(members) } else { encodings.push(each.hull) }
  }

  encodings + one_each(singles)
}

fn one_each(words: BitSet) -> List<Encoding> {
  claim every word: u16 { is_matched(result, word) == words.has(word) }

  var encodings = List<Encoding>()
  for number in 0..word_count {
    invariant every word: u16 {
      is_matched(encodings, word) == (word < number and words.has(word))
    }

    if words.has(number) { encodings.push(Encoding { mask: 0xFFFF, bits: u16(number) }) }
  }

  encodings
}
