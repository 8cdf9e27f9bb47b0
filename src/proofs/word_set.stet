// A set that lies inside another fixes at least the same bits, and misses more words.
part of word_set

// The members, if there are any, are words of the hull, and no smaller encoding has them all.
spec fn is_hull(hull: Encoding, members: BitSet?) -> Bool {
  set = members else return true
  (every number: Int {
    if set.has(number) { 0 <= number < word_count and hull.matches(u16(number)) }
  })
    and every outer: Encoding {
      if every word: u16 {
        if set.has(word) { outer.matches(word) }
      } {
        hull.is_within(outer)
      }
    }
}

spec fn missing_from(members: BitSet) -> Int {
  range_list(0, word_count).count(word => not members.has(word))
}

spec fn rank_of(hull: Encoding, members: BitSet?) -> Int {
  hull.mask.count_ones() * rank_step + if members is some(set) { missing_from(set) } else { 0 }
}

pub proof fn inner_ranks_higher(inner: WordSet, outer: WordSet) {
  require inner.is_within(outer), not outer.is_within(inner)
  claim inner.rank > outer.rank and outer.hull.mask & ~inner.hull.mask == 0

  if not outer.hull.is_within(inner.hull) { inner_fixes_more(inner.hull, outer.hull) }
}
