// A set that lies inside another fixes at least the same bits, and misses more words.
part of word_set

// The members, if there are any, are words of the hull, and no smaller encoding has them all.
spec fn is_hull(hull: Encoding, members: BitSet?) -> Bool {
  set = members else return true
  (every number: Int {
    if set.has(number) { 0 <= number < word_count and hull.matches(u16(number)) }
  })
    and every outer: Encoding {
      if every word: u16 {
        if set.has(word) { outer.matches(word) }
      } {
        hull.is_within(outer)
      }
    }
}

spec fn missing_from(members: BitSet) -> Int {
  range_list(0, word_count).count(word => not members.has(word))
}

spec fn rank_of(hull: Encoding, members: BitSet?) -> Int {
  hull.mask.count_ones() * rank_step + if members is some(set) { missing_from(set) } else { 0 }
}

proof fn inner_misses_more(inner: BitSet, outer: BitSet, extra: Int, limit: Int) {
  require limit >= 0, extra >= 0, outer.has(extra), not inner.has(extra)
  require every number in 0..limit {
    if inner.has(number) { outer.has(number) }
  }

  claim range_list(0, limit).count(word => not inner.has(word))
    >= range_list(0, limit).count(word => not outer.has(word)) + Int(extra < limit)

  if limit > 0 { inner_misses_more(inner, outer, extra, limit - 1) }
}

proof fn holes_rank_higher(inner: WordSet, outer: WordSet, extra: u16) {
  require inner.hull == outer.hull, inner.lies_within(outer), outer.has(extra), not inner.has(extra)
  claim inner.rank > outer.rank

  if inner.members is some(members) {
    prove range_list(0, word_count)[extra] == extra
    if outer.members is some(others) { inner_misses_more(members, others, extra, word_count) }
  }
}

proof fn hulls_nest(inner: WordSet, outer: WordSet) {
  require inner.lies_within(outer)
  claim inner.hull.is_within(outer.hull)
}

pub proof fn inner_ranks_higher(inner: WordSet, outer: WordSet) {
  require inner.lies_within(outer), not outer.lies_within(inner)
  claim inner.rank > outer.rank and outer.hull.mask & ~inner.hull.mask == 0

  hulls_nest(inner, outer)
  if outer.hull.is_within(inner.hull) {
    prove inner.hull == outer.hull
    prove every word: u16 {
      if outer.has(word) and not inner.has(word) { inner.rank > outer.rank }
    } by {
      holes_rank_higher(inner, outer, word)
    }
  } else {
    inner_fixes_more(inner.hull, outer.hull)
  }
}
