// Facts about the bits of encodings.
part of encoding

// It's a setting of the group that the encoding allows, and its free bits from `limit` up are 0.
spec fn Encoding.is_setting(self, bits: u16, group: u16, limit: Int) -> Bool {
  require 0 <= limit <= word_size

  bits & ~group == 0 and @agrees(bits, group) and u32(bits & ~@mask) >> limit == 0
}

proof fn one_more_free_bit(each: Encoding, bits: u16, group: u16, bit: WordBit) {
  spec place = (u16(1) << bit) & group & ~each.mask
  claim each.is_setting(bits, group, bit + 1) == each.is_setting(bits & ~place, group, bit) by bits
  claim if each.is_setting(bits, group, bit) {
    each.is_setting(bits, group, bit + 1) and each.is_setting(bits | place, group, bit + 1)
  } by bits

  claim bits == bits & ~place or bits == (bits & ~place) | place by bits
}

// A special case fixes more bits than any pattern that it lies strictly inside.
pub proof fn inner_fixes_more(inner: Encoding, outer: Encoding) {
  require lies_within(inner, outer), not lies_within(outer, inner)
  claim inner.mask.count_ones() > outer.mask.count_ones()

  prove inner.is_within(outer) and not outer.is_within(inner)
  prove outer.mask & ~inner.mask == 0 and outer.mask != inner.mask
}
