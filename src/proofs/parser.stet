// A pattern that's built one bit at a time agrees with the part of its line that has been read.
part of parser

proof fn one_more_fixed_bit(before: Encoding, after: Encoding, bits: [Written], at: Int) {
  require 0 <= at < bits.size <= 16, syntax.has_fixed_bits(before, bits[..at])
  require after
    == if bits[at] is :zero | :one { before.with_bit(15 - at, bits[at] is :one) } else { before }
  claim syntax.has_fixed_bits(after, bits[..at + 1])
}

spec fn has_name(fields: [Field], name: [u8]) -> Bool {
  any field in fields { field.name == name }
}

spec fn has_value_bit(fields: [Field], name: [u8], position: Int) -> Bool {
  any field in fields {
    field.name == name and any bit in field.bits { bit.value_bit == position }
  }
}

spec fn has_added(before: [Field], after: [Field], name: [u8], bit: FieldBit) -> Bool {
  at = before.find_where(field => field.name == name) else before.size
  after.size == max(before.size, at + 1)
    and after[at].name == name
    and after[at].is_signed == (at < before.size and before[at].is_signed)
    and after[at].adjustment == (if at < before.size { before[at].adjustment } else { 0 })
    and after[at].bits == (if at < before.size { before[at].bits + [bit] } else { [bit] })
    and every other in 0..before.size { other == at or after[other] == before[other] }
}

spec fn has_marked(before: [Field], after: [Field], names: [List<u8>]) -> Bool {
  after.size == before.size and every at, field in before {
    after[at].name == field.name
      and after[at].bits == field.bits
      and after[at].is_signed == (field.is_signed or names.has(field.name))
      and after[at].adjustment == field.adjustment
  }
}

spec fn has_adjusted(before: [Field], after: [Field], words: [List<u8>]) -> Bool {
  after.size == before.size and every at, field in before {
    after[at].name == field.name
      and after[at].bits == field.bits
      and after[at].is_signed == field.is_signed
      and syntax.is_adjusted_as(after[at], words)
  }
}

proof fn fields_have_the_names(fields: [Field], bits: [Written]) {
  require syntax.has_field_bits(fields, bits)
  claim every name: Text { has_name(fields, name) == syntax.has_field(bits, name) }
}

// The keys are the constants of the readable lines among the first `count`.
spec fn has_constants(by_constant: Map<Text, Size>, lines: [List<u8>], count: Int) -> Bool {
  every key: Text {
    by_constant.has(key) == any line in 1..count + 1 {
      syntax.is_readable(lines, line)
        and syntax.constant_of(syntax.line_at(lines, line).layout.name) == key
    }
  }
}

proof fn every_line_is_used(patterns: [Pattern], lines: [List<u8>]) {
  spec numbers = range_list(1, lines.size + 1)

  require every line in 1..lines.size + 1 { not syntax.is_mistaken(lines, line) }
  require patterns.map(each => each.line) == numbers.filter(line => syntax.is_usable(lines, line))
  require every each in patterns { syntax.line_at(lines, each.line).describes(each) }

  claim patterns.map(each => each.line) == numbers.filter(line => not syntax.is_blank(lines, line))
  claim patterns.all_distinct(each => syntax.constant_of(each.name))

  filter_same(
    numbers,
    line => syntax.is_usable(lines, line),
    line => not syntax.is_blank(lines, line),
  )
  prove every at, each in patterns {
    each.line == patterns.map(one => one.line)[at]
      and each.line >= 1
      and syntax.is_usable(lines, each.line)
  }
}

proof fn described_bits_have_one_owner(line: syntax.Line, pattern: Pattern) {
  require line.describes(pattern)
  claim pattern.has_one_owner_per_bit()
}

proof fn described_conditions_test_own_fields(line: syntax.Line, pattern: Pattern) {
  require line.describes(pattern)
  claim pattern.tests_own_fields()
}

spec fn names_of(fields: [Field]) -> List<List<u8>> { fields.map(field => field.name) }

proof fn has_same_bits(ours: [Field], theirs: [Field], bits: [Written], a: Field, b: Field) {
  require syntax.has_field_bits(ours, bits), syntax.has_field_bits(theirs, bits)
  require ours.has(a), theirs.has(b), a.name == b.name
  claim every bit in a.bits { b.bits.has(bit) }
}

spec fn have_same_values(ours: [Field], theirs: [Field]) -> Bool {
  every a in ours {
    every b in theirs {
      if a.name == b.name {
        every word: u16 { a.value(word) == b.value(word) }
      }
    }
  }
}

proof fn same_layout(layout: syntax.Layout, ours: Pattern, theirs: Pattern) {
  require layout.describes(ours), layout.describes(theirs)
  claim ours.encoding == theirs.encoding and have_same_values(ours.fields, theirs.fields)
  claim every a in ours.fields { has_name(theirs.fields, a.name) }

  spec bits = syntax.written_in_all(layout.parts)
  fields_have_the_names(ours.fields, bits)
  fields_have_the_names(theirs.fields, bits)
  prove every a in ours.fields {
    every b in theirs.fields {
      every word: u16 {
        if a.name == b.name { a.value(word) == b.value(word) }
      }
    }
  } by {
    has_same_bits(ours.fields, theirs.fields, bits, a, b)
    has_same_bits(theirs.fields, ours.fields, bits, b, a)
    same_bits_same_value(a, b, word)
  }
}

// A line may describe several patterns, which list the bits of their fields in different orders.
proof fn same_line_same_words(line: syntax.Line, ours: Pattern, theirs: Pattern) {
  require line.describes(ours), line.describes(theirs), ours.has_useful_conditions()
  claim theirs.has_useful_conditions()

  same_layout(line.layout, ours, theirs)
  same_layout(line.layout, theirs, ours)
  prove ours.conditions.size == theirs.conditions.size
  prove every at, each in ours.conditions {
    every word: u16 { each.holds(word) == theirs.conditions[at].holds(word) }
  } by {
    spec other = theirs.conditions[at]
    prove each.comparison == other.comparison
    prove each.left.value(word) == other.left.value(word)
    prove each.right.value(word) == other.right.value(word)
  }

  prove every word: u16 { ours.matches(word) == theirs.matches(word) }
}

// The fields have just the layout's names, so a clause's words can be judged against either.
proof fn has_the_layouts_names(fields: [Field], layout: syntax.Layout, words: [List<u8>]) {
  spec bits = syntax.written_in_all(layout.parts)

  require syntax.has_field_bits(fields, bits)

  claim syntax.are_adjustments(words, names_of(fields))
    == syntax.are_adjustments(words, layout.field_names())
  claim syntax.are_conditions(words, names_of(fields))
    == syntax.are_conditions(words, layout.field_names())

  prove every name in names_of(fields) { layout.field_names().has(name) } by {
    prove syntax.has_field(bits, name)
  }

  prove every name in layout.field_names() { names_of(fields).has(name) }
}
