// A pattern that's built one bit at a time agrees with the part of its line that has been read.
part of parser

proof fn one_more_fixed_bit(before: Encoding, after: Encoding, bits: [Written], at: Int) {
  require 0 <= at < bits.size <= 16, syntax.has_fixed_bits(before, bits[..at])
  require after
    == if bits[at] is :zero | :one { before.with_bit(15 - at, bits[at] is :one) } else { before }
  claim syntax.has_fixed_bits(after, bits[..at + 1])
}

spec fn has_name(fields: [Field], name: [u8]) -> Bool {
  any field in fields { field.name == name }
}

spec fn has_value_bit(fields: [Field], name: [u8], position: Int) -> Bool {
  any field in fields {
    field.name == name and any bit in field.bits { bit.value_bit == position }
  }
}

spec fn has_added(before: [Field], after: [Field], name: [u8], bit: FieldBit) -> Bool {
  at = before.find_where(field => field.name == name) else before.size
  after.size == max(before.size, at + 1)
    and after[at].name == name
    and after[at].is_signed == (at < before.size and before[at].is_signed)
    and after[at].bits == (if at < before.size { before[at].bits + [bit] } else { [bit] })
    and every other in 0..before.size { other == at or after[other] == before[other] }
}

spec fn has_marked(before: [Field], after: [Field], names: [List<u8>]) -> Bool {
  after.size == before.size and every at, field in before {
    after[at].name == field.name
      and after[at].bits == field.bits
      and after[at].is_signed == (field.is_signed or names.has(field.name))
  }
}

proof fn fields_have_the_names(fields: [Field], bits: [Written]) {
  require syntax.has_field_bits(fields, bits)
  claim every name: Text { has_name(fields, name) == syntax.has_field(bits, name) }
}

proof fn signs_change_no_bit(before: [Field], after: [Field], bits: [Written]) {
  require syntax.has_field_bits(before, bits), after.size == before.size
  require every at, field in before {
    after[at].name == field.name and after[at].bits == field.bits
  }

  claim syntax.has_field_bits(after, bits)
}

// The keys are the constants of the readable lines among the first `count`.
spec fn has_constants(by_constant: Map<Text, Size>, lines: [List<u8>], count: Int) -> Bool {
  every key: Text {
    by_constant.has(key) == any line in 1..count + 1 {
      syntax.is_readable(lines, line)
        and syntax.constant_of(syntax.line_at(lines, line).layout.name) == key
    }
  }
}

proof fn every_line_is_used(patterns: [Pattern], lines: [List<u8>]) {
  spec numbers = range_list(1, lines.size + 1)

  require every line in 1..lines.size + 1 { not syntax.is_mistaken(lines, line) }
  require patterns.map(each => each.line) == numbers.filter(line => syntax.is_usable(lines, line))
  require every each in patterns { syntax.line_at(lines, each.line).describes(each) }

  claim patterns.map(each => each.line) == numbers.filter(line => not syntax.is_blank(lines, line))
  claim patterns.all_distinct(each => syntax.constant_of(each.name))

  filter_same(
    numbers,
    line => syntax.is_usable(lines, line),
    line => not syntax.is_blank(lines, line),
  )
  prove every at, each in patterns {
    each.line == patterns.map(one => one.line)[at]
      and each.line >= 1
      and syntax.is_usable(lines, each.line)
  }

  prove every at in 0..patterns.size {
    every earlier in 0..at { patterns[earlier].line < patterns[at].line }
  }
}

proof fn described_bits_have_one_owner(line: syntax.Line, pattern: Pattern) {
  require line.describes(pattern)
  claim pattern.has_one_owner_per_bit()
}

spec fn names_of(fields: [Field]) -> List<List<u8>> { fields.map(field => field.name) }
