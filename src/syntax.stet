// What a pattern file means, as README.md describes it. The parser is proved against this, so it
// must not share the parser's code.
import ./c_names
import ./condition { Comparison, Condition, Operand }
import ./encoding { Encoding }
import ./field { Field, FieldBit }
import ./pattern { Pattern }

// What's written for one bit of the word.
pub spec type Written = zero | one | dash | field_bit(name: List<u8>, position: Int)

pub spec fn is_plain_name(name: [u8]) -> Bool {
  name.size > 0
    and name[0].is_letter()
    and every c in name { c.is_letter() or c.is_digit() or c == '_' }
}

spec fn is_reserved(name: [u8]) -> Bool {
  name.size <= 1 << 48 and is_utf8(name) and c_names.existing_meaning(name) is not none
}

// Anything but a number counts as -1, which no rule below allows.
pub spec fn number_of(digits: [u8]) -> Int { digits.parse_digits(10) else -1 }

// These are the ends of "8:5", or of "8".
pub spec fn high_end(range: [u8]) -> Int { number_of(range.cut(':').0) }
pub spec fn low_end(range: [u8]) -> Int { number_of(range.cut(':').1 else range) }

pub spec fn is_range(range: [u8]) -> Bool { 0 <= low_end(range) <= high_end(range) <= 31 }

pub spec fn counting_down(high: Int, low: Int) -> List<Int> {
  range_list(0, max(high - low + 1, 0)).map(step => high - step)
}

pub spec fn positions_in(ranges: [List<u8>]) -> List<Int> {
  ranges.flat_map(range => counting_down(high_end(range), low_end(range)))
}

// A field is written as NAME[RANGE|RANGE] or NAME:WIDTH.
pub spec fn field_name(part: [u8]) -> [u8] {
  part.cut(if part.has('[') { '[' } else { ':' }).0
}

pub spec fn width_of(part: [u8]) -> Int { number_of(part.cut(':').1 else []) }

pub spec fn ranges_of(part: [u8]) -> List<List<u8>> {
  rest = part.cut('[').1 else []
  rest[..max(rest.size - 1, 0)].parts('|')
}

pub spec fn is_field(part: [u8]) -> Bool {
  is_plain_name(field_name(part))
    and if part.has('[') {
      part.ends_with("]") and every range in ranges_of(part) { is_range(range) }
    } else {
      1 <= width_of(part) <= 32
    }
}

// The bits of the field's value that a part holds, from left to right.
pub spec fn positions_of(part: [u8]) -> List<Int> {
  if part.has('[') { positions_in(ranges_of(part)) } else { counting_down(width_of(part) - 1, 0) }
}

pub spec fn is_bits(part: [u8]) -> Bool {
  every c in part { c is '0' | '1' | '-' }
}

pub spec fn is_part(part: [u8]) -> Bool {
  is_bits(part) or is_field(part) and not is_reserved(field_name(part))
}

pub spec fn written_in(part: [u8]) -> List<Written> {
  if is_bits(part) {
    part.map(c => if c == '0' {
      Written.zero
    } else if c == '1' {
      Written.one
    } else {
      Written.dash
    })
  } else {
    positions_of(part).map(position => Written.field_bit(field_name(part), position))
  }
}

// An adjustment is written as NAME+NUMBER or NAME-NUMBER.
spec fn sign_in(adjustment: [u8]) -> u8 {
  if adjustment.has('+') { '+' } else { '-' }
}

pub spec fn adjusted_name(adjustment: [u8]) -> [u8] { adjustment.cut(sign_in(adjustment)).0 }

// The number is hex after 0x, or decimal with no leading zero. Anything else counts as -1.
spec fn amount_in(adjustment: [u8]) -> Int {
  number = adjustment.cut(sign_in(adjustment)).1 else return -1
  if number.starts_with("0x") { return number[2..].parse_digits(16) else -1 }
  if number.first() == '0' { -1 } else { number_of(number) }
}

pub spec fn is_adjustment(word: [u8]) -> Bool { 1 <= amount_in(word) <= 65535 }

pub spec fn added_by(adjustment: [u8]) -> Int {
  if sign_in(adjustment) == '+' { amount_in(adjustment) } else { -amount_in(adjustment) }
}

// There's at least one, and each is for another of the fields with these names.
pub spec fn are_adjustments(words: [List<u8>], names: [List<u8>]) -> Bool {
  words.size > 0
    and (every word in words { is_adjustment(word) and names.has(adjusted_name(word)) })
    and words.all_distinct(word => adjusted_name(word))
}

// The field has the number of the word that names it, or 0 if none does.
pub spec fn is_adjusted_as(field: Field, words: [List<u8>]) -> Bool {
  at = words.find_where(word => adjusted_name(word) == field.name) else return field.adjustment == 0
  field.adjustment == added_by(words[at])
}

// A line's words are the instruction's name, its parts, perhaps `signed` and some names, and
// perhaps `return` and some adjustments.
pub spec data Layout {
  name: List<u8>,
  parts: List<List<u8>>,
  signed: List<List<u8>>?,
  adjustments: List<List<u8>>?,
}

// The words before the first such keyword, and those after it if there is one.
spec fn cut_at(words: [List<u8>], keyword: [u8]) -> (List<List<u8>>, List<List<u8>>?) {
  at = words.find_where(word => word == keyword) else return (words, none)
  (words[..at], words[at + 1..])
}

pub spec fn layout_of(name: [u8], rest: [List<u8>]) -> Layout {
  (front, adjustments) = cut_at(rest, "return")
  (parts, signed) = cut_at(front, "signed")
  Layout { name, parts, signed, adjustments }
}

// After those, it may have `if` and the words of its conditions.
pub spec data Line { layout: Layout, conditions: List<List<u8>>? }

pub spec fn line_of(name: [u8], rest: [List<u8>]) -> Line {
  at = rest.find_where(word => word == "if")
    else return Line { layout: layout_of(name, rest), conditions: none }
  Line { layout: layout_of(name, rest[..at]), conditions: rest[at + 1..] }
}

// What's written for each bit of the word, from 15 down.
pub spec fn written_in_all(parts: [List<u8>]) -> List<Written> {
  parts.flat_map(part => written_in(part))
}

pub spec fn is_instruction_name(name: [u8]) -> Bool {
  name.size > 0
    and name[0].is_letter()
    and every c in name { c.is_letter() or c.is_digit() or c is '_' | '.' }
}

pub spec fn gives_no_bit_twice(bits: [Written]) -> Bool {
  every at in 0..bits.size {
    every earlier in 0..at {
      not (bits[at] is :field_bit(_, _) and bits[earlier] == bits[at])
    }
  }
}

pub spec fn has_field(bits: [Written], name: [u8]) -> Bool {
  any bit in bits { bit is :field_bit(owner, _) and owner == name }
}

pub spec fn Layout.is_valid(self) -> Bool {
  opaque

  claim if result { @name.size > 0 }

  bits = written_in_all(@parts)
  is_instruction_name(@name)
    and (every part in @parts { is_part(part) })
    and bits.size == 16
    and gives_no_bit_twice(bits)
    and (if @signed is some(names) {
      names.size > 0 and every name in names { has_field(bits, name) }
    })
    and if @adjustments is some(words) { are_adjustments(words, @field_names()) }
}

// The bits that are written as 0 or 1 are fixed at that, and no others are.
pub spec fn has_fixed_bits(encoding: Encoding, bits: [Written]) -> Bool {
  bits.size <= 16 and every bit in 0..16 {
    written = bits.get(15 - bit) else Written.dash
    encoding.fixes(bit) == (written is :zero | :one)
      and ((encoding.bits >> bit) & 1 == 1) == (written is :one)
  }
}

pub spec fn is_written(bits: [Written], name: [u8], bit: FieldBit) -> Bool {
  bits.get(15 - bit.word_bit) == Written.field_bit(name, bit.value_bit)
}

// There's one field for each name, with every bit that's written for it and no other.
pub spec fn has_field_bits(fields: [Field], bits: [Written]) -> Bool {
  fields.all_distinct(field => field.name)
    and (every field in fields {
      every bit in field.bits { is_written(bits, field.name, bit) }
    })
    and every at, written in bits {
      if written is :field_bit(name, _) {
        any field in fields {
          field.name == name and any bit in field.bits { bit.word_bit == 15 - at }
        }
      }
    }
}

pub spec fn Layout.describes(self, pattern: Pattern) -> Bool {
  opaque

  claim if result { pattern.name == @name }

  bits = written_in_all(@parts)
  pattern.name == @name
    and has_fixed_bits(pattern.encoding, bits)
    and has_field_bits(pattern.fields, bits)
    and (every field in pattern.fields { field.is_signed == (@signed else []).has(field.name) })
    and every field in pattern.fields { is_adjusted_as(field, @adjustments else []) }
}

spec fn without_sign(number: [u8]) -> [u8] {
  if number.starts_with("-") { number[1..] } else { number }
}

spec fn are_digits(digits: [u8], radix: Int) -> Bool {
  require 2 <= radix <= 36

  digits.size > 0 and every c in digits { c.to_digit(radix) is not none }
}

// It's decimal with no leading zero, or hex after 0x, and may have a minus sign.
pub spec fn is_number(word: [u8]) -> Bool {
  rest = without_sign(word)
  if rest.starts_with("0x") { return are_digits(rest[2..], 16) }
  are_digits(rest, 10) and (rest.size == 1 or rest[0] != '0')
}

// One that's too large for an Int counts as the largest, which is far beyond any field's value too.
spec fn value_of(number: [u8]) -> Int {
  rest = without_sign(number)
  digits = if rest.starts_with("0x") { rest[2..].parse_digits(16) } else { rest.parse_digits(10) }
  size = digits else Int.max_value()
  if number.starts_with("-") { -size } else { size }
}

pub spec fn is_condition(left: [u8], symbol: [u8], right: [u8], names: [List<u8>]) -> Bool {
  names.has(left)
    and (any each in Comparison.all { each.symbol == symbol })
    and (names.has(right) or is_number(right))
}

// Each has three words, and `and` comes between them.
pub spec fn are_conditions(words: [List<u8>], names: [List<u8>]) -> Bool {
  words.size % 4 == 3
    and (every at in 0..words.size / 4 { words[4 * at + 3] == "and" })
    and every at in 0..(words.size + 1) / 4 {
      is_condition(words[4 * at], words[4 * at + 1], words[4 * at + 2], names)
    }
}

pub spec fn is_operand(operand: Operand, word: [u8], fields: [Field]) -> Bool {
  match operand {
    :field(field) => fields.has(field) and field.name == word
    :number(number) => number == value_of(word) and every field in fields { field.name != word }
  }
}

pub spec fn is_written_as(
  condition: Condition,
  left: [u8],
  symbol: [u8],
  right: [u8],
  fields: [Field],
) -> Bool {
  fields.has(condition.left)
    and condition.left.name == left
    and condition.comparison.symbol == symbol
    and is_operand(condition.right, right, fields)
    and condition.text == left + " " + symbol + " " + right
}

pub spec fn has_conditions(conditions: [Condition], words: [List<u8>], fields: [Field]) -> Bool {
  conditions.size == (words.size + 1) / 4 and every at, condition in conditions {
    is_written_as(condition, words[4 * at], words[4 * at + 1], words[4 * at + 2], fields)
  }
}

pub spec fn Layout.field_names(self) -> List<List<u8>> {
  written_in_all(@parts).flat_map(bit => if bit is :field_bit(name, _) { [name] } else { [] })
}

// The pattern says just what the line does.
pub spec fn Line.describes(self, pattern: Pattern) -> Bool {
  opaque

  claim if result { pattern.name == @layout.name }

  @layout.describes(pattern)
    and has_conditions(pattern.conditions, @conditions else [], pattern.fields)
}

pub spec fn Line.is_valid(self) -> Bool {
  opaque

  claim if result { @layout.name.size > 0 }

  @layout.is_valid()
    and (if @conditions is some(words) { are_conditions(words, @layout.field_names()) })
    and every pattern: Pattern {
      if @describes(pattern) { pattern.has_useful_conditions() }
    }
}

// An editor may show its text on two lines, since Unicode counts each of these as a line break.
pub spec fn is_broken(line: [u8]) -> Bool {
  opaque

  text = line.trim()
  text.contains("\r")
    or text.contains("\u{b}")
    or text.contains("\u{c}")
    or text.contains("\u{85}")
    or text.contains("\u{2028}")
    or text.contains("\u{2029}")
}

// The first line is number 1.
pub spec fn text_on(lines: [List<u8>], number: Int) -> [u8] { lines.get(number - 1) else [] }

// The words on a line, without its comment.
pub spec fn words_on(lines: [List<u8>], number: Int) -> List<List<u8>> {
  text_on(lines, number).cut('#').0.word_list()
}

pub spec fn is_blank(lines: [List<u8>], number: Int) -> Bool {
  not is_broken(text_on(lines, number)) and words_on(lines, number).size == 0
}

pub spec fn line_at(lines: [List<u8>], number: Int) -> Line {
  words = words_on(lines, number)
  line_of(words.first() else [], words[min(1, words.size)..])
}

pub spec fn constant_of(name: [u8]) -> List<u8> {
  name.map(c => if c == '.' { '_' } else { c.upper_ascii() })
}

pub spec fn is_readable(lines: [List<u8>], number: Int) -> Bool {
  not is_broken(text_on(lines, number)) and line_at(lines, number).is_valid()
}

// It's readable, and no readable line above it has a name that gives the same constant.
pub spec fn is_usable(lines: [List<u8>], number: Int) -> Bool {
  is_readable(lines, number) and every above in 1..number {
    if is_readable(lines, above) {
      constant_of(line_at(lines, above).layout.name)
        != constant_of(line_at(lines, number).layout.name)
    }
  }
}

pub spec fn is_mistaken(lines: [List<u8>], number: Int) -> Bool {
  not is_blank(lines, number) and not is_usable(lines, number)
}
