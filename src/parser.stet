// Reads a pattern file. Each line has an instruction's name, and then its bits from 15 down to 0:
//
//   beq  0011 offset[8:5] cond:3 - offset[1|4:2]  signed offset  return offset+4  if offset != 0
part adjustment_parser, condition_parser, number_parser, proofs/parser

import ./c_names
import ./condition { Comparison, Condition, Operand }
import ./encoding { Encoding, any_word, word_size }
import ./field {
  Adjustment, Field, FieldBit, ValueBit, max_adjustment, max_value_bit, same_bits_same_value,
}
import ./pattern { Mistake, Pattern, Rejected }
import ./syntax { Written }

// What a pattern says about one bit of the word.
type Slot = fixed(Bool) | ignored | field_bit(name: Text, value_bit: ValueBit)

spec fn Slot.written(self) -> Written {
  match self {
    :fixed(is_set) => if is_set { :one } else { :zero }
    :ignored => :dash
    :field_bit(name, value_bit) => :field_bit(name, value_bit)
  }
}

spec fn written(slots: [Slot]) -> List<Written> { slots.map(slot => slot.written()) }

type BadLine { message: Text }

// Returns the patterns in the file's order, or fails with the first mistake of each line.
pub fn parse(text: Str) -> List<Pattern> {
  spec lines = text.lines()
  spec numbers = range_list(1, lines.size + 1)
  claim succeeds == every line in 1..lines.size + 1 { not syntax.is_mistaken(lines, line) }
  claim if fails Rejected { mistakes } {
    mistakes.map(each => each.line) == numbers.filter(line => syntax.is_mistaken(lines, line))
  }

  claim if succeeds {
    result.map(each => each.line) == numbers.filter(line => not syntax.is_blank(lines, line))
      and every each in result { syntax.line_at(lines, each.line).describes(each) }
  }

  claim if succeeds {
    every each in result { each.has_one_owner_per_bit() }
  }

  claim if succeeds {
    every each in result { each.has_useful_conditions() and each.tests_own_fields() }
  }

  // No comment hides a pattern that its author sees on the next line.
  claim if succeeds {
    every line in lines { not syntax.is_broken(line) }
  }

  claim if succeeds { result.all_distinct(each => each.constant_name()) }
  claim never panics
  claim terminates

  var patterns = List<Pattern>(), mistakes = List<Mistake>(), by_constant = Map<Text, Size>()
  for index, content in text.lines() {
    spec done = range_list(1, index + 1)

    invariant mistakes.map(each => each.line) == done.filter(at => syntax.is_mistaken(lines, at))
    invariant patterns.map(each => each.line) == done.filter(at => syntax.is_usable(lines, at))
    invariant every each in patterns { syntax.line_at(lines, each.line).describes(each) }
    invariant every _, at in by_constant { at < patterns.size }
    invariant has_constants(by_constant, lines, index)

    line = index + 1
    if line_break_in(content) is some(found) {
      message = "a line ends with LF or CR LF, but this one is broken by {found.description}"
      mistakes.push(Mistake { line, message })
      continue
    }

    (code, _) = content.cut('#')
    words = code.words().list()
    prove words == syntax.words_on(lines, line)
    if words.is_empty() { continue }

    prove syntax.line_at(lines, line) == syntax.line_of(words[0], words[1..])
    parsed = parse_pattern(words[0], words[1..], line) catch bad {
      mistakes.push(Mistake { line, message: bad.message })
      continue
    }

    prove syntax.is_usable(lines, line) == not by_constant.has(parsed.constant_name())
    if by_constant.get(parsed.constant_name()) is some(earlier) {
      mistakes.push(name_is_taken(parsed, patterns[earlier]))
    } else {
      by_constant[parsed.constant_name()] = patterns.size
      patterns.push(parsed)
    }
  }

  if not mistakes.is_empty() { fail Rejected { mistakes } }
  proof every_line_is_used(patterns, lines)
  prove every each in patterns { each.has_one_owner_per_bit() and each.tests_own_fields() } by {
    described_bits_have_one_owner(syntax.line_at(lines, each.line), each)
    described_conditions_test_own_fields(syntax.line_at(lines, each.line), each)
  }

  patterns
}

// Some editors start a new line at these and some don't, so what follows one may be either a
// pattern or the rest of a comment.
table LineBreak       | character: Str | description: Str {
  carriage_return     | "\r"           | "a lone CR"
  vertical_tab        | "\u{b}"        | "a vertical tab"
  form_feed           | "\u{c}"        | "a form feed"
  next_line           | "\u{85}"       | "U+0085"
  line_separator      | "\u{2028}"     | "U+2028"
  paragraph_separator | "\u{2029}"     | "U+2029"
}

fn line_break_in(line: Str) -> LineBreak? {
  claim (result is not none) == syntax.is_broken(line)

  text = line.trim()
  LineBreak.all.first_where(each => text.contains(each.character))
}

fn name_is_taken(later: Pattern, earlier: Pattern) -> Mistake {
  message = "the name '{later.name}' is taken by '{earlier.name}' on line {earlier.line}"
  Mistake { line: later.line, message }
}

// A line is an instruction's name, and then these clauses, in this order:
//
//   PART...  [signed FIELD...]  [return ADJUSTMENT...]  [if CONDITION and CONDITION...]
//
// Each has the words after its keyword, or is none if the line doesn't have that keyword.
data Clauses { parts: [Str], signed: [Str]?, adjustments: [Str]?, conditions: [Str]? }

// The clauses are cut off from the last to the first, so a keyword that comes too late is just a
// wrong word in another's clause.
fn Clauses.new(words: [Str]) -> Clauses {
  claim every name: Text { result.line(name) == syntax.line_of(name, words) }

  (before_if, conditions) = cut_at(words, "if")
  (before_return, adjustments) = cut_at(before_if, "return")
  (parts, signed) = cut_at(before_return, "signed")
  Clauses { parts, signed, adjustments, conditions }
}

fn cut_at(words: [Str], keyword: Str) -> ([Str], [Str]?) {
  at = words.find(keyword) else return (words, none)
  (words[..at], words[at + 1..])
}

spec fn Clauses.layout(self, name: [u8]) -> syntax.Layout {
  syntax.Layout { name, parts: @parts, signed: @signed, adjustments: @adjustments }
}

spec fn Clauses.line(self, name: [u8]) -> syntax.Line {
  syntax.Line { layout: @layout(name), conditions: @conditions }
}

fn parse_pattern(name: Str, rest: [Str], line: Int) -> Pattern {
  claim succeeds == syntax.line_of(name, rest).is_valid()
  claim if succeeds {
    result.line == line and syntax.line_of(name, rest).describes(result)
  }

  clauses = Clauses(rest)
  prove clauses.line(name) == syntax.line_of(name, rest)
  var pattern = parse_layout(name, clauses, line)
  if clauses.conditions is some(words) {
    proof has_the_layouts_names(pattern.fields, clauses.layout(name), words)
    pattern.conditions = parse_conditions(words, pattern.fields)
    prove syntax.line_of(name, rest).describes(pattern)
    check_conditions(pattern)
  } else {
    prove pattern.matches(pattern.encoding.bits)
  }

  prove every other: Pattern {
    if syntax.line_of(name, rest).describes(other) { other.has_useful_conditions() }
  } by {
    same_line_same_words(syntax.line_of(name, rest), pattern, other)
  }

  pattern
}

// Reads all but the conditions.
fn parse_layout(name: Str, clauses: Clauses, line: Int) -> Pattern {
  claim succeeds == clauses.layout(name).is_valid()
  claim if succeeds {
    result.line == line and clauses.layout(name).describes(result)
  }

  claim if succeeds { result.conditions.is_empty() }

  if not is_instruction_name(name) {
    fail BadLine { message: "a line starts with an instruction's name, but this has '{name}'" }
  }

  slots = parse_parts(clauses.parts)
  if slots.size != word_size {
    size = slots.size.with_noun("bit", "bits")
    fail BadLine { message: "'{name}' has {size}, but a word has {word_size}" }
  }

  var fields = fields_of(slots)
  proof fields_have_the_names(fields, written(slots))
  if clauses.signed is some(names) { mark_signed(edit fields, names) }
  if clauses.adjustments is some(words) {
    proof has_the_layouts_names(fields, clauses.layout(name), words)
    adjust(edit fields, words)
  }

  Pattern { name, line, encoding: encoding_of(slots), fields }
}

fn parse_parts(parts: [Str]) -> List<Slot> {
  claim succeeds == every part in parts { syntax.is_part(part) }
  claim if succeeds { written(result) == syntax.written_in_all(parts) }

  var slots = List<Slot>()
  for part in parts { slots.append(parse_part(part)) }
  slots
}

fn encoding_of(slots: [Slot]) -> Encoding {
  require slots.size == word_size
  claim syntax.has_fixed_bits(result, written(slots))

  var encoding = any_word
  for index, slot in slots {
    invariant syntax.has_fixed_bits(encoding, written(slots)[..index])

    spec before = encoding
    if slot is :fixed(is_set) { encoding = encoding.with_bit(word_size - 1 - index, is_set) }
    proof one_more_fixed_bit(before, encoding, written(slots), index)
  }

  encoding
}

fn fields_of(slots: [Slot]) -> List<Field> {
  require slots.size == word_size
  claim succeeds == syntax.gives_no_bit_twice(written(slots))
  claim if succeeds { syntax.has_field_bits(result, written(slots)) }
  claim if succeeds {
    every field in result { not field.is_signed and field.adjustment == 0 }
  }

  var fields = List<Field>()
  for index, slot in slots {
    invariant syntax.has_field_bits(fields, written(slots)[..index])

    if slot is :field_bit(owner, value_bit) {
      add_bit(edit fields, owner, FieldBit { word_bit: word_size - 1 - index, value_bit })
    }
  }

  fields
}

fn add_bit(edit fields: List<Field>, name: Str, bit: FieldBit) {
  proved require fields.all_distinct(field => field.name)
  claim fails == has_value_bit(old fields, name, bit.value_bit)
  claim if succeeds { has_added(old fields, fields, name, bit) }

  at = fields.find_where(known => known.name == name) else {
    fields.push(Field { name, is_signed: false, bits: [bit] })
    return
  }

  if fields[at].bits.any(known => known.value_bit == bit.value_bit) {
    fail BadLine { message: "bit {bit.value_bit} of '{name}' is given twice" }
  }

  fields[at].bits.push(bit)
}

fn mark_signed(edit fields: List<Field>, names: [Str]) {
  proved require fields.all_distinct(field => field.name)
  claim succeeds == (names.size > 0 and every name in names { has_name(old fields, name) })
  claim if succeeds { has_marked(old fields, fields, names) }

  if names.is_empty() {
    fail BadLine { message: "'signed' needs the names of fields after it" }
  }

  for name in names {
    at = fields.find_where(known => known.name == name)
      else fail BadLine { message: "'{name}' comes after 'signed', but isn't a field here" }
    fields[at].is_signed = true
  }
}

fn parse_part(part: Str) -> List<Slot> {
  claim succeeds == syntax.is_part(part)
  claim if succeeds { written(result) == syntax.written_in(part) }

  if part.bytes.all(c => c is '0' | '1' | '-') {
    return part.bytes.map(c => if c == '-' { Slot.ignored } else { Slot.fixed(c == '1') })
  }

  (name, value_bits) = parse_field(part)
  if c_names.existing_meaning(name) is some(meaning) {
    fail BadLine { message: "a field can't be named '{name}', which is {meaning}" }
  }

  value_bits.map(value_bit => Slot.field_bit(name, value_bit))
}

// Reads NAME:WIDTH or NAME[RANGE|RANGE], and returns the name and the value's bits as they're
// listed.
fn parse_field(part: Str) -> (Str, List<ValueBit>) {
  claim succeeds == syntax.is_field(part)
  claim if succeeds {
    result.0 == syntax.field_name(part) and result.1 == syntax.positions_of(part)
  }

  if part.cut('[') is (name, some(rest)) {
    if not is_name(name) { fail unreadable(part) }
    ranges = rest.strip_suffix("]") else fail unreadable(part)
    return (name, parse_ranges(ranges, part))
  }

  if part.cut(':') is (name, some(digits)) and is_name(name) {
    width = number_in(part, digits)
    if width == 0 { fail BadLine { message: "'{part}' has no bits" } }
    return (name, bits_down(width - 1, 0, part))
  }

  fail unreadable(part)
}

fn parse_ranges(text: Str, part: Str) -> List<ValueBit> {
  claim succeeds == every range in text.parts('|') { syntax.is_range(range) }
  claim if succeeds { result == syntax.positions_in(text.parts('|')) }

  ranges = text.split('|').list()
  var value_bits = List<ValueBit>()
  for done, range in ranges {
    invariant every earlier in ranges[..done] { syntax.is_range(earlier) }
    invariant value_bits == syntax.positions_in(ranges[..done])

    (high, low) = range.cut(':')
    value_bits.append(bits_down(number_in(part, high), number_in(part, low else high), part))
  }

  value_bits
}

fn bits_down(high: Int, low: Int, part: Str) -> List<ValueBit> {
  require low >= 0
  claim succeeds == (low <= high <= 31)
  claim if succeeds { result == syntax.counting_down(high, low) }

  // A rising range is more often a slip than a reversed field, so a reversal has to be spelled out.
  if high < low {
    fail BadLine { message: "a range in '{part}' rises: write 2:0, or 0|1|2 to reverse the bits" }
  }

  if high > max_value_bit {
    fail BadLine { message: "'{part}' goes past bit {max_value_bit}, the highest of a value" }
  }

  List<ValueBit>.filled_by(high - low + 1, step => high - step)
}

fn number_in(part: Str, digits: Str) -> Int {
  claim succeeds == (syntax.number_of(digits) >= 0)
  claim if succeeds { result == syntax.number_of(digits) }

  Int.of(digits.parse_digits(10) else fail unreadable(part)) else fail unreadable(part)
}

fn unreadable(part: Str) -> BadLine {
  BadLine {
    message: "expected bits such as 01-, or a field such as rd:4 or imm[7:4|0], but found '{part}'",
  }
}

// A letter, and then any letters, digits and underscores.
pub fn is_name(text: Str) -> Bool {
  claim result == syntax.is_plain_name(text)

  text.bytes.first() is some(first)
    and first.is_letter()
    and text.bytes.all(c => c.is_letter() or c.is_digit() or c == '_')
}

fn is_instruction_name(text: Str) -> Bool {
  claim result == syntax.is_instruction_name(text)

  text.bytes.first() is some(first)
    and first.is_letter()
    and text.bytes.all(c => c.is_letter() or c.is_digit() or c is '_' | '.')
}
