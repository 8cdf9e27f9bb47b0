// Writes a checked decoder as one header, for C99 or C++. Every shift, mask and key is printed just
// as it was checked, so don't compute any here.
//
// The include guard's value is a hash of the C, so even its order and spacing matter. After any
// change to them, a header would no longer compile beside a copy that a user already has.
import codec
import sha256
import ./decoder { Decoder }
import ./extractor { Extractor, Shift }
import ./field { Adjustment, Field, value_is_in_range }
import ./pattern { Pattern }
import ./predicate { Predicate }
import ./switch_tree { Node, Switch }

// Every header begins with this, and always will, since it's how `-o` knows one.
pub const signature = "/* Generated by decodegen."

type Writer {
  decoder: read Decoder,
  prefix: Str,
  members: Map<Text, MemberType>,
  output: Text = "",
}

// `prefix` begins each name that the header declares.
pub fn render(decoder: Decoder, prefix: Str) -> Text {
  var writer = Writer { decoder, prefix, members: members_of(decoder) }
  writer.line(0, "#include <stdint.h>\n")
  writer.write_enum()
  writer.write_struct()
  writer.write_names()

  // C needs sign_extend before its first use, so it goes just above the first function that may
  // call it: identify if there are conditions, which may test a signed field, and otherwise decode.
  has_conditions = decoder.patterns.any(each => not each.conditions.is_empty())
  if has_conditions { writer.write_sign_extend() }
  writer.write_identify()
  if not has_conditions { writer.write_sign_extend() }
  writer.write_decode()
  "{signature} To change it, edit the patterns and generate it again. */\n"
    + with_include_guard(writer.output, prefix)
}

// The guard's value is a hash of all that it guards, so a second header can tell whether it's a
// copy of the first. That has 64 bits, which any preprocessor can compare. A second macro could
// clash with a field's name or with another prefix. `+ 0` keeps the comparison valid if the guard
// is already defined with no value, so that the user still gets the #error.
fn with_include_guard(body: Str, prefix: Str) -> Text {
  guard = "{prefix.upper_ascii()}_DECODER_H"
  hash = "0x{codec.hex(sha256.sha256(body)[..8]).upper_ascii()}"
  """
    #ifndef {guard}
    #define {guard} {hash}

    {body}#elif {guard} + 0 != {hash}
    #error "A different decoder already uses the prefix {prefix}, ignoring case. Give each its own --prefix."
    #endif

    """
}

table MemberType | c_name: Str {
  narrow         | "int32_t"
  wide           | "int64_t"
}

// No word gives the field a value that's outside the type's range, before or after it's adjusted.
spec fn MemberType.holds(self, field: Field) -> Bool {
  opaque
  limit = if self is :narrow { 1 << 31 } else { 1 << 63 }
  every word: u16 {
    -limit <= field.value_of_bits(word) < limit and -limit <= field.value(word) < limit
  }
}

spec fn has_room(members: Map<Text, MemberType>, fields: [Field]) -> Bool {
  every field in fields {
    members.get(field.name) is some(member) and member.holds(field) and MemberType.wide.holds(field)
  }
}

proof fn wide_member_holds(field: Field) { claim MemberType.wide.holds(field) }

// The C adds the adjustment in the member's type, so that has to hold the value of the bits too.
fn needs_wide_member(field: Field) -> Bool {
  claim result or MemberType.narrow.holds(field)

  // Without an adjustment, only bit 31 of an unsigned field is too much for an int32_t.
  claim if field.adjustment == 0 { result == (not field.is_signed and field.top_bit() == 31) }

  proof value_is_in_range(field, 0xFFFF)
  field.lowest_of_bits() + min(field.adjustment, 0) < -(1 << 31)
    or field.highest_of_bits() + max(field.adjustment, 0) >= 1 << 31
}

// Fields of the same name share a member of the struct, whose type has to hold them all.
fn members_of(decoder: Decoder) -> Map<Text, MemberType> {
  claim every each in decoder.patterns {
    every field in each.fields {
      result.get(field.name) is some(member) and member.holds(field)
    }
  }

  var members = Map<Text, MemberType>()
  for done, each in decoder.patterns {
    invariant every earlier in decoder.patterns[..done] { has_room(members, earlier.fields) }

    for at, field in each.fields {
      invariant every earlier in decoder.patterns[..done] { has_room(members, earlier.fields) }
      invariant has_room(members, each.fields[..at])

      proof wide_member_holds(field)
      edit member = members.get_or_insert(field.name, :narrow)
      if needs_wide_member(field) { member = :wide }
    }
  }

  members
}

fn Writer.line(edit self, depth: Int, text: Str) { @output.add("{"  ".repeat(depth)}{text}\n") }

// An instruction's constant has OP in it, so that one can be named "illegal".
fn Writer.constant(self, pattern: Pattern) -> Text {
  "{@prefix.upper_ascii()}_OP_{pattern.constant_name()}"
}

fn Writer.illegal(self) -> Text { "{@prefix.upper_ascii()}_ILLEGAL" }

fn Writer.write_enum(edit self) {
  @line(0, "enum {@prefix}_op \{")
  @line(1, "{@illegal()},")
  constants = @decoder.patterns.map(each => "{@constant(each)},")
  width = constants.map(constant => constant.size).max() else 0
  for at, each in @decoder.patterns {
    conditions = each.conditions.map(condition => condition.text).join(" and ")
    clause = if conditions.is_empty() { "" } else { " if {conditions}" }
    @line(1, "{constants[at].pad_end(width)} /* {each.encoding.diagram()}{clause} */")
  }

  @line(0, "};\n")
}

fn Writer.write_struct(edit self) {
  @line(0, "/* A field that the instruction doesn't have is 0. */")
  @line(0, "struct {@prefix}_instruction \{")
  @line(1, "enum {@prefix}_op op;")
  for name, member in copy @members { @line(1, "{member.c_name} {name};") }
  @line(0, "};\n")
}

fn Writer.write_names(edit self) {
  @line(0, "static inline const char *{@prefix}_name(enum {@prefix}_op op) \{")
  @line(1, "static const char *const names[] = \{")
  @line(2, "\"(illegal)\",")
  for each in @decoder.patterns { @line(2, "\"{each.name}\",") }
  @line(1, "};")
  @line(1, "return names[op];")
  @line(0, "}\n")
}

fn Writer.write_identify(edit self) {
  @line(0, "/* Returns the most specific instruction that matches the word. */")
  @line(0, "static inline enum {@prefix}_op {@prefix}_identify(uint16_t word) \{")
  if @decoder.tree is :answer(_) { @line(1, "(void)word;") }
  @write_node(1, @decoder.tree, :illegal)
  @line(0, "}\n")
}

// What happens to a word that a node has no pattern for.
type NoMatch = illegal | goes_on

fn Writer.write_node(edit self, depth: Int, node: Node, no_match: NoMatch) {
  match node {
    :answer(answer) => if answer is not none or no_match is :illegal {
      @line(depth, @return_statement(answer))
    }
    :switch(switch) => @write_switch(depth, switch, no_match)
    :guarded(guards, otherwise) => {
      for guard in guards {
        tests = guard.predicates.map(each => @comparison(each)).join(" && ")
        @line(depth, "if ({tests}) {@return_statement(guard.pattern)}")
      }

      @write_node(depth, :answer(otherwise), no_match)
    }
    :in_turn(first, second) => {
      @write_node(depth, first, :goes_on)
      @write_node(depth, second, no_match)
    }
  }
}

fn Writer.write_switch(edit self, depth: Int, switch: Switch, no_match: NoMatch) {
  @line(depth, "switch ({shifted_word(switch.shift)} & {hex(switch.mask)}) \{")
  for case in switch.cases {
    @write_case(depth, "case {hex(case.key)}:", case.body, no_match)
  }

  @write_case(depth, "default:", switch.otherwise, no_match)
  @line(depth, "}")
}

fn Writer.write_case(edit self, depth: Int, label: Str, body: Node, no_match: NoMatch) {
  match body {
    :answer(none) if no_match is :goes_on => @line(depth, "{label} break;")
    :answer(answer) => @line(depth, "{label} {@return_statement(answer)}")
    else => {
      @line(depth, label)
      @write_node(depth + 1, body, no_match)
      if no_match is :goes_on { @line(depth + 1, "break;") }
    }
  }
}

// Both sides have signed types, so C compares them as whole numbers. That's why a number is printed
// in decimal: one in hex can be unsigned.
fn Writer.comparison(self, predicate: Predicate) -> Text {
  right = match predicate.right {
    :number(number) => "{number}"
    :field(extractor) => @operand(extractor)
  }

  "{@operand(predicate.left)} {predicate.comparison.symbol} {right}"
}

// In C, & and | bind less tightly than a comparison.
fn Writer.operand(self, extractor: Extractor) -> Text {
  if extractor.sign_bit is none { "({@value(extractor)})" } else { @value(extractor) }
}

fn Writer.return_statement(self, answer: Size?) -> Text {
  "return {if answer is some(at) { @constant(@decoder.patterns[at]) } else { @illegal() }};"
}

// This avoids shifting a negative number or overflowing, neither of which C defines.
fn Writer.write_sign_extend(edit self) {
  @line(0, "static inline int32_t {@prefix}_sign_extend(uint32_t bits, int sign_bit) \{")
  @line(1, "uint32_t sign = (uint32_t)1 << sign_bit;")
  @line(1, "return (int32_t)((int64_t)(bits ^ sign) - (int64_t)sign);")
  @line(0, "}\n")
}

fn Writer.write_decode(edit self) {
  instruction = "struct {@prefix}_instruction"
  @line(0, "/* Identifies the word, and extracts its fields. */")
  @line(0, "static inline {instruction} {@prefix}_decode(uint16_t word) \{")
  @line(1, "{instruction} out = \{{@prefix}_identify(word){", 0".repeat(@members.size)}};")
  @line(1, "switch (out.op) \{")
  for at, extractors in @decoder.extractors {
    if extractors.is_empty() { continue }
    @line(1, "case {@constant(@decoder.patterns[at])}:")
    for each in extractors { @line(2, "out.{each.name} = {@value(each)};") }

    @line(2, "break;")
  }

  @line(1, "default:")
  @line(2, "break;")
  @line(1, "}")
  @line(1, "return out;")
  @line(0, "}\n")
}

fn Writer.value(self, extractor: Extractor) -> Text {
  member = @members[extractor.name]
  terms = extractor.moves.map(move => "{shifted_word(move.shift)} & {hex(move.mask)}")
  bits = if terms is [only] { only } else { terms.map(term => "({term})").join(" | ") }
  added = added_number(extractor.adjustment)
  if extractor.sign_bit is some(sign_bit) {
    // The function returns an int32_t, which the sum could overflow.
    cast = if extractor.adjustment != 0 and member is :wide { "({member.c_name})" } else { "" }
    return "{cast}{@prefix}_sign_extend({bits}, {sign_bit}){added}"
  }

  // A left shift makes the expression unsigned, which some compilers warn about without a cast. A
  // sum needs one too, so that it can be negative and can't overflow.
  needs_cast = extractor.adjustment != 0 or extractor.moves.any(move => move.shift < 0)
  if needs_cast { "({member.c_name})({bits}){added}" } else { bits }
}

fn added_number(adjustment: Adjustment) -> Text {
  if adjustment < 0 { return " - {-adjustment}" }
  if adjustment == 0 { "" } else { " + {adjustment}" }
}

// A uint16_t is promoted to an int, which a left shift could overflow.
fn shifted_word(shift: Shift) -> Text {
  if shift < 0 { return "((uint32_t)word << {-shift})" }
  if shift == 0 { "word" } else { "(word >> {shift})" }
}

fn hex(number: u32) -> Text { "0x{number.hex(1).upper_ascii()}" }
