import ./encoding { Encoding }
import ./samples { pattern_of }

// Returns the file's mistakes, each as "LINE: MESSAGE".
fn mistakes_in(text: Str) -> List<Text> {
  _ = parse(text) catch rejected { return rejected.mistakes.map(m => "{m.line}: {m.message}") }
  []
}

// --- Lines ---

test "bits are read from the most significant down, however they're spaced" {
  patterns = parse("# Comment\r\n\r\n\tld.w 1 0-0\t--------  0011 # load\r\nnop 0000000000000000")
  expect patterns.map(p => (p.name, p.line)) == [("ld.w", 3), ("nop", 4)]
  expect patterns[0].encoding == Encoding { mask: 0xD00F, bits: 0x8003 }
  expect patterns[1].encoding == Encoding { mask: 0xFFFF, bits: 0 }
}

expect parse("").is_empty()
expect parse("\u{feff}first x:16\n").map(p => (p.name, p.line)) == [("first", 1)]

test "every line that has a mistake is reported" {
  text = """
    short 0000 0000 0000 000
    long 0000 0000 0000 0000 0
    bare
    0000 0000 0000 0000
    typo 0000 0000 0000 0002
    """
  expect mistakes_in(text) == [
    "1: 'short' has 15 bits, but a word has 16",
    "2: 'long' has 17 bits, but a word has 16",
    "3: 'bare' has 0 bits, but a word has 16",
    "4: a line starts with an instruction's name, but this has '0000'",
    "5: expected bits such as 01-, or a field such as rd:4 or imm[7:4|0], but found '0002'",
  ]
}

test "a line that has a line break inside it gets one error, and doesn't take its name" {
  (character, description) = each(
    ("\r", "a lone CR"),
    ("\u{b}", "a vertical tab"),
    ("\u{c}", "a form feed"),
    ("\u{85}", "U+0085"),
    ("\u{2028}", "U+2028"),
    ("\u{2029}", "U+2029"),
  )
  start = each("# comment", "a x:16 # comment", "a x:16", "a")
  expect mistakes_in("\n{start}{character}b x:16\na x:16")
    == ["2: a line ends with LF or CR LF, but this one is broken by {description}"]
}

// The ways that a line can end in an editor, and whether a pattern file may use them.
table Ending          | characters: Str | is_allowed: Bool {
  lf                  | "\n"            | true
  cr_lf               | "\r\n"          | true
  converted_twice     | "\r\r\n"        | true
  lf_cr               | "\n\r"          | true
  new_page            | "\n\u{c}"       | true
  cr                  | "\r"            | false
  vertical_tab        | "\u{b}"         | false
  form_feed           | "\u{c}"         | false
  next_line           | "\u{85}"        | false
  line_separator      | "\u{2028}"      | false
  paragraph_separator | "\u{2029}"      | false
}

data SeenLine { has_pattern: Bool, has_comment: Bool, ending: Ending }

test "however its lines end, a file gives every pattern or is refused" (lines: List<SeenLine>) {
  var text = "", names = List<Text>()
  for at, line in lines {
    if line.has_pattern {
      names.push("p{at}")
      text.add("p{at} x:16")
    }

    if line.has_comment { text.add(" # Å — note") }
    text.add(line.ending.characters)
  }

  patterns = parse(text) catch _ {
    expect not lines.all(line => line.ending.is_allowed)
    return
  }

  expect patterns.map(each => each.name) == names
}

// --- Names ---

test "an instruction's name is a letter, and then letters, digits, _ or ." {
  expect mistakes_in("{each("a", "Z9", "ld.w.", "a_b", "signed")} x:16").is_empty()
  name = each(".a", "_a", "9a", "a-b", "a:4", "aé")
  expect mistakes_in("{name} x:16")
    == ["1: a line starts with an instruction's name, but this has '{name}'"]
}

test "names that would make the same constant are refused" {
  name = each("ld.w", "LD.W", "ld_w")
  expect mistakes_in("ld.w 0000000000000000\n{name} 1111111111111111")
    == ["2: the name '{name}' is taken by 'ld.w' on line 1"]
}

test "a name is taken only by a line that can be read" {
  expect mistakes_in("a 0\nA x:16\n  # comment\na x:16\nb x:16\na x:16") == [
    "1: 'a' has 1 bit, but a word has 16",
    "4: the name 'a' is taken by 'A' on line 2",
    "6: the name 'a' is taken by 'A' on line 2",
  ]
}

test "a field's name has to work in C, but an instruction's needn't" {
  (name, meaning) = each(
    ("op", "the member that holds the instruction"),
    ("register", "a keyword in C or C++"),
    ("class", "a keyword in C or C++"),
    ("unix", "a macro in C"),
    ("ISA_DECODER_H", "a macro in C"),
    ("int32_t", "reserved by stdint.h"),
    ("SIZE_MAX", "reserved by stdint.h"),
  )
  expect mistakes_in("add {name}:16") == ["1: a field can't be named '{name}', which is {meaning}"]
  expect mistakes_in("{name} Rd:4 reg_t:4 X_MAX:8").is_empty()
}

// --- Fields ---

test "a field's pieces are joined, and each bit keeps its place" {
  beq = pattern_of("beq 0011 offset[8:5] cond:3 - offset[1|4:2] signed offset")
  expect beq.encoding == Encoding { mask: 0xF000, bits: 0x3000 }
  expect beq.fields.map(f => (f.name, f.is_signed)) == [("offset", true), ("cond", false)]
  expect beq.fields[0].bits.map(bit => (bit.word_bit, bit.value_bit))
    == [(11, 8), (10, 7), (9, 6), (8, 5), (3, 1), (2, 4), (1, 3), (0, 2)]
  expect beq.fields[1].bits.map(bit => (bit.word_bit, bit.value_bit)) == [(7, 2), (6, 1), (5, 0)]
}

test "a field that's ambiguous or out of range is refused" {
  (parts, message) = each(
    ("a:8 a:8", "bit 7 of 'a' is given twice"),
    ("a[14:0|3]", "bit 3 of 'a' is given twice"),
    ("a:0 b:16", "'a:0' has no bits"),
    ("a[0:15]", "a range in 'a[0:15]' rises: write 2:0, or 0|1|2 to reverse the bits"),
    ("a[32:17]", "'a[32:17]' goes past bit 31, the highest of a value"),
    ("a:999999999999", "'a:999999999999' goes past bit 31, the highest of a value"),
    ("a:17", "'op' has 17 bits, but a word has 16"),
    ("a:16 signed", "'signed' needs the names of fields after it"),
    ("a:16 signed a A", "'A' comes after 'signed', but isn't a field here"),
  )
  expect mistakes_in("op {parts}") == ["1: {message}"]
}

test "a field that's misspelled is refused" {
  part = each(
    "a",
    "a:",
    ":4",
    "a:-4",
    "a:+4",
    "a[]",
    "a[3:0",
    "a[3:]",
    "a[3|]",
    "a[3:2:1]",
    "é:4",
    "a:4[3]",
    "[3:0]",
    "a[3]x",
    "a.b:4",
    "a:99999999999999999999",
  )
  expect mistakes_in("op {part}") == ["1: {unreadable(part).message}"]
}

// --- The order of the clauses ---

test "'return' ends the bits and the signed list, and comes before 'if'" {
  (parts, message) = each(
    ("x:8 return x+1 y:8", "'a' has 8 bits, but a word has 16"),
    ("x:16 signed return x+1", "'signed' needs the names of fields after it"),
    (
      "x:16 if x != 0 return x+1",
      "'if' needs conditions of three words, as in 'if rd != 0 and rd < rs'",
    ),
  )
  expect mistakes_in("a {parts}") == ["1: {message}"]
}

test "'if' ends the bits and the signed list" {
  expect mistakes_in("a x:8 if x != 0 y:8") == ["1: 'a' has 8 bits, but a word has 16"]
  expect mistakes_in("a x:16 signed if x != 0")
    == ["1: 'signed' needs the names of fields after it"]
}

// --- Adjustments ---

// Returns what's added to each field of the pattern with these words after its bits.
fn adjustments_in(words: Str) -> List<Int> {
  pattern_of("return x:8 y:8 {words}").fields.map(field => field.adjustment)
}

test adjustments_in {
  ""                                => [0, 0]
  "return x+8"                      => [8, 0]
  "return y-1 x+65535"              => [65535, -1]
  "return x-0xFFFF y+0x00aB"        => [-65535, 171]
  "signed y return y+10  # x+1"     => [0, 10]
  "signed x y return x-2 if y != 0" => [-2, 0]
}

test "the first word after 'return' that's wrong is the line's one error" {
  shape = "expected an adjustment such as rd+8 or exp-0x10, but found"
  (words, message) = each(
    ("", "'return' needs adjustments after it, as in 'return rd+8'"),
    ("if x != 0", "'return' needs adjustments after it, as in 'return rd+8'"),
    ("x", "{shape} 'x'"),
    ("x + 8", "{shape} 'x'"),
    ("x+8 and y+8", "{shape} 'and'"),
    ("x+8 signed x", "{shape} 'signed'"),
    ("x+8 return y+8", "{shape} 'return'"),
    ("+8", "'+8' adjusts '', which isn't a field here"),
    ("x+8 X+8 y+0", "'X+8' adjusts 'X', which isn't a field here"),
    ("x-+8", "'x-+8' adjusts 'x-', which isn't a field here"),
    ("x+8 y+1 x-2 z+1", "'x-2' adjusts 'x' for the second time"),
    ("x+8 x+8 if z != 0", "'x+8' adjusts 'x' for the second time"),
  )
  expect mistakes_in("a x:8 y:8 return {words}\na x:16") == ["1: {message}"]
}

test "an adjustment's number is from 1 to 65535" {
  number = each(
    "",
    "0",
    "0x0",
    "65536",
    "0x10000",
    "18446744073709551617",
    "08",
    "00x8",
    "0x",
    "0X8",
    "0xG",
    "0b1",
    "1f",
    "1_0",
    "1.0",
    "-8",
    "0x-8",
    "8,",
    "y",
    "é",
  )
  word = "x{each("+", "-")}{number}"
  rule = "from 1 to 65535, in decimal with no leading 0 or in hex after 0x"
  expect mistakes_in("a x:8 y:8 return {word} y+0") == ["1: '{word}' needs a number {rule}"]
}

// --- Reading conditions ---

// Returns the values of the word's low byte for which the pattern on this line matches.
fn low_bytes_matched(line: Str) -> List<Int> {
  only = pattern_of(line)
  List.filled_by(256, byte => byte).filter(byte => only.matches(u16(byte)))
}

test low_bytes_matched {
  "a 0000000000000 x:3 if x == 2"                       => [2]
  "a 0000000000000 x:3 if x != 0"                       => [1, 2, 3, 4, 5, 6, 7]
  "a 0000000000000 x:3 if x < 2"                        => [0, 1]
  "a 0000000000000 x:3 if x <= 2"                       => [0, 1, 2]
  "a 0000000000000 x:3 if x > 5"                        => [6, 7]
  "a 0000000000000 x:3 if x >= 5  # and x == 6"         => [5, 6, 7]
  "a 0000000000000 x:3 signed x if x < -0x2"            => [4, 5]
  "a 0000000000000 x:3 signed x if x >= -1 and x != -0" => [1, 2, 3, 7]
  "a 0000000000000 x[4:2] if x > 0x0a and x < 0x1C"     => [3, 4, 5, 6]
  "a 0000000000000 x[31:29] if x >= 3221225472"         => [6, 7]
  "a 000000000000 x:2 y:2 if x > y and y != 0"          => [9, 13, 14]
  "if 000000000000 x[2:1] y:2 signed y if x <= y"       => [0, 1]
}

test "a condition sees a field with its number added" {
  (rest, bytes): (Str, List<Int>) = each(
    ("x:2 return x+8 if x != 8", [1, 2, 3]),
    ("x:2 return x-2 if x < 0", [0, 1]),
    ("x:2 signed x return x+1 if x >= 1", [0, 1]),
    ("x:1 y:1 return y+1 if x == y", [2]),
  )
  expect low_bytes_matched("a 00000000000000 {rest}") == bytes
}

test "anything else after 'if' is the line's one error" {
  shape = "'if' needs conditions of three words, as in 'if rd != 0 and rd < rs'"
  (words, message) = each(
    ("", shape),
    ("x", shape),
    ("x!=0", shape),
    ("x != 0 and", shape),
    ("and x != 0", shape),
    ("x != 0 y != 0", shape),
    ("x != 0 or y != 0", shape),
    ("x != 0 if y != 0", shape),
    ("x != 0 signed x", shape),
    ("0 < x < 9", shape),
    ("0 != x", "a condition starts with '0', which isn't a field here"),
    ("x != 0 and X != 0", "a condition starts with 'X', which isn't a field here"),
    ("x = 0", "expected ==, !=, <, <=, > or >=, but found '='"),
    ("x == 0010", "'0010' looks like bits: write a decimal with no leading 0, or hex"),
    ("x == -00", "'-00' looks like bits: write a decimal with no leading 0, or hex"),
  )
  expect mistakes_in("a x:8 y:8 if {words}") == ["1: {message}"]
}

test "a condition ends with a number or a field" {
  word =
    each("z", "-y", "-", "--1", "+1", "0x", "0X1", "0x-1", "0xG", "0b1", "1f", "1_0", "1.0", "é")
  expect mistakes_in("a x:8 y:8 if x == {word}")
    == ["1: expected a number or one of the line's fields, but found '{word}'"]
}

// --- Conditions that rule out no word, or every word ---

test "a condition that rules nothing out by itself is quoted" {
  (parts, quoted) = each(
    ("rd:8 imm:8 signed imm if rd != 0 and imm   != 0xFF", "imm != 0xFF"),
    ("x:16 if x >= 0", "x >= 0"),
    ("x:16 if x == x", "x == x"),
    ("x[16:1] if x != 3", "x != 3"),
    ("x[31:16] signed x if x >= -0x80000000", "x >= -0x80000000"),
    ("x:16 if x < 99999999999999999999999", "x < 99999999999999999999999"),
    ("x:16 if x > -0xFFFFFFFFFFFFFFFFF", "x > -0xFFFFFFFFFFFFFFFFF"),
    ("x:16 if x < 0 and x != -1 and x != -2", "x != -1"),
  )
  expect mistakes_in("a {parts}") == ["1: '{quoted}' is always true here, so it rules nothing out"]
}

test "conditions that leave no word are refused" {
  parts = each(
    "1000 offset[8:1] rs:4 if offset > 2 and offset < 4",
    "x:8 y:8 if x < y and y < x",
    "x:16 if x != x",
    "x:16 if x == 18446744073709551617",
  )
  expect mistakes_in("a {parts}") == ["1: the conditions of 'a' leave no word"]
}

expect mistakes_in("a x:16 if x > 1 and x > 2 and x > 2").is_empty()
expect mistakes_in("a x:16 if x != 0xFFFF\nb x:16 if x == 0xFFFF").is_empty()

test "a condition is judged by the adjusted values" {
  expect mistakes_in("a rd:3 x:13 return rd+8 if rd != 0\nb rd:3 x:13 return rd+8 if rd < 8") == [
    "1: 'rd != 0' is always true here, so it rules nothing out",
    "2: the conditions of 'b' leave no word",
  ]
}

test "conditions are all read before any is judged, and a bad one doesn't take the name" {
  expect mistakes_in("a x:16 if x >= 0 and y == 1\na x:16 if x < 0\na x:16") == [
    "1: a condition starts with 'y', which isn't a field here",
    "2: the conditions of 'a' leave no word",
  ]
}

// --- Damaged input ---

// The start of a line, which is left whole, and the words after it that are damaged.
const lines_to_damage: List<(Str, Str)> = [
  ("", "beq 0011 offset[8:5] cond:3 - offset[1|4:2] signed offset"),
  ("a x:8 y:8 return ", "x+0x10 y-8"),
  ("a x:8 y:8 signed x if ", "x >= -0x10 and y != x"),
]

test "a damaged line is read or refused, and never crashes" (position: u8, damage: Text) {
  for (start, words) in lines_to_damage {
    at = Int(position) % words.size
    _ = mistakes_in("{start}{words[..at]}{damage}{words[at + 1..]}")
  }
}
