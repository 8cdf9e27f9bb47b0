// Reads a pattern file. Each line has an instruction's name, and then its bits from 15 down to 0.
import ./encoding { any_word, word_size }
import ./pattern { Mistake, Pattern, Rejected }

// What a pattern says about one bit of the word.
type Slot = fixed(Bool) | ignored

type BadLine { message: Text }

// Returns the patterns in the file's order, or fails with the first mistake of each line.
pub fn parse(text: Str) -> List<Pattern> {
  var patterns = List<Pattern>(), mistakes = List<Mistake>(), by_constant = Map<Text, Size>()
  for index, content in text.lines() {
    line = index + 1
    (code, _) = content.cut('#')
    words = code.words().list()
    if words.is_empty() { continue }

    parsed = parse_pattern(words[0], words[1..], line) catch bad {
      mistakes.push(Mistake { line, message: bad.message })
      continue
    }

    if by_constant.get(parsed.constant_name()) is some(earlier) {
      mistakes.push(name_is_taken(parsed, patterns[earlier]))
    } else {
      by_constant[parsed.constant_name()] = patterns.size
      patterns.push(parsed)
    }
  }

  if not mistakes.is_empty() { fail Rejected { mistakes } }
  patterns
}

fn name_is_taken(later: Pattern, earlier: Pattern) -> Mistake {
  message = "the name '{later.name}' is taken by '{earlier.name}' on line {earlier.line}"
  Mistake { line: later.line, message }
}

fn parse_pattern(name: Str, parts: [Str], line: Int) -> Pattern {
  if not is_name(name.replace(".", "_")) {
    fail BadLine { message: "a line starts with an instruction's name, but this has '{name}'" }
  }

  var slots = List<Slot>()
  for part in parts { slots.append(parse_part(part)) }
  if slots.size != word_size {
    size = slots.size.with_noun("bit", "bits")
    fail BadLine { message: "'{name}' has {size}, but a word has {word_size}" }
  }

  var encoding = any_word
  for index, slot in slots {
    bit = word_size - 1 - index
    match slot {
      :fixed(is_set) => encoding = encoding.with_bit(bit, is_set)
      :ignored => {}
    }
  }

  Pattern { name, line, encoding }
}

fn parse_part(part: Str) -> List<Slot> {
  if part.bytes.all(c => c is '0' | '1' | '-') {
    return part.bytes.map(c => if c == '-' { Slot.ignored } else { Slot.fixed(c == '1') })
  }

  fail BadLine { message: "expected bits such as 01-, but found '{part}'" }
}

// A letter, and then any letters, digits and underscores.
pub fn is_name(text: Str) -> Bool {
  text.bytes.first() is some(first)
    and first.is_letter()
    and text.bytes.all(c => c.is_letter() or c.is_digit() or c == '_')
}
