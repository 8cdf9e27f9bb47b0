// Reads the words after a line's `return`:
//
//   rs1+8 exp-0x10
part of parser

fn adjust(edit fields: List<Field>, words: [Str]) {
  proved require fields.all_distinct(field => field.name)
  proved require every field in fields { field.adjustment == 0 }
  claim succeeds == syntax.are_adjustments(words, names_of(old fields))
  claim if succeeds { has_adjusted(old fields, fields, words) }

  if words.is_empty() {
    fail BadLine { message: "'return' needs adjustments after it, as in 'return rd+8'" }
  }

  for done, word in words {
    invariant done == 0 or syntax.are_adjustments(words[..done], names_of(old fields))
    invariant has_adjusted(old fields, fields, words[..done])

    (name, adjustment) = parse_adjustment(word)
    at = fields.find_where(known => known.name == name)
      else fail BadLine { message: "'{word}' adjusts '{name}', which isn't a field here" }
    if fields[at].adjustment != 0 {
      fail BadLine { message: "'{word}' adjusts '{name}' for the second time" }
    }

    fields[at].adjustment = adjustment
  }
}

// Reads NAME+NUMBER or NAME-NUMBER, and returns the name and the number with its sign.
fn parse_adjustment(word: Str) -> (Str, Adjustment) {
  claim succeeds == syntax.is_adjustment(word)
  claim if succeeds {
    result.0 == syntax.adjusted_name(word) and result.1 == syntax.added_by(word)
  }

  is_added = word.has('+')
  (name, some(number)) = word.cut(if is_added { '+' } else { '-' }) else fail BadLine {
    message: "expected an adjustment such as rd+8 or exp-0x10, but found '{word}'",
  }

  size = parse_unsigned(number) catch _ { fail wrong_number(word) }
  if not (1 <= size <= max_adjustment) { fail wrong_number(word) }
  (name, if is_added { size } else { -size })
}

fn wrong_number(word: Str) -> BadLine {
  rule = "from 1 to {max_adjustment}, in decimal with no leading 0 or in hex after 0x"
  BadLine { message: "'{word}' needs a number {rule}" }
}
