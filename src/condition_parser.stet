// Reads the words after a line's `if`:
//
//   offset >= -128 and rd != rs
part of parser

fn parse_conditions(words: [Str], fields: [Field]) -> List<Condition> {
  claim succeeds == syntax.are_conditions(words, names_of(fields))
  claim if succeeds { syntax.has_conditions(result, words, fields) }

  if words.size % 4 != 3 or not every at in 0..words.size / 4 { words[4 * at + 3] == "and" } {
    fail BadLine { message: "'if' needs conditions of three words, as in 'if rd != 0 and rd < rs'" }
  }

  var conditions = List<Condition>()
  for at in 0..(words.size + 1) / 4 {
    conditions.push(parse_condition(words[4 * at], words[4 * at + 1], words[4 * at + 2], fields))
  }

  conditions
}

fn parse_condition(left: Str, symbol: Str, right: Str, fields: [Field]) -> Condition {
  claim succeeds == syntax.is_condition(left, symbol, right, names_of(fields))
  claim if succeeds { syntax.is_written_as(result, left, symbol, right, fields) }

  field = fields.first_where(known => known.name == left)
    else fail BadLine { message: "a condition starts with '{left}', which isn't a field here" }
  comparison = Comparison.all.first_where(each => each.symbol == symbol)
    else fail BadLine { message: "expected ==, !=, <, <=, > or >=, but found '{symbol}'" }
  operand = parse_operand(right, fields)
  Condition { left: field, comparison, right: operand, text: "{left} {symbol} {right}" }
}

fn parse_operand(word: Str, fields: [Field]) -> Operand {
  claim succeeds == (names_of(fields).has(word) or syntax.is_number(word))
  claim if succeeds { syntax.is_operand(result, word, fields) }

  if fields.first_where(known => known.name == word) is some(field) { return :field(field) }

  size = parse_unsigned(word.trim_prefix("-")) catch bad {
    message = match bad {
      :not_digits => "expected a number or one of the line's fields, but found '{word}'"
      :leading_zero => "'{word}' looks like bits: write a decimal with no leading 0, or hex"
    }

    fail BadLine { message }
  }

  :number(if word.starts_with("-") { -size } else { size })
}

fn check_conditions(pattern: Pattern) {
  claim succeeds == pattern.has_useful_conditions()

  words = pattern.encoding.words()
  for condition in pattern.conditions {
    if words.all(word => condition.holds(word)) {
      fail BadLine { message: "'{condition.text}' is always true here, so it rules nothing out" }
    }
  }

  if not words.any(word => pattern.matches(word)) {
    fail BadLine { message: "the conditions of '{pattern.name}' leave no word" }
  }
}
