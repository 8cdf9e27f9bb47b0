// A comparison that a word's fields have to pass, such as `rd != 0`.
import ./field { Field }

pub table Comparison | symbol: Str {
  equal              | "=="
  unequal            | "!="
  less               | "<"
  at_most            | "<="
  greater            | ">"
  at_least           | ">="
}

pub fn Comparison.holds(self, left: Int, right: Int) -> Bool {
  // Of the three ways that two numbers can stand, each symbol allows those that it draws.
  claim if left < right {
    result == (@symbol == "<" or @symbol == "<=" or @symbol == "!=")
  }

  claim if left == right {
    result == (@symbol == "==" or @symbol == "<=" or @symbol == ">=")
  }

  claim if left > right {
    result == (@symbol == ">" or @symbol == ">=" or @symbol == "!=")
  }

  match self {
    :equal => left == right
    :unequal => left != right
    :less => left < right
    :at_most => left <= right
    :greater => left > right
    :at_least => left >= right
  }
}

pub type Operand = number(Int) | field(Field)

pub fn Operand.value(self, word: u16) -> Int {
  match self {
    :number(number) => number
    :field(field) => field.value(word)
  }
}

// `text` is its three words as they were written.
pub data Condition { left: Field, comparison: Comparison, right: Operand, text: Text }

pub fn Condition.holds(self, word: u16) -> Bool {
  @comparison.holds(@left.value(word), @right.value(word))
}
