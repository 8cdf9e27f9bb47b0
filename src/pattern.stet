// An instruction as its author described it.
import ./condition { Condition }
import ./encoding { Encoding }
import ./field { Field }
import ./syntax

pub data Pattern {
  name: Text,
  line: Int,
  encoding: Encoding,  // Its fixed bits.
  fields: List<Field> = [],
  conditions: List<Condition> = [],
}

pub fn Pattern.matches(self, word: u16) -> Bool {
  // The code and the claims both rest on this, so it has a claim of its own.
  claim result == (@encoding.matches(word) and every each in @conditions { each.holds(word) })

  @encoding.matches(word) and @conditions.all(condition => condition.holds(word))
}

pub spec fn Pattern.has_a_word(self) -> Bool {
  any word: u16 { @matches(word) }
}

// Each condition by itself rules out a word that has the fixed bits, and together they leave one.
pub spec fn Pattern.has_useful_conditions(self) -> Bool {
  @has_a_word() and every condition in @conditions {
    any word: u16 { @encoding.matches(word) and not condition.holds(word) }
  }
}

// Its conditions are about its own fields, and no two of those have the same name.
pub spec fn Pattern.tests_own_fields(self) -> Bool {
  @fields.all_distinct(field => field.name) and every condition in @conditions {
    @fields.has(condition.left) and if condition.right is :field(right) { @fields.has(right) }
  }
}

// Something that's wrong with a line of the pattern file.
pub data Mistake { line: Int, message: Text }

// A pattern file that can't be used, with its mistakes in the order of their lines.
pub data Rejected { mistakes: List<Mistake> }

// The name as it appears in a constant. Two patterns may not have the same one.
pub fn Pattern.constant_name(self) -> Text {
  claim result == syntax.constant_of(@name)

  @name.upper_ascii().replace(".", "_")
}

// No bit of the word is both fixed and in a field, or in two places among the fields.
pub spec fn Pattern.has_one_owner_per_bit(self) -> Bool {
  every at, field in @fields {
    field.bits.all_distinct(bit => bit.word_bit) and every bit in field.bits {
      not @encoding.fixes(bit.word_bit) and every other in @fields[..at] {
        every taken in other.bits { taken.word_bit != bit.word_bit }
      }
    }
  }
}
