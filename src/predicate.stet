// A condition as the generated code tests it, with shifts and masks in place of its fields.
import ./condition { Comparison, Condition }
import ./extractor { Extractor }

pub type Term = number(Int) | field(Extractor)

pub data Predicate { left: Extractor, comparison: Comparison, right: Term }

pub fn Predicate.new(condition: Condition) -> Predicate {
  claim every word: u16 { result.passes(word) == condition.holds(word) }

  right: Term = match condition.right {
    :number(number) => :number(number)
    :field(field) => :field(Extractor(field))
  }

  Predicate { left: Extractor(condition.left), comparison: condition.comparison, right }
}

pub fn Predicate.passes(self, word: u16) -> Bool {
  right = match @right {
    :number(number) => number
    :field(extractor) => extractor.apply(word)
  }

  @comparison.holds(@left.apply(word), right)
}
