// Patterns and instruction sets for the other modules' tests.
import random
import ./condition { Comparison }
import ./encoding { Encoding }
import ./field { Adjustment }
import ./instruction_set { InstructionSet }
import ./parser
import ./pattern { Pattern }

pub fn patterns_of(lines: [Str]) -> List<Pattern> {
  parser.parse(lines.join("\n")) catch _ { panic("the test has a typo") }
}

pub fn pattern_of(line: Str) -> Pattern {
  [only] = patterns_of([line]) else panic("expected one pattern")
  only
}

pub fn set_of(lines: [Str]) -> InstructionSet {
  InstructionSet(patterns_of(lines)) catch _ { panic("the test's patterns overlap") }
}

// One step in growing a set: a special case of an earlier pattern, or of the whole word.
pub data Sprout { parent: u8, mask: u16, thinning: u16, bits: u16 }

// Unrelated random patterns nearly always clash or never meet, so these are made to nest.
pub fn grow_set(sprouts: [Sprout]) -> InstructionSet {
  var patterns = List<Pattern>()
  for line, sprout in sprouts {
    parent = patterns.get(Int(sprout.parent) % (patterns.size + 1))?.encoding else encoding.any_word
    added = sprout.mask.rotate_left(line * 3) & ~sprout.thinning & ~parent.mask
    child = Encoding { mask: parent.mask | added, bits: parent.bits | (sprout.bits & added) }
    grown = patterns + [Pattern { name: "p{line}", line, encoding: child }]
    _ = InstructionSet(grown) catch _ { continue }
    patterns = grown
  }

  InstructionSet(patterns) catch _ { panic("each pattern was accepted as it was added") }
}

// Writes the set out with fields in most of its free bits, and reads it back. The bits of x keep
// their order, and those of y are scattered over all 32.
pub fn add_fields(set: InstructionSet, seed: u64) -> InstructionSet {
  var rng = random.new(seed), lines = List<Text>()
  for each in set.patterns {
    var x_bits = List.filled_by(16, bit => bit), y_bits = List.filled_by(32, bit => bit)
    rng.shuffle(edit y_bits)
    var line = each.name, signed = Set<Text>()
    for digit in each.encoding.diagram().replace(" ", "").chars {
      if digit != '-' or rng.below(5) == 0 {
        line.add(" {digit}")
        continue
      }

      (name, bit) = if rng.below(2) == 0 { ("x", x_bits.pop()) } else { ("y", y_bits.pop()) }
      line.add(" {name}[{bit else panic("a word has only 16 bits")}]")
      if rng.below(8) == 0 { signed.add(name) }
    }

    lines.push(if signed.is_empty() { line } else { "{line} signed {signed.keys().join(" ")}" })
  }

  set_of(lines.map(line => line[..]))
}

// Gives the set's fields these adjustments, in order, until either runs out. The set has no
// conditions.
pub fn adjusted(set: InstructionSet, adjustments: [Adjustment]) -> InstructionSet {
  var patterns = copy set.patterns, used = 0
  for edit each in patterns {
    for edit field in each.fields {
      field.adjustment = adjustments.get(used) else 0
      used += 1
    }
  }

  InstructionSet(patterns) catch _ { panic("an adjustment changed a pattern's words") }
}

// A line with one of a few layouts of the low six bits, and a condition on its field x.
pub data Draft { layout: u8, is_signed: Bool, comparison: Comparison, number: u8? }

const layouts: List<Str> = ["x:3 y:3", "y:2 x:4", "x[1|3] 1 y:2 x[2]", "0 x:2 y:2 0", "x:5 y:1"]

// Keeps each line that can be read, and that doesn't clash with those before it. `added` has what
// the first lines add to x.
pub fn set_with_conditions(drafts: [Draft], added: [Int] = []) -> InstructionSet {
  var lines = List<Text>()
  for at, draft in drafts {
    layout = layouts[Int(draft.layout) % layouts.size]
    signed = if draft.is_signed { "signed x" } else { "" }
    right = if draft.number is some(number) { "{Int(number) % 12 - 4}" } else { "y" }
    amount = added.get(at) else 0
    returns = if amount == 0 { "" } else { "return x{if amount > 0 { "+" } else { "" }}{amount}" }
    line = "p{at} 0000000000 {layout} {signed} {returns} if x {draft.comparison.symbol} {right}"
    _ = InstructionSet(parser.parse((lines + [line]).join("\n"))) catch _ { continue }
    lines.push(line)
  }

  set_of(lines.map(line => line[..]))
}
