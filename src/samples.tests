// Instruction sets for the other modules' tests.
import ./encoding { Encoding }
import ./instruction_set { InstructionSet }
import ./parser
import ./pattern { Pattern }

pub fn set_of(lines: [Str]) -> InstructionSet {
  InstructionSet(parser.parse(lines.join("\n"))) catch _ { panic("the test's patterns are wrong") }
}

// One step in growing a set: a special case of an earlier pattern, or of the whole word.
pub data Sprout { parent: u8, mask: u16, thinning: u16, bits: u16 }

// Unrelated random patterns nearly always clash or never meet, so these are made to nest.
pub fn grow_set(sprouts: [Sprout]) -> InstructionSet {
  var patterns = List<Pattern>()
  for line, sprout in sprouts {
    parent = patterns.get(Int(sprout.parent) % (patterns.size + 1))?.encoding else encoding.any_word
    added = sprout.mask.rotate_left(line * 3) & ~sprout.thinning & ~parent.mask
    child = Encoding { mask: parent.mask | added, bits: parent.bits | (sprout.bits & added) }
    grown = patterns + [Pattern { name: "p{line}", line, encoding: child }]
    _ = InstructionSet(grown) catch _ { continue }
    patterns = grown
  }

  InstructionSet(patterns) catch _ { panic("each pattern was accepted as it was added") }
}
