import ./c_machine { Decoded }
import ./c_reader
import ./instruction_set { InstructionSet }
import ./samples { Draft, Sprout, add_fields, adjusted, grow_set, set_of, set_with_conditions }
import ./encoding

const pixie: [u8] = embed "../examples/pixie.isa"

const with_conditions: List<Str> = [
  "add 0001 rd:4 rs:4 rt:4",
  "move 0001 rd:4 rs:4 0000 if rd != 0",
  "discard 0001 0000 rs:4 rt:4",
  "c.lui 011 imm[17] rd:5 imm[16:12] 01 signed imm if imm != 0",
  "c.addi16sp 011 imm[9] 00010 imm[4|6|8:7|5] 01 signed imm if imm != 0",
]

fn header_for(lines: [Str]) -> Text {
  render(decoder.generate(set_of(lines)) catch _ { panic("the check failed") }, "cpu")
}

// Runs the printed C on these words, and compares it with the patterns themselves.
fn expect_decodes(set: InstructionSet, words: [u16]) {
  header = c_reader.read_header(render(decoder.generate(set), "Cpu_2"), "Cpu_2")
  members = Set.of(set.patterns.flat_map(each => each.fields.map(field => field.name))).keys()
  sizes = Map.of(
    set.patterns,
    each => (each.name, each.encoding.words().count(word => each.matches(word))),
  )
  by_size = set.patterns.sorted_by(each => sizes[each.name])
  for word in words {
    winner = by_size.first_where(each => each.matches(word))
    fields = members.map(name => {
      (name, winner?.fields.first_where(field => field.name == name)?.value(word) else 0)
    })

    expected = Decoded { name: winner?.name else "(illegal)", fields }
    expect (word, c_machine.decode(header, "Cpu_2", word)) == (word, expected)
  }
}

// The lowest and highest word of each pattern, one between, and those that are a bit away from
// them.
fn words_near(set: InstructionSet, noise: u16) -> List<u16> {
  var words: List<u16> = [noise]
  for each in set.patterns {
    for free in [0, noise, 0xFFFF] {
      inside = each.encoding.bits | (free & ~each.encoding.mask)
      for flipped in 0..=16 { words.push(inside ^ u16.wrap(1 << flipped)) }
    }
  }

  words
}

// --- How the switches and conditions are printed ---

test "a special case is a switch inside its general one's case" {
  expect header_for(["add 0001 rd:4 rs:4 rt:4", "move 0001 rd:4 rs:4 0000"]).contains("""
      switch ((word >> 12) & 0xF) \{
      case 0x1:
        switch (word & 0xF) \{
        case 0x0: return CPU_OP_MOVE;
        default: return CPU_OP_ADD;
        }
      default: return CPU_ILLEGAL;
      }
    """)
}

test "a condition is one line, and is shown beside its constant as it was written" {
  header = header_for(["swap a:8 b:8 signed b if a != b and b > -0x10"])
  expect header.contains("CPU_OP_SWAP, /* ---- ---- ---- ---- if a != b and b > -0x10 */")
  b = "cpu_sign_extend(word & 0xFF, 7)"
  expect header.contains("""
      if (((word >> 8) & 0xFF) != {b} && {b} > -16) return CPU_OP_SWAP;
      return CPU_ILLEGAL;
    """)
}

test "a word that fails a condition leaves the switch, and meets the other patterns after it" {
  expect header_for(with_conditions[..3]).contains("""
      case 0x1:
        switch ((word >> 8) & 0xF) \{
        case 0x0: return CPU_OP_DISCARD;
        default: break;
        }
        switch (word & 0xF) \{
        case 0x0:
          if (((word >> 8) & 0xF) != 0) return CPU_OP_MOVE;
          break;
        default: break;
        }
        return CPU_OP_ADD;
      default: return CPU_ILLEGAL;
    """)
}

test "a condition isn't repeated for the cases of other patterns" {
  (special, others) = each(
    ("swap a:8 b:8 if b > 1", List.filled_by(16, at => "p{at} {at.to_radix(2, 4)} x:4 00000000")),
    ("swap 00 a:7 b:7 if a != b", List.filled_by(12, at => "p{at} {(at + 4).to_radix(2, 4)} x:12")),
  )
  header = header_for(others.map(line => line[..]) + [special])
  expect header.count("return CPU_OP_SWAP;") == 1
}

expect header_for(["swap a:8 b:8 if a != b"]).lines().size < 100

// --- How the fields are printed ---

test "each field is one expression" {
  (parts, statement) = each(
    ("0000 x:4 0000 0000", "out.x = (word >> 8) & 0xF;"),
    ("0000 0000 x[15:8]", "out.x = (int32_t)(((uint32_t)word << 8) & 0xFF00);"),
    ("0000 0000 x:8 signed x", "out.x = cpu_sign_extend(word & 0xFF, 7);"),
    ("0000 x[7:4] 0000 x[3:0]", "out.x = ((word >> 4) & 0xF0) | (word & 0xF);"),
  )
  expect header_for(["op {parts}"]).contains(statement)
}

test "a member is widened only for a value that doesn't fit in an int32_t" {
  header = header_for(["a 00 x[31] y[31] z[30:19] signed y", "b 01 x:14"])
  expect header.contains("  int64_t x;\n  int32_t y;\n  int32_t z;\n")
}

test "an adjustment is added in the member's type, which is widened only if it has to be" {
  (parts, adjustment, member, value) = each(
    ("0000 x:4 0000 0000", 8, "int32_t", "(int32_t)((word >> 8) & 0xF) + 8"),
    ("x:16", -65535, "int32_t", "(int32_t)(word & 0xFFFF) - 65535"),
    ("x:16 signed x", 4, "int32_t", "cpu_sign_extend(word & 0xFFFF, 15) + 4"),
    ("x[30:15]", 32767, "int32_t", "& 0x7FFF8000) + 32767"),
    ("x[30:15]", 32768, "int64_t", "& 0x7FFF8000) + 32768"),
    ("x[31:16] signed x", 65535, "int32_t", "& 0xFFFF0000, 31) + 65535"),
    ("x[31:16] signed x", -1, "int64_t", "& 0xFFFF0000, 31) - 1"),
    ("x[31] 000 0000 0000 0000", -1, "int64_t", "& 0x80000000) - 1"),
  )
  set = adjusted(set_of(["op {parts}"]), [adjustment])
  header = render(decoder.generate(set), "cpu")
  expect header.contains("  {member} x;\n") and header.contains("{value};\n")
  expect_decodes(set, words_near(set, 0x5A96))
}

// --- Running the printed C for sample patterns ---

test "the sample console's header decodes every word" {
  set_time_limit(120s)
  set = set_of((pixie.utf8() else panic("it's text")).lines())
  expect_decodes(set, List.filled_by(encoding.word_count, word => u16(word)))
}

test "a header with no switch, or with fields at the limits, decodes as the patterns say" {
  lines: List<Str> = each(
    [],
    ["illegal word:16 signed word"],
    ["a 00 x[31:18]", "b 01 x[31:18] signed x", "c 10 y[31] y[12:0] signed y", "d 11 z[0] x[13:1]"],
    ["wide 0 x[0] x[31] y[30:18]", "narrow 1 x:14 y:1 signed y x"],
    ["narrow 1 x:15 signed x", "any ---- ---- ---- ----", "wide 01 x[31:18]"],
  )
  set = set_of(lines)
  expect_decodes(set, words_near(set, 0x5A96))
}

test "a word that a condition rules out goes to the next pattern, or is illegal" {
  header = c_reader.read_header(header_for(with_conditions), "cpu")
  words: List<u16> = [0x1000, 0x1100, 0x6105, 0x6101]
  expect words.map(word => c_machine.decode(header, "cpu", word).name)
    == ["discard", "move", "c.addi16sp", "(illegal)"]
}

test "a header with conditions decodes every word as the patterns say" {
  set_time_limit(120s)
  lines: List<Str> = each(
    with_conditions,
    ["add 0001 x:12", "few n:16 if n > 0x1000 and n < 0x1FFF", "most n:16 if n != 7"],
    ["a 0 x[31:25] y[31:24] signed y if x > y", "b 1 x[31:17] signed x if x > -0x80000000"],
    [
      "a 0 x:7 y[31:24] signed y return x-64 y-1 if x < 0 and y < x",
      "b 1 x:15 return x+8 if x != 8",
    ],
  )
  expect_decodes(set_of(lines), List.filled_by(encoding.word_count, word => u16(word)))
}

// --- Running the printed C for generated patterns ---

test "any header decodes as the patterns say" (sprouts: List<Sprout>, seed: u64, noise: u16) {
  set_time_limit(120s)
  set = add_fields(grow_set(sprouts), seed)
  expect_decodes(set, words_near(set, noise))
}

test "any header with adjustments decodes as the patterns say" (
  sprouts: List<Sprout>,
  seed: u64,
  adjustments: List<Adjustment>,
  noise: u16,
) {
  set_time_limit(120s)
  set = adjusted(add_fields(grow_set(sprouts), seed), adjustments)
  expect_decodes(set, words_near(set, noise))
}

test "any header with conditions decodes as the patterns say" (drafts: List<Draft>) {
  set_time_limit(120s)
  expect_decodes(set_with_conditions(drafts), List.filled_by(128, word => u16(word)))
}

test "any header with conditions on adjusted fields decodes as the patterns say" (
  drafts: List<Draft>,
  numbers: List<u8>,
) {
  set_time_limit(120s)
  set = set_with_conditions(drafts, numbers.map(number => Int(number) % 9 - 4))
  expect_decodes(set, List.filled_by(128, word => u16(word)))
}
