import ./samples { Sprout, grow_set, set_of }

const general = "addi 0001 rd:4 imm:8 signed imm"
const special = "dec 0001 rd:4 1111 1111"

// Checks a decoder that was made from other patterns, and returns the first word that it gets
// wrong.
fn first_wrong_word(made_from: [Str], meant: [Str] = [general, special]) -> u16? {
  other = set_of(made_from)
  extractors = other.patterns.map(each => each.fields.map(field => Extractor(field)))
  _ = check_every_word(
    set_of(meant),
    switch_tree.build(other),
    extractors,
  ) catch FailedCheck(failed) {
    return failed.word
  }

  none
}

expect first_wrong_word([general, special]) is none

test "the check finds a word that goes to the wrong pattern" {
  // The general pattern takes the special one's words.
  expect first_wrong_word([general, "dec 1111 rd:4 1111 1111"]) == 0x10FF

  // The special pattern takes words that it doesn't match.
  expect first_wrong_word([general, "dec 0001 rd:4 -111 1111"]) == 0x107F
}

test "the check finds a legal word that's refused, and an illegal one that's accepted" {
  expect first_wrong_word(["addi 0010 rd:4 imm:8 signed imm", special]) == 0x1000
  expect first_wrong_word(["addi -001 rd:4 imm:8 signed imm", special]) == 0x9000
}

test "the check finds a lost sign, swapped bits, a wrong name and a missing field" {
  expect first_wrong_word(["addi 0001 rd:4 imm:8", special]) == 0x1080
  expect first_wrong_word(["addi 0001 rd[2|3|1:0] imm:8 signed imm", special]) == 0x1400
  expect first_wrong_word(["addi 0001 rs:4 imm:8 signed imm", special]) == 0x1000
  expect first_wrong_word([general, "dec 0001 ---- 1111 1111"]) == 0x10FF
}

test "the check finds a word that a condition should have ruled out" {
  expect first_wrong_word([general, special], [general, "{special} if rd != 3"]) == 0x13FF
  expect first_wrong_word([general], ["{general} if imm != -2"]) == 0x10FE
}

test "the check reaches the last word" {
  set = set_of(["last 1111 1111 1111 1111"])
  expect check_every_word(set, :answer(none), [[]]) fails FailedCheck { word: 0xFFFF }
}

test "the decoder for any accepted set passes the check" (sprouts: List<Sprout>) {
  set_time_limit(120s)
  set = grow_set(sprouts)
  expect generate(set).patterns == set.patterns
}

test "a pattern is hidden only if its special cases leave it no word" {
  general_ones: List<Str> = ["any x:16", "pair 1111 1111 1111 111 x:1"]
  (special_ones, names) = each(
    (List<Str>(), List<Text>()),
    (["even 1111 1111 1111 1110"], []),
    (["odd 1111 1111 1111 1111"], []),
    (["even 1111 1111 1111 1110", "odd 1111 1111 1111 1111"], ["pair"]),
    (["low 0 x:15", "high 1 x:15", "even 1111 1111 1111 1110"], ["any"]),
  )
  set = set_of(special_ones + general_ones)
  expect generate(set).hidden_patterns().map(each => each.name) == names
}
