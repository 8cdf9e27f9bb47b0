import ./samples { Sprout, grow_set, set_of }

fn names_of(set: InstructionSet, words: [u16]) -> List<Text> {
  tree = build(set)
  words.map(word => if tree.identify(word) is some(at) { set.patterns[at].name } else { "illegal" })
}

test "a special case wins over a general one, in any order" {
  lines = ["add 0001 rd:4 rs:4 rt:4", "move 0001 rd:4 rs:4 0000", "nop 0001 0000 0000 0000"]
  order = each([0, 1, 2], [2, 1, 0], [1, 2, 0], [1, 0, 2])
  expect names_of(set_of(order.map(at => lines[at])), [0x1000, 0x1200, 0x1001, 0x1234, 0x2000])
    == ["nop", "move", "add", "add", "illegal"]
}

test "bits that the same patterns fix are tested in one switch" {
  tree = build(set_of(["b 0-1 x:12 0", "a 0-0 x:12 1", "c 1-1 x:12 0"]))
  :switch(switch) = tree else panic("expected a switch")
  expect (switch.shift, switch.mask, tree.switch_count()) == (0, 0xA001, 1)
  expect switch.cases.map(case => case.key) == [0x0001, 0x2000, 0xA000]
}

test "one short opcode doesn't split the switch for the longer ones" {
  set = set_of(["a 000 x:13", "b 001 x:13", "c 010 x:13", "d 101 x:13", "jump 11 x:14"])
  expect build(set).switch_count() == 1
  expect names_of(set, [0x6000, 0xA000, 0xC000, 0xE000]) == ["illegal", "d", "jump", "jump"]
}

test "a few long opcodes don't widen the switch for the shorter ones" {
  tree = build(set_of(["a 000 x:13", "b 001 x:13", "c 01 x:14", "d 10 x:14", "e 11 x:14"]))
  expect tree is :switch(switch) and switch.mask == 0x3
}

test "patterns are told apart even if no bit is fixed in them all" {
  set = set_of(["a 01- x:13", "b -01 x:13", "c 1-0 x:13"])
  expect names_of(set, [0x0000, 0x2000, 0x4000, 0x6000, 0x8000, 0xA000, 0xC000, 0xE000])
    == ["illegal", "b", "a", "a", "c", "b", "c", "illegal"]
}

test "a switch with every key has no branch that can't be reached" {
  cases = [Case { key: 0, body: :answer(0) }]
  expect build(set_of(["low 0 x:15", "high 1 x:15"]))
    == :switch(Switch { shift: 15, mask: 1, cases, otherwise: :answer(1) })
}

expect build(set_of([])) == :answer(none)
expect build(set_of(["data x:16"])) == :answer(0)

test "the tree agrees with a search for the smallest match" (sprouts: List<Sprout>, noise: u16) {
  set = grow_set(sprouts)
  tree = build(set)
  for near in set.patterns {
    inside = near.encoding.bits | (noise & ~near.encoding.mask)
    for flipped in 0..=16 {
      word = inside ^ u16.wrap(1 << flipped)
      matching = set.patterns.filter(each => word & each.encoding.mask == each.encoding.bits)
      expect tree.identify(word).map(at => set.patterns[at].line)
        == matching.min_by(each => each.encoding.size())?.line
    }
  }
}
