import ./samples { pattern_of }

fn words_of(parts: Str) -> WordSet { WordSet(pattern_of("a {parts}")) }

test "the hull has the bits that the conditions fix too" {
  (parts, diagram, has_holes) = each(
    ("0001 x:12", "0001 ---- ---- ----", false),
    ("0001 rd:4 x:8 if rd >= 8", "0001 1--- ---- ----", false),
    ("x:16 if x == 3", "0000 0000 0000 0011", false),
    ("x:16 if x <= 2", "0000 0000 0000 00--", true),
    ("x:8 y:8 if x == y", "---- ---- ---- ----", true),
  )
  set = words_of(parts)
  expect (set.hull.diagram(), set.has_holes()) == (diagram, has_holes)
}

fn sample_parts() -> Str {
  each(
    "0000 0000 0000 x:4",
    "0000 0000 0000 01 x:2",
    "0000 0000 0000 x:3 1",
    "0000 0000 0000 x:4 if x < 8",
    "0000 0000 0000 x:4 if x != 0",
    "0000 0000 0000 x:4 if x > 2",
    "0000 0000 0000 x:4 if x > 4 and x < 8",
    "0000 0000 0000 x:2 y:2 if x == y",
    "0000 0000 0000 x:2 y:2 if x != y",
  )
}

test "two sets compare as plain lists of their words do" {
  (a, b) = (words_of(sample_parts()), words_of(sample_parts()))
  words = List.filled_by(16, word => u16(word))
  shared = words.filter(word => a.has(word) and b.has(word))
  expect a.lowest_shared(b) == shared.first() and a.meets(b) == (shared.size > 0)
  expect a.is_within(b) == (shared == words.filter(word => a.has(word)))
  if a.is_within(b) and not b.is_within(a) { expect a.rank > b.rank }
}
