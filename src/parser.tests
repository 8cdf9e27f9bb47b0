import ./encoding { Encoding }

// Returns the file's mistakes, each as "LINE: MESSAGE".
fn mistakes_in(text: Str) -> List<Text> {
  _ = parse(text) catch rejected { return rejected.mistakes.map(m => "{m.line}: {m.message}") }
  []
}

test "bits are read from the most significant down, however they're spaced" {
  patterns = parse("# Comment\r\n\r\n\tld.w 1 0-0\t--------  0011 # load\r\nnop 0000000000000000")
  expect patterns.map(p => (p.name, p.line)) == [("ld.w", 3), ("nop", 4)]
  expect patterns[0].encoding == Encoding { mask: 0xD00F, bits: 0x8003 }
  expect patterns[1].encoding == Encoding { mask: 0xFFFF, bits: 0 }
}

expect parse("").is_empty()

test "every line that has a mistake is reported" {
  text = """
    short 0000 0000 0000 000
    long 0000 0000 0000 0000 0
    bare
    0000 0000 0000 0000
    typo 0000 0000 0000 0002
    """
  expect mistakes_in(text) == [
    "1: 'short' has 15 bits, but a word has 16",
    "2: 'long' has 17 bits, but a word has 16",
    "3: 'bare' has 0 bits, but a word has 16",
    "4: a line starts with an instruction's name, but this has '0000'",
    "5: expected bits such as 01-, but found '0002'",
  ]
}

test "names that would make the same constant are refused" {
  name = each("ld.w", "LD.W", "ld_w")
  expect mistakes_in("ld.w 0000000000000000\n{name} 1111111111111111")
    == ["2: the name '{name}' is taken by 'ld.w' on line 1"]
}
