import ./samples { set_of }

fn header_for(lines: [Str]) -> Text {
  render(decoder.generate(set_of(lines)) catch _ { panic("the check failed") }, "cpu")
}

test "a special case is a switch inside its general one's case" {
  expect header_for(["add 0001 rd:4 rs:4 rt:4", "move 0001 rd:4 rs:4 0000"]).contains("""
      switch ((word >> 12) & 0xF) \{
      case 0x1:
        switch (word & 0xF) \{
        case 0x0: return CPU_OP_MOVE;
        default: return CPU_OP_ADD;
        }
      default: return CPU_ILLEGAL;
      }
    """)
}

test "each field is one expression" {
  (parts, statement) = each(
    ("0000 x:4 0000 0000", "out.x = (word >> 8) & 0xF;"),
    ("0000 0000 x[15:8]", "out.x = (int32_t)(((uint32_t)word << 8) & 0xFF00);"),
    ("0000 0000 x:8 signed x", "out.x = cpu_sign_extend(word & 0xFF, 7);"),
    ("0000 x[7:4] 0000 x[3:0]", "out.x = ((word >> 4) & 0xF0) | (word & 0xF);"),
  )
  expect header_for(["op {parts}"]).contains(statement)
}

test "a member is widened only for a value that doesn't fit in an int32_t" {
  header = header_for(["a 00 x[31] y[31] z[30:19] signed y", "b 01 x:14"])
  expect header.contains("  int64_t x;\n  int32_t y;\n  int32_t z;\n")
}
