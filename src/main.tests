// These tests run the real main on a simulated machine.
import server/scenarios {
  CommandResult, check_all_or_nothing, check_concurrent, read_file, read_file_bytes, run_command,
  write_file,
}
import ./c_machine
import ./c_reader

// Runs a test's commands on a machine whose file cpu.isa has these patterns.
fn with_patterns(patterns: Str, scene: fn()) {
  scenarios.run(main, autostart: false, files: [("cpu.isa", patterns)], scene)
}

const two_patterns = "nop 0000 0000 0000 0000\nany 0000 ---- ---- ----\n"

const old_header =
  "/* Generated by decodegen. To change it, edit the patterns and generate it again. */\r\n"
    + "#ifndef ISA_DECODER_H\r\n#define ISA_DECODER_H\r\n#endif\r\n"

// --- What each command gives ---

test "check sums up the patterns" with scenarios {
  (patterns, stdout) = each(
    (
      two_patterns,
      "2 patterns in 2 switches, nested 2 deep\n"
        + "all 65,536 words checked: 4,096 legal, 61,440 illegal\n",
    ),
    (
      "add 0001 rd:4 rs:4 rt:4\nmove 0001 rd:4 rs:4 0000 if rd != 0\ndiscard 0001 0000 rs:4 rt:4\n"
        + "far 1 to[31:17] signed to return to-1 if to != -0x1\n",
      "4 patterns in 4 switches, nested 3 deep\n"
        + "all 65,536 words checked: 36,863 legal, 28,673 illegal\n",
    ),
  )
  with_patterns(patterns, () => {
    expect run_command("check cpu.isa") == CommandResult { stdout }
  })
}

test "generate takes conditions, and check counts the words that they rule out" with scenarios {
  patterns = """
    add 0001 rd:4 rs:4 rt:4
    move 0001 rd:4 rs:4 0000 if rd != 0
    discard 0001 0000 rs:4 rt:4
    c.lui 011 imm[17] rd:5 imm[16:12] 01 signed imm if imm != 0
    c.addi16sp 011 imm[9] 00010 imm[4|6|8:7|5] 01 signed imm if imm != 0
    """
  with_patterns(patterns, () => {
    expect run_command("generate cpu.isa -o cpu.h") == CommandResult {}
    expect run_command("check cpu.isa").stdout.ends_with("6,112 legal, 59,424 illegal\n")
  })
}

test "unused lists the free encodings" with scenarios {
  (patterns, stdout) = each(
    (
      "a 00 x:14\nb 010 x:13\n",
      "011- ---- ---- ----  # 8,192 words\n1--- ---- ---- ----  # 32,768 words\n"
        + "# unused: 40,960 of 65,536 words\n",
    ),

    // The words that conditions rule out are free.
    (
      "lwsp 0 rd:5 imm:10 if rd != 0\nother 1 x:15\n",
      "0000 00-- ---- ----  # 1,024 words\n# unused: 1,024 of 65,536 words\n",
    ),
    (
      "jump offset[16|8:1|15:9] signed offset if offset > -65536 and offset != 0x2\n",
      "0000 0000 1000 0000  # 1 word\n1000 0000 0000 0000  # 1 word\n# unused: 2 of 65,536 words\n",
    ),

    // An adjustment by itself frees none.
    (
      "shl 0 rd:4 count:3 imm:8 return count+1 imm-0xFFFF rd+65535\n",
      "1--- ---- ---- ----  # 32,768 words\n# unused: 32,768 of 65,536 words\n",
    ),
    (
      "return 1--- ---- ---- ----\n"
        + "bra 01 offset[14:1] signed offset return offset+2  # from the next word\n",
      "00-- ---- ---- ----  # 16,384 words\n# unused: 16,384 of 65,536 words\n",
    ),

    // A condition sees the adjusted value.
    (
      "shl 0 count:4 rd:11 return count+1 if count != 1  # café\nother 1 x:15\n",
      "0000 0--- ---- ----  # 2,048 words\n# unused: 2,048 of 65,536 words\n",
    ),
    (
      "a x:16 return x-0x00A if x > -8 and x != -0\n",
      "0000 0000 0000 000-  # 2 words\n0000 0000 0000 -010  # 2 words\n"
        + "# unused: 4 of 65,536 words\n",
    ),

    // The file has a byte order mark, CR LF, a tab, and a keyword as an instruction's name.
    (
      "\u{feff}# Opcodes at the low end\r\n\r\n\tld.w rd:4 imm:10 00\r\n"
        + "if ---- ---- ---- --01 # only a name here\r\n",
      "---- ---- ---- --1-  # 32,768 words\n# unused: 32,768 of 65,536 words\n",
    ),
  )
  with_patterns(patterns, () => {
    expect run_command("unused cpu.isa") == CommandResult { stdout }
  })
}

test "generate prints the header, or saves it" with scenarios {
  with_patterns(two_patterns, () => {
    printed = run_command("generate cpu.isa --prefix cpu")
    expect printed.exit_code == 0 and printed.stdout.contains("case 0x0: return CPU_OP_NOP;")
    expect run_command("generate cpu.isa --prefix cpu -o cpu.h") == CommandResult {}
    expect read_file("cpu.h") == printed.stdout
    expect run_command("generate cpu.isa --prefix 8bit").exit_code == 2
  })
}

test "the same patterns and prefix give the same bytes, whatever their file" with scenarios {
  with_patterns(two_patterns, () => {
    write_file("copy.isa", "# A copy\n{two_patterns}")
    expect run_command("generate copy.isa") == run_command("generate cpu.isa")
  })
}

// Returns the instruction's name and its fields that aren't 0, as the saved header decodes them.
fn decoded_by(path: Str, word: u16) -> Text {
  header = c_reader.read_header(read_file(path) else panic("it wasn't written"), "isa")
  decoded = c_machine.decode(header, "isa", word)
  fields = decoded.fields.filter(field => field.1 != 0).map(((name, value)) => " {name}={value}")
  decoded.name + fields.join("")
}

test "a field comes back with its own line's number added" with scenarios {
  patterns = """
    c.lw 010 imm[5:3] rs1:3 imm[2|6] rd:3 00 return rs1+8 rd+8
    bra 1110 offset[12:1] signed offset return offset+4
    scale 1111 exp:4 rd:8 return exp-8
    halve 1111 exp:4 0000 0000

    """
  with_patterns(patterns, () => {
    expect run_command("generate cpu.isa -o cpu.h") == CommandResult {}
    words: List<u16> = [0x4188, 0xEFFE, 0xE000, 0xF301, 0xF300, 0x0000]
    expect words.map(word => decoded_by("cpu.h", word)) == [
      "c.lw rs1=11 rd=10", "bra", "bra offset=4", "scale rd=1 exp=-5", "halve exp=3", "(illegal)",
    ]
  })
}

// --- Warnings ---

test "a pattern that its special cases cover gets a warning" with scenarios {
  with_patterns("left 00 x:14\nshift 0 x:15\nright 01 x:14\n", () => {
    ended = run_command("{each("check", "generate")} cpu.isa")
    expect ended.exit_code == 0
    expect ended.stderr
      == "cpu.isa:2: warning: no word decodes to 'shift', because its special cases cover it\n"
  })
}

test "special cases can cover a pattern by their conditions" with scenarios {
  patterns = "low n:16 if n <= 2\npair 0000 0000 0000 00 x:2\nthree n:16 if n == 3\n"
  with_patterns(patterns, () => {
    stderr = "cpu.isa:2: warning: no word decodes to 'pair', because its special cases cover it\n"
    expect run_command("generate cpu.isa -o cpu.h") == CommandResult { stderr }
  })
}

// --- Mistakes in the patterns ---

test "a mistake is reported with its file and line" with scenarios {
  with_patterns("\nnop 0000\n", () => {
    stderr = "cpu.isa:2: error: 'nop' has 4 bits, but a word has 16\n"
    expect run_command("check cpu.isa") == CommandResult { exit_code: 1, stderr }
  })
}

test "every overlap is printed, whichever the command" with scenarios {
  with_patterns("high 1 x:15\n# A comment\nodd x:15 1\nlow 0 x:15\nsame 1 y:15\n", () => {
    ended = run_command("{each("check", "generate", "unused")} cpu.isa")
    expect (ended.exit_code, ended.stdout) == (1, "")
    expect ended.stderr.lines().map(line => line.cut(',').0) == [
      "cpu.isa:3: error: 'odd' overlaps 'high' on line 1",
      "cpu.isa:4: error: 'low' overlaps 'odd' on line 3",
      "cpu.isa:5: error: 'same' overlaps 'high' on line 1",
    ]
  })
}

test "one mistake prints one error and exits with 1, whichever the command" with scenarios {
  (patterns, part) = each(
    (
      "ld.w 0 x:15\nLD_W 1 x:15\n",
      "cpu.isa:2: error: the name 'LD_W' is taken by 'ld.w' on line 1",
    ),

    // Adjustments
    ("add 0001 rd:4 rs:4 rt:4\nmove 0001 rd:4 rs:4 0000 return rd+8 rt+8\n", "rt+8"),
    ("addi 0011 rd:4 imm:8 return rd+8 imm+1 rd-2\n", "rd-2"),
    ("addi 0011 rd:4 imm:8 return imm+0x10000 rd+0\n", "imm+0x10000"),
    ("nop 0000 0000 0000 0000\naddi 0011 rd:4 imm:8 signed imm return\n", "cpu.isa:2: error"),
    (
      "a x:8 y:8 signed x return x+08 if y = 1\n",
      "cpu.isa:1: error: 'x+08' needs a number from 1 to 65535",
    ),

    // Conditions
    ("addi 0011 rd:4 imm:8 signed imm if rd != 0 and imm != 0xFF\n", "imm != 0xFF"),
    ("beq 1000 offset[8:1] rs:4 if offset > 2 and offset < 4\n", "no word"),
    ("a x:16\nb x:16\nc x:16 if x < 0\n", "cpu.isa:3: error: the conditions"),

    // Overlaps that conditions make, or that an adjustment doesn't prevent
    ("add 0001 rd:4 rs:4 rt:4 if rd != rs\nmove 0001 rd:4 rs:4 0000\n", "both match 0x1010"),
    ("upper 0001 rd:4 imm:8 if rd >= 8\nwide 0001 1 x:11\n", "both match 0x1800"),
    ("low 0001 rd:4 imm:8\nhigh 0001 rd:4 imm:8 return rd+16\n", "both match 0x1000"),
  )
  with_patterns(patterns, () => {
    ended = run_command("{each("check", "generate", "unused")} cpu.isa")
    expect (ended.exit_code, ended.stdout, ended.stderr.lines().size) == (1, "", 1)
    expect ended.stderr.contains(part)
  })
}

test "a file whose lines end with CR isn't taken for one long comment" with scenarios {
  with_patterns("# My console\rlow 0 x:15\rhigh 1 x:15\r", () => {
    write_file("cpu.h", old_header)
    stderr = "cpu.isa:1: error: a line ends with LF or CR LF, but this one is broken by a lone CR\n"
    expect run_command("generate cpu.isa -o cpu.h") == CommandResult { exit_code: 1, stderr }
    expect read_file("cpu.h") == old_header
  })
}

// --- Reading the file as text ---

test "a file that can't be read, or a wrong command, exits with 2" with scenarios {
  with_patterns("", () => {
    expect run_command("check x")
      == CommandResult { exit_code: 2, stderr: "decodegen: \"x\": no such file or folder\n" }
    write_file("binary", [u8(0xFF)])
    expect run_command("check binary").exit_code == 2
    expect run_command("").exit_code == 2
  })
}

test "a comment may have any letter in UTF-8" with scenarios {
  with_patterns("any x:16  # café\n", () => {
    expect run_command("unused cpu.isa")
      == CommandResult { stdout: "# unused: 0 of 65,536 words\n" }
  })
}

fn not_text(line: Int) -> CommandResult {
  CommandResult { exit_code: 2, stderr: "decodegen: \"cpu.isa\": line {line} isn't UTF-8 text\n" }
}

test "a byte that isn't UTF-8 is reported with its line, and nothing else is" with scenarios {
  (before, bad, after, line) = each(
    ("nop 0000\n\n# caf", u8(0xE9), "\n", 3),
    ("", u8(0xFF), "", 1),
    ("# café\r\n# a\rb\u{2028}\n\n", u8(0x80), "\n\n", 4),
    ("\n# cut short by the line's end: ", u8(0xC3), "\n\n", 2),
    ("\n# cut short by the file's end: ", u8(0xF0), "", 2),
    ("\n".repeat(1233)[..], u8(0xE9), "", 1234),
  )
  with_patterns("", () => {
    write_file("cpu.isa", concat([before, [bad], after]))
    expect run_command("{each("check", "generate", "unused")} cpu.isa") == not_text(line)
  })
}

// Bytes that are drawn one by one seldom make a long character, or more than one line.
type Piece = line_end | whole(Char) | cut_short(Char) | byte(u8)

fn Piece.bytes(self) -> List<u8> {
  match self {
    :line_end => ['\n']
    :whole(letter) => "{letter}".into_bytes()
    :cut_short(letter) => copy "{letter}".bytes[..letter.utf8_size() - 1]
    :byte(byte) => [byte]
  }
}

test "the line that's named is the first that isn't text by itself" (pieces: List<Piece>)
    with scenarios {
  contents = pieces.flat_map(piece => piece.bytes())
  with_patterns("", () => {
    write_file("cpu.isa", contents)
    ended = run_command("check cpu.isa")
    match contents.split('\n').list().find_where(line => line.utf8() is none) {
      some(at) => expect ended == not_text(at + 1)
      none => expect ended.exit_code is 0 | 1
    }
  })
}

// --- What -o replaces ---

const not_ours = CommandResult {
  exit_code: 2,
  stderr: "decodegen: --out would overwrite a file that decodegen didn't write\n",
}

test "the decoder never overwrites the patterns" with scenarios {
  patterns = each(two_patterns, "add 0001 rd:4 rs:4 rt:4\n")
  with_patterns(patterns, () => {
    expect run_command("generate cpu.isa -o ./cpu.isa")
      == CommandResult { exit_code: 2, stderr: "decodegen: --out would overwrite the patterns\n" }
    expect read_file("cpu.isa") == patterns
  })
}

test "the decoder never overwrites what was written by hand" with scenarios {
  contents = each(
    "mac 1 x:15\n",
    "int main(void) \{ return 0; }\n",
    "/* My own helpers, above a pasted decoder. */\n{old_header}",
    two_patterns,
  )
  with_patterns(two_patterns, () => {
    write_file("mine", contents)
    expect run_command("generate cpu.isa -o mine") == not_ours
    expect read_file("mine") == contents
  })
}

test "the decoder replaces an old header, or an empty file" with scenarios {
  with_patterns(two_patterns, () => {
    write_file("cpu.h", each(old_header, ""))
    expect run_command("generate cpu.isa -o cpu.h") == CommandResult {}
    expect read_file("cpu.h") == run_command("generate cpu.isa").stdout
  })
}

// The file begins with some of a header, so that many are near misses.
test "a file is replaced just if it's empty or begins as a header does" (
  shared_size: u8,
  rest: List<u8>,
  is_linked: Bool,
) with scenarios {
  contents = concat([old_header.first_bytes(Int(shared_size) % 32), rest])
  with_patterns(two_patterns, () => {
    write_file("target", contents)
    file_details.make_symlink("target", "link")
    ended = run_command("generate cpu.isa -o {if is_linked { "link" } else { "target" }}")
    if contents.is_empty() or contents.starts_with("/* Generated by decodegen.") {
      expect ended == CommandResult {}
      expect read_file("target") == run_command("generate cpu.isa").stdout
    } else {
      expect ended == not_ours
      expect read_file_bytes("target") == contents
    }
  })
}

test "a file that can't be read is left alone" with scenarios {
  contents = each(old_header, "", "mine")
  with_patterns(two_patterns, () => {
    write_file("cpu.h", contents)
    file_details.chmod("cpu.h", 0o200)
    expect run_command("generate cpu.isa -o cpu.h")
      == CommandResult { exit_code: 2, stderr: "decodegen: \"cpu.h\": access is denied\n" }
    file_details.chmod("cpu.h", 0o600)
    expect read_file("cpu.h") == contents
  })
}

test "patterns that are rejected leave the previous decoder alone" with scenarios {
  with_patterns("high 1 x:15\nodd x:15 1\n", () => {
    write_file("cpu.h", old_header)
    stderr =
      "cpu.isa:2: error: 'odd' overlaps 'high' on line 1, and neither lies inside the other: "
        + "both match 0x8001 (1000 0000 0000 0001)\n"
    expect run_command("generate cpu.isa -o cpu.h") == CommandResult { exit_code: 1, stderr }
    expect read_file("cpu.h") == old_header
  })
}

test "a mistake in the patterns comes before a refusal to overwrite" with scenarios {
  with_patterns("high 1 x:15\nodd x:15 1\n", () => {
    write_file("cpu.h", "int mine;\n")
    ended = run_command("generate cpu.isa -o cpu.h")
    expect (ended.exit_code, ended.stderr.lines().size) == (1, 1)
    expect ended.stderr.contains("both match 0x8001")
    expect read_file("cpu.h") == "int mine;\n"
  })
}

test "two runs can write one header at the same time" with scenarios {
  with_patterns(two_patterns, () => {
    if each(true, false) { write_file("cpu.h", old_header) }
    check_concurrent("generate cpu.isa -o cpu.h", "generate cpu.isa -o cpu.h --prefix cpu")
  })
}

test "whatever fails, the decoder is the old one or the new one" with scenarios {
  set_time_limit(120s)
  with_patterns(two_patterns, () => {
    write_file("cpu.h", old_header)
    check_all_or_nothing("generate cpu.isa -o cpu.h")
  })
}
