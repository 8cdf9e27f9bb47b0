// These tests run the real main on a simulated machine.
import server/scenarios { CommandResult, run_command, write_file }

// Runs a test's commands on a machine whose file cpu.isa has these patterns.
fn with_patterns(patterns: Str, scene: fn()) {
  scenarios.run(main, autostart: false, files: [("cpu.isa", patterns)], scene)
}

const two_patterns = "nop 0000 0000 0000 0000\nany 0000 ---- ---- ----\n"

test "check sums up the patterns" with scenarios {
  with_patterns(two_patterns, () => {
    expect run_command("check cpu.isa") == CommandResult {
      stdout: "2 patterns in 2 switches, nested 2 deep\nall 65,536 words checked\n",
    }
  })
}

test "a mistake is reported with its file and line" with scenarios {
  with_patterns("\nnop 0000\n", () => {
    stderr = "cpu.isa:2: error: 'nop' has 4 bits, but a word has 16\n"
    expect run_command("check cpu.isa") == CommandResult { exit_code: 1, stderr }
  })
}

test "a file that can't be read, or a wrong command, exits with 2" with scenarios {
  with_patterns("", () => {
    expect run_command("check x")
      == CommandResult { exit_code: 2, stderr: "decodegen: \"x\": no such file or folder\n" }
    write_file("binary", [u8(0xFF)])
    expect run_command("check binary").exit_code == 2
    expect run_command("").exit_code == 2
  })
}
