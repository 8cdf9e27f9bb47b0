#!/usr/bin/env python3
"""Includes two headers in one source file, and sees whether a real compiler takes it."""
import os
import random
import re
import shutil
import subprocess
import sys
from pathlib import Path

PROGRAM = os.environ["PROGRAM"]
WARNINGS = ["-Wall", "-Wextra", "-Wundef", "-pedantic", "-Werror"]
COMPILERS = [["cc", "-std=c99"]] + ([["c++", "-x", "c++"]] if shutil.which("c++") else [])

if not shutil.which("cc"):
    Path(os.environ["SKIP_FILE"]).write_text("there's no C compiler")
    sys.exit()


def generate(patterns, prefix="isa"):
    command = [PROGRAM, "generate", "/dev/stdin", "--prefix", prefix]
    return subprocess.run(command, input=patterns, check=True, capture_output=True, text=True).stdout


def compile_both(first, second, rest=""):
    Path("first.h").write_text(first)
    Path("second.h").write_text(second)
    Path("both.c").write_text(f'#include "first.h"\n#include "second.h"\n{rest}\n')
    for compiler in COMPILERS:
        command = [*compiler, *WARNINGS, "-fsyntax-only", "both.c"]
        yield subprocess.run(command, capture_output=True, text=True)


def expect_stops(first, second):
    for ended in compile_both(first, second):
        assert ended.returncode != 0 and "--prefix" in ended.stderr, ended.stderr + first + second


def expect_compiles(first, second, prefixes):
    """Each prefix's decoder has to be there afterwards."""
    calls = " + ".join(f"(int){prefix}_identify(0)" for prefix in prefixes)
    for ended in compile_both(first, second, f"int main(void) {{ return {calls}; }}"):
        assert (ended.returncode, ended.stderr) == (0, ""), ended.stderr + first + second


# What may be written at each place in a line, after its opcode.
CHOICES = [
    ["x:4 y:8", "y:8 x:4", "x[0|3:1] y:8", "x[4:1] y:8", "x:4 y:7 -", "x:4 y:7 0", "x:4 y:7 z:1"],
    ["", "signed x", "signed y", "signed x y"],
    ["", "return y+1", "return y-1", "return y+2", "return y+0x2"],
    ["", "if x != 2", "if x != 0x2", "if x != 4", "if x > 2", "if x != y"],
    ["", "# a comment"],
]
PREFIXES = ["isa", "ISA", "Isa", "isa_", "isa2", "isa_decoder_h"]


def text_of(lines):
    return "".join(f"p{at} {at:04b} {' '.join(line)}\n" for at, line in enumerate(lines))


def check_drawn_pair(seed):
    """Changes at most one thing in a set, and sometimes its prefix, and includes both headers."""
    rng = random.Random(seed)
    lines = [[rng.choice(each) for each in CHOICES] for _ in range(rng.randint(1, 16))]
    prefixes = [rng.choice(PREFIXES)] * 2 if rng.random() < 0.6 else rng.sample(PREFIXES, 2)
    first = generate(text_of(lines), prefixes[0])
    place = rng.randrange(len(CHOICES))
    rng.choice(lines)[place] = rng.choice(CHOICES[place])
    second = generate(text_of(lines), prefixes[1])
    for pair in [(first, second), (second, first)]:
        if first != second and prefixes[0].upper() == prefixes[1].upper():
            expect_stops(*pair)
        else:
            expect_compiles(*pair, prefixes)


def check_macros_are_refused_as_fields():
    """A macro would break any header that has a field of that name, its own or another's."""
    for macro in re.findall(r"#define (\w+)", generate(CPU)):
        command = [PROGRAM, "check", "/dev/stdin"]
        ended = subprocess.run(command, input=f"a {macro}:16", capture_output=True, text=True)
        assert "a field can't be named" in ended.stderr, macro


CPU = "add 0001 rd:4 rs:4 rt:4\n"
DSP = "add 1000 rd:4 rs:4 rt:4\n"

expect_stops(generate(CPU), generate(DSP))
expect_stops(generate(DSP), generate(CPU))
expect_stops(generate(CPU, "cpu"), generate(DSP, "CPU"))
expect_compiles(generate(CPU), generate(CPU), ["isa"])
expect_compiles(generate(CPU, "cpu"), generate(DSP, "dsp"), ["cpu", "dsp"])

# A header from before the guard had a value doesn't hide a newer one.
expect_stops("#ifndef ISA_DECODER_H\n#define ISA_DECODER_H\n#endif\n", generate(DSP))

check_macros_are_refused_as_fields()
for seed in range(100):
    check_drawn_pair(seed)
