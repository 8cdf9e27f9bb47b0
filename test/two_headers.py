#!/usr/bin/env python3
"""Includes two headers in one source file, and sees whether a real compiler takes it."""
import os
import shutil
import subprocess
import sys
from pathlib import Path

PROGRAM = os.environ["PROGRAM"]
WARNINGS = ["-Wall", "-Wextra", "-Wundef", "-pedantic", "-Werror"]
COMPILERS = [["cc", "-std=c99"]] + ([["c++", "-x", "c++"]] if shutil.which("c++") else [])

if not shutil.which("cc"):
    Path(os.environ["SKIP_FILE"]).write_text("there's no C compiler")
    sys.exit()


def generate(patterns, prefix="isa"):
    command = [PROGRAM, "generate", "/dev/stdin", "--prefix", prefix]
    return subprocess.run(command, input=patterns, check=True, capture_output=True, text=True).stdout


def compile_both(first, second, rest=""):
    Path("first.h").write_text(first)
    Path("second.h").write_text(second)
    Path("both.c").write_text(f'#include "first.h"\n#include "second.h"\n{rest}\n')
    for compiler in COMPILERS:
        command = [*compiler, *WARNINGS, "-fsyntax-only", "both.c"]
        yield subprocess.run(command, capture_output=True, text=True)


def expect_stops(first, second):
    for ended in compile_both(first, second):
        assert ended.returncode != 0 and "--prefix" in ended.stderr, ended.stderr + first + second


def expect_compiles(first, second, prefixes):
    """Each prefix's decoder has to be there afterwards."""
    calls = " + ".join(f"(int){prefix}_identify(0)" for prefix in prefixes)
    for ended in compile_both(first, second, f"int main(void) {{ return {calls}; }}"):
        assert (ended.returncode, ended.stderr) == (0, ""), ended.stderr + first + second


CPU = "add 0001 rd:4 rs:4 rt:4\n"
DSP = "add 1000 rd:4 rs:4 rt:4\n"

expect_stops(generate(CPU), generate(DSP))
expect_stops(generate(DSP), generate(CPU))
expect_stops(generate(CPU, "cpu"), generate(DSP, "CPU"))
expect_compiles(generate(CPU), generate(CPU), ["isa"])
expect_compiles(generate(CPU, "cpu"), generate(DSP, "dsp"), ["cpu", "dsp"])
