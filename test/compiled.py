#!/usr/bin/env python3
"""Compiles generated decoders, runs them on every word, and compares them with a plain model.

The model works on strings of bits, and shares nothing with the generator.
"""
import functools
import operator
import os
import random
import re
import shutil
import subprocess
from pathlib import Path

PROGRAM = os.environ["PROGRAM"]
EXAMPLES = Path(__file__).resolve().parent.parent / "examples"
HAS_COMPILER = shutil.which("cc") is not None
WARNINGS = ["-Wall", "-Wextra", "-Wconversion", "-Wshadow", "-pedantic", "-Werror"]
COMPARISONS = {
    "==": operator.eq, "!=": operator.ne, "<": operator.lt,
    "<=": operator.le, ">": operator.gt, ">=": operator.ge,
}


@functools.cache  # Trying the conditions is slow, and a line is read several times.
class Pattern:
    def __init__(self, line):
        line, _, conditions = line.strip().partition(" if ")
        self.conditions = conditions.split(" and ") if conditions else []
        line, _, adjustments = line.partition(" return ")
        self.added = {name: int(n, 0) for name, n in re.findall(r"(\w+)([+-]\w+)", adjustments)}
        bits, _, signed = line.partition(" signed ")
        self.name, *parts = bits.split()
        self.signed = signed.split()
        self.slots = []  # From left to right: "0", "1", "-" or (field, bit of its value).
        for part in parts:
            if found := re.fullmatch(r"(\w+):(\d+)", part):
                part = f"{found[1]}[{int(found[2]) - 1}:0]"
            if found := re.fullmatch(r"(\w+)\[(.*)\]", part):
                for span in found[2].split("|"):
                    ends = [int(end) for end in span.split(":")]
                    self.slots += [(found[1], bit) for bit in range(ends[0], ends[-1] - 1, -1)]
            else:
                self.slots += part
        self.fields = {slot[0] for slot in self.slots if isinstance(slot, tuple)}
        fixed = words_of(self.slots)
        passing = {text: {w for w in fixed if self.holds(text, w)} for text in self.conditions}
        self.words = fixed.intersection(*passing.values())
        idle = [f"'{text}'" for text, words in passing.items() if words == fixed]
        self.mistake = idle[0] if idle else None if self.words else "no word"

    def holds(self, condition, word):
        left, symbol, right = condition.split()
        other = self.value(right, word) if right in self.fields else int(right, 0)
        return COMPARISONS[symbol](self.value(left, word), other)

    def value(self, field, word):
        if field not in self.fields:
            return 0
        digits = {s[1]: d for s, d in zip(self.slots, f"{word:016b}") if s[0] == field}
        binary = "".join(digits.get(bit, "0") for bit in range(max(digits), -1, -1))
        is_negative = field in self.signed and binary[0] == "1"
        return int(binary, 2) - (2 ** len(binary) if is_negative else 0) + self.added.get(field, 0)


def words_of(slots):
    words = [0]
    for slot in slots:
        digits = [int(slot)] if slot in ("0", "1") else [0, 1]
        words = [word * 2 + digit for word in words for digit in digits]
    return set(words)


def clash(a, b):
    return bool(a.words & b.words) and not (a.words < b.words or b.words < a.words)


def run(*command):
    return subprocess.run(command, check=True, stdout=subprocess.PIPE, text=True).stdout


def compare(text):
    Path("cpu.isa").write_text(text)
    lines = [line.partition("#")[0] for line in text.splitlines()]
    patterns = [Pattern(line) for line in lines if line.strip()]
    fields = sorted({field for pattern in patterns for field in pattern.fields})
    winners = {}
    for pattern in sorted(patterns, key=lambda pattern: -len(pattern.words)):
        winners.update(dict.fromkeys(pattern.words, pattern))

    command = [PROGRAM, "generate", "cpu.isa", "-o", "cpu.h"]
    warnings = subprocess.run(command, check=True, capture_output=True, text=True).stderr
    chosen = set(winners.values())
    hidden = [pattern.name for pattern in patterns if pattern not in chosen]
    assert [line.split("'")[1] for line in warnings.splitlines()] == hidden, warnings + text

    header = Path("cpu.h").read_text()
    for pattern in patterns:
        if pattern.conditions:
            assert f" if {' and '.join(pattern.conditions)} */" in header, text
    tested = re.findall(r"if \(.*\) return (\w+);", header)
    assert len(tested) == len(set(tested)), text

    if HAS_COMPILER:
        compare_compiled(text, winners, fields)

    illegal = [word for word in range(65536) if word not in winners]
    *gaps, total = run(PROGRAM, "unused", "cpu.isa").splitlines()
    listed = [words_of(gap[:19].replace(" ", "")) for gap in gaps]
    assert sorted(word for words in listed for word in words) == illegal, text
    assert [gap.split()[5] for gap in gaps] == [f"{len(words):,}" for words in listed], text
    assert total == f"# unused: {len(illegal):,} of 65,536 words", text
    tally = f"checked: {len(winners):,} legal, {len(illegal):,} illegal\n"
    assert run(PROGRAM, "check", "cpu.isa").endswith(tally), text


def compare_compiled(text, winners, fields):
    prints = "".join(f'printf(" %lld", (long long)in.{field});' for field in fields)
    Path("all.c").write_text(f"""
        #include <stdio.h>
        #include "cpu.h"
        int main(void) {{
          for (long word = 0; word < 65536; word++) {{
            struct isa_instruction in = isa_decode((uint16_t)word);
            printf("%s", isa_name(in.op)); {prints} puts("");
          }}
        }}\n""")
    run("cc", "-std=c99", *WARNINGS, "all.c", "-o", "all")
    if shutil.which("c++"):
        run("c++", "-x", "c++", *WARNINGS, "-fsyntax-only", "all.c")

    decoded = run("./all").splitlines()
    assert len(decoded) == 65536
    for word, line in enumerate(decoded):
        winner = winners.get(word)
        expected = [winner.name if winner else "(illegal)"]
        expected += [str(winner.value(field, word) if winner else 0) for field in fields]
        assert line.split() == expected, f"{word:#06x} gave {line}, not {expected}, for:\n{text}"


def compare_rejection(text):
    Path("cpu.isa").write_text(text)
    patterns = [Pattern(line) for line in text.splitlines()]
    expected = []
    for at, later in enumerate(patterns):
        if earlier := next((other for other in patterns[:at] if clash(other, later)), None):
            if earlier.words != later.words:
                why = "neither lies inside the other"
            elif earlier.conditions or later.conditions:
                why = "they match the very same words"
            else:
                why = "they have the same fixed bits"
            word = min(earlier.words & later.words)
            binary = f"{word:019_b}".replace("_", " ")
            expected.append(
                f"cpu.isa:{at + 1}: error: '{later.name}' overlaps '{earlier.name}' on line "
                f"{patterns.index(earlier) + 1}, and {why}: both match 0x{word:04X} ({binary})"
            )

    ended = subprocess.run([PROGRAM, "generate", "cpu.isa"], capture_output=True, text=True)
    assert (ended.returncode, ended.stdout) == (1, ""), text
    assert ended.stderr.splitlines() == expected, f"{ended.stderr}for:\n{text}"


def random_line(rng, name, parent):
    """Fixes a few more bits than `parent`, and scatters two fields over most of the rest."""
    slots = [slot if slot in ("0", "1") else "-" for slot in parent]
    start = rng.choice([0, 0, 4, 12])
    for at in [*range(start, start + rng.randint(0, 4)), *rng.sample(range(16), rng.randint(0, 2))]:
        if slots[at] == "-":
            slots[at] = rng.choice("01")
    unused_bits = {"x": list(range(16)), "y": rng.sample(range(32), 16)}
    owners = {at: rng.choice("xxy-") for at in reversed(range(16)) if slots[at] == "-"}
    for at, owner in owners.items():
        if owner != "-":
            slots[at] = f"{owner}[{unused_bits[owner].pop(0)}]"
    signed = [field for field in "xy" if field in owners.values() and rng.random() < 0.5]
    return " ".join([name, *slots, *(["signed", *signed] if signed else [])]) + "\n"


def compare_random(seed):
    rng = random.Random(seed)
    lines, patterns, clashing = [], [], []
    for number in range(80):
        parent = rng.choice(patterns).slots if patterns and rng.random() < 0.4 else "-" * 16
        line = random_line(rng, f"p{number}", parent)
        pattern = Pattern(line)
        if any(clash(pattern, other) for other in patterns):
            clashing.append(line)
        elif len(pattern.words) <= 8192 or seed % 4 == 0:  # Most sets leave some words illegal.
            lines.append(line)
            patterns.append(pattern)
    rng.shuffle(lines)
    compare("".join(lines))
    for line in clashing[:5]:
        compare_rejection("".join([*lines, line]))
    if clashing:
        compare_rejection("".join(rng.sample(lines + clashing, len(lines + clashing))))


def random_condition(rng, plain):
    """Compares a field with another, or with a number that's at or beside one of its values."""
    left, right = (rng.choice(sorted(plain.fields)) for _ in range(2))
    if left == right and rng.random() < 0.95:
        number = plain.value(left, rng.choice([0, 0xFFFF, *rng.sample(range(65536), 4)]))
        right = rng.choice([str, hex])(number + rng.choice([0, 0, 0, 1, -1]))
    return f"{left} {rng.choice(list(COMPARISONS))} {right}"


def with_adjustments(rng, layout):
    """Adds a number to most of its fields, or takes one away."""
    words = [
        field + rng.choice("+-") + rng.choice([str, hex])(rng.choice([1, 8, 1000, 32768, 65535]))
        for field in sorted(Pattern(f"p {layout}").fields)
        if rng.random() < 0.8
    ]
    return " ".join([layout, "return", *words]) if words else layout


def compare_random_conditions(seed, is_adjusted=False):
    """A few layouts share 1,024 words, so that their patterns often meet, nest or cross."""
    rng = random.Random(seed)
    fixed = rng.sample(range(16), 6)
    root = [rng.choice("01") if at in fixed else "-" for at in range(16)]
    layouts = [random_line(rng, "", root).strip() for _ in range(6)]
    if is_adjusted:
        layouts = [with_adjustments(rng, layout) for layout in layouts for _ in range(2)]
    lines, patterns, clashing, mistaken = [], [], [], []
    for number in range(120):
        line = f"p{number} {rng.choice(layouts)}"
        if (plain := Pattern(line)).fields and rng.random() < 0.9:
            conditions = [random_condition(rng, plain) for _ in range(rng.randint(1, 3))]
            line += " if " + " and ".join(conditions)
        pattern = Pattern(line)
        if pattern.mistake:
            mistaken.append(line + "\n")
        elif any(clash(pattern, other) for other in patterns):
            clashing.append(line + "\n")
        else:
            lines.append(line + "\n")
            patterns.append(pattern)
    rng.shuffle(lines)
    compare("".join(lines))
    compare_rejection("".join(rng.sample(lines + clashing, len(lines + clashing))))

    Path("cpu.isa").write_text("".join(mistaken + lines + clashing))
    errors = subprocess.run([PROGRAM, "check", "cpu.isa"], capture_output=True, text=True).stderr
    assert len(errors.splitlines()) == len(mistaken), errors
    for line, error in zip(mistaken, errors.splitlines()):
        assert Pattern(line).mistake in error, line + error


compare((EXAMPLES / "pixie.isa").read_text())
compare("")
compare("word 0 word:3 out:3 names:3 sign:3 bits:3\nop 1 isa_op:5 isa_instruction:5 ISA_OP_OP:5\n")
compare("any x:16\nlow 0 x:15\nhigh 1 x:15\neven 1 x:14 0\nodd 1 x:14 1\n")
compare("illegal word:16 signed word\n")
compare("a 00 x[31:18]\nb 01 x[31:18] signed x\nc 10 y[31] y[12:0] signed y\nd 11 z[0] x[13:1]\n")
compare("a 0 x[31:25] y[31:24] signed y if x > y\nb 1 x[31:17] signed x if x > -0x80000000\n")
compare("add 0001 x:12\nfew n:16 if n > 0x1000 and n < 0x1FFF\nmost n:16 if n != 7\n")
compare("""
    c.lw 010 imm[5:3] rs1:3 imm[2|6] rd:3 00 return rs1+8 rd+8 if rd != 8
    bra 1110 offset[12:1] signed offset return offset+4
    scale 1111 exp:4 rd:8 return exp-8
    halve 1111 exp:4 0000 0000
""")
compare("""
    fits 00 a[30:17] return a+0xFFFF
    under 01 b[31:18] signed b return b-1 if b != -2147483649
    above 10 c[31:18] return c-65535 if c > -65535
    below 11 d[31] e[12:0] signed d return d+1 e-1 if d < e
""")
compare("over x[30:15] return x+32768 if x > 0x7FFFFFFF\n")
for seed in range(12):
    compare_random(seed)
for seed in range(6):
    compare_random_conditions(seed)
for seed in range(int(os.environ.get("ADJUSTED_SETS", 0))):  # slow/adjusted.sh runs these.
    compare_random_conditions(seed, is_adjusted=True)

if not HAS_COMPILER:
    Path(os.environ["SKIP_FILE"]).write_text("there's no C compiler, so only the rest was compared")
