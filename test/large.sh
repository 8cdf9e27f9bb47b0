#!/bin/sh
# Runs a set with every opcode of up to LONGEST bits, each a special case of a shorter one.
set -eu
longest=${LONGEST:-13}

python3 - "$longest" > full.isa <<'PYTHON'
import sys
for length in range(int(sys.argv[1]) + 1):
    for opcode in range(2 ** length):
        bits = f"{opcode:016b}"[16 - length:]
        field = f"x:{16 - length} signed x" if length < 16 else ""
        print(f"p{bits} {bits} {field}")
PYTHON

"$PROGRAM" generate full.isa -o full.h 2> warnings
test "$(grep -c "return ISA_OP_P[01]\{$longest\};" full.h)" = $((1 << longest))
test "$(grep -c 'warning: no word decodes' warnings)" = $(((1 << longest) - 1))
test "$("$PROGRAM" unused full.isa)" = '# unused: 0 of 65,536 words'
