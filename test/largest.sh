#!/bin/sh
# No set is larger than this one: every opcode of every length, each a special case of a shorter one.
set -eu

python3 - > full.isa <<'PYTHON'
for length in range(17):
    for opcode in range(2 ** length):
        bits = f"{opcode:016b}"[16 - length:]
        field = f"x:{16 - length} signed x" if length < 16 else ""
        print(f"p{bits} {bits} {field}")
PYTHON

"$PROGRAM" generate full.isa -o full.h 2> warnings
test "$(grep -c 'return ISA_OP_P[01]\{16\};' full.h)" = 65536
test "$(grep -c 'warning: no word decodes' warnings)" = 65535
test "$("$PROGRAM" unused full.isa)" = '# unused: 0 of 65,536 words'
