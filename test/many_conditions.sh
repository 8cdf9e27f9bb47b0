#!/bin/sh
# Runs COUNT patterns that have no fixed bits, and that only their conditions nest.
set -eu
count=${COUNT:-1000}

python3 - "$count" > nested.isa <<'PYTHON'
import sys
for number in range(int(sys.argv[1])):
    print(f"p{number} x:16 if x < {65535 - number}")
PYTHON

"$PROGRAM" generate nested.isa -o nested.h
test "$(grep -c 'return ISA_OP_P' nested.h)" = "$count"
test "$(wc -l < nested.h)" -lt $((7 * count + 100))
test "$("$PROGRAM" unused nested.isa | head -n 1)" = '1111 1111 1111 1111  # 1 word'
