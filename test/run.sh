#!/bin/sh
# Tries the built program's output and exit codes.
set -eu

echo 'nop 0000 0000 0000 0000' > good.isa
"$PROGRAM" check good.isa > out
grep -q '^1 pattern' out

echo 'nop 0000' > bad.isa
code=0
"$PROGRAM" check bad.isa 2> err || code=$?
test "$code" = 1
grep -q '^bad.isa:1: error: ' err
