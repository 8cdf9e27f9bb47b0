#!/bin/sh
# Tries the built program's output and exit codes.
set -eu

echo 'nop 0000 0000 0000 0000' > good.isa
"$PROGRAM" check good.isa > out
grep -q '^1 pattern' out

echo 'nop 0000' > bad.isa
code=0
"$PROGRAM" check bad.isa 2> err || code=$?
test "$code" = 1
grep -q '^bad.isa:1: error: ' err

# These headers are pinned byte for byte, since the include guard's value is a hash of their text.
# After any change to it, a header would no longer compile beside a copy that a user already has.
here=$(dirname "$0")
expect_header() {
  pinned="$here/headers/$1"
  shift
  "$PROGRAM" generate "$@" > generated.h
  diff -u "$pinned" generated.h
}

expect_header no_conditions.h "$here/headers/no_conditions.isa" --prefix Cpu
expect_header conditions.h "$here/headers/conditions.isa"

cat "$here/../examples/pixie.isa" > pixie_with_far.isa
echo 'far 1101 x[31:26] y[31:26] signed y if x > y' >> pixie_with_far.isa
expect_header pixie_with_far.h pixie_with_far.isa
