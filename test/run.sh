#!/bin/sh
# Tries the built program's output and exit codes.
set -eu

echo 'nop 0000 0000 0000 0000' > good.isa
"$PROGRAM" check good.isa > out
grep -q '^1 pattern' out

echo 'nop 0000' > bad.isa
code=0
"$PROGRAM" check bad.isa 2> err || code=$?
test "$code" = 1
grep -q '^bad.isa:1: error: ' err

# A file with no adjustments gets the very header that it did before there were any, once its
# include guard is put back as it was then.
cat "$(dirname "$0")/../examples/pixie.isa" > plain.isa
echo 'far 1101 x[31:26] y[31:26] signed y if x > y' >> plain.isa
"$PROGRAM" generate plain.isa > plain.h
sed -e 's/^\(#define ISA_DECODER_H\) .*/\1/' -e '/^#elif /d' -e '/^#error /d' plain.h > old.h
test "$(cksum < old.h)" = '3183939365 5068'
