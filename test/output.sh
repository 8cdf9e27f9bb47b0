#!/bin/sh
# Aims -o at the links, pipes, devices and streams that a simulated machine doesn't have.
set -eu

echo 'add 0001 rd:4 rs:4 rt:4' > cpu.isa
echo 'mac 1 x:15' > dsp.isa
cp dsp.isa original
"$PROGRAM" generate cpu.isa > header

generate() { "$PROGRAM" generate cpu.isa -o "$1"; }

is_refused() {
  code=0
  "$@" 2> err || code=$?
  test "$code" = 2
  test "$(cat err)" = "decodegen: --out would overwrite a file that decodegen didn't write"
  cmp dsp.isa original
}

# It can't tell which file was piped in, or opened for it.
cat dsp.isa | is_refused "$PROGRAM" generate /dev/stdin -o dsp.isa
is_refused generate /dev/stdin < dsp.isa

# A file isn't a stream just because standard output is open on it too.
ln -s dsp.isa link
is_refused generate dsp.isa >> dsp.isa
is_refused generate link >> dsp.isa
is_refused generate link 1< dsp.isa

# A stream is added to, even if the shell has sent it to a file that was written by hand.
ln -s /dev/stdout to_stdout
for stream in /dev/stdout /dev/fd/1 /proc/self/fd/1 to_stdout /dev/stderr /dev/fd/2; do
  cp original log
  generate "$stream" >> log 2>&1
  cat original header | cmp - log
done

generate /dev/null
generate /dev/stdout | cmp - header
generate /dev/fd/3 3> empty
cmp empty header

# Nothing is read from a named pipe, which would wait for ever.
mkfifo pipe
timeout 60 cat pipe > piped &
timeout 60 "$PROGRAM" generate cpu.isa -o pipe
wait
cmp piped header
