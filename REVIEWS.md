# Reviews

## 2027-01-07, at fad0499 (adjustments)
**No bug found.**

### For the owner to decide
1. **A condition sees the adjusted value, and a mix-up can be silent.** This is the open question in
   NOTES.md. It follows rule 8 and README.md, so it isn't counted as a bug. But adding `return` to a
   line that has an `if` can change which words the line matches. `shl 0010 count:4 rd:8 if count != 1`
   rules out 0x21xx. With `return count+1` before the `if`, 0x2100 is `shl` and 0x2000 is illegal.
   There's an error only where the condition becomes always true or leaves no word, or where the
   change makes an overlap.
2. **Only `-o` is kept off the pattern file.** `generate p.isa >> p.isa` adds the header to the
   patterns and exits with 0. And since an empty file is accepted, as the owner settled, one that was
   emptied by accident makes `generate -o` replace a good header with one that calls every word
   illegal, with no warning.
3. **One byte that isn't UTF-8 stops the whole file,** even in a comment, such as `# café` saved as
   Latin-1. It exits with 2 and "it isn't UTF-8 text", and names no line.

### What was tried
- **The printed C,** which isn't proved. 600 random sets (7,801 patterns) mixed scattered and signed
  fields, values up to bit 31, adjustments up to 65535 either way, conditions and special cases. Each
  was compiled as C99 with the undefined-behavior sanitizer and as C++ at `-O2`, with no warning
  under `-Wall -Wextra -Wconversion -pedantic`. Every word, and the `unused` list, agreed with a
  model written for this review. The ticket's three example words decode as it says.
- **Files with no adjustments.** 200 random sets, both accepted and rejected, gave the same output,
  errors and exit codes as the build before the ticket (730616a), in all three commands.
- **Reading.** About 40 odd lines and files: numbers out of range or past 64 bits, doubled signs,
  clauses out of order, a repeated adjustment, instructions named `return`, `if` and `signed`, CR LF,
  a byte order mark, a NUL and Unicode lookalikes. Fields named after each of stdint.h's macros and
  after the header's own names are either refused, or compile.
- **Files.** `-o` aimed at the patterns through a link, a hard link, a linked folder and /dev/stdin
  is refused. Also a linked output, a full disk, a missing folder, a file cut off in an adjustment,
  piping the program into itself, and six runs writing one header at once.
- **Size.** All 131,071 patterns with every field adjusted take about 10 s. A thousand with
  conditions and no fixed bits take 2 to 7 s, and four thousand about 18 s.

## 2027-01-07, at 2c8c025 (the command line, messages and nested conditions)
**No bug found.** This review looked where the one above didn't.

### For the owner to decide
1. **`-o` replaces any file but the one that it's reading, without a word.** `generate a.isa -o b.isa`
   puts a header in place of a second pattern file, and exits with 0. So does
   `cat a.isa | decodegen generate /dev/stdin -o a.isa`, where it can't tell which file it's reading.
   It doesn't ask whether the old file is one of its own headers.
2. **Two decoders with the default prefix give wrong answers, and no warning.** README.md names this
   gap. Generate `a 0 x:15` and `b 1 y:15` as two headers, and include both. That compiles cleanly
   under `-Wall -Wextra`, and `isa_identify(0x8000)` is illegal, since the second is skipped.
   Prefixes that differ only in case, such as `cpu` and `CPU`, share an include guard too.

### What was tried
- **Conditions inside conditions.** 800 random sets (39,123 patterns) were grown by making special
  cases of special cases, and then shuffled. Nearly all had a switch that goes on to a later test.
  Each header was compiled as C99, C2x, C++11 or C++20, included twice and beside another decoder,
  with no warning. A new model agreed on every word's name, and on the fields of every seventh word.
- **Messages and counts,** which are only tested. With clashing lines, comments and blank lines mixed
  into those sets, 21,454 overlap errors had just the model's lines, wording and example word. So did
  1,291 warnings of covered patterns. The counts of words and switches were right, and no pattern had
  two `if`s. About 30 odd files, with stray line breaks, control characters and numbers, did as
  README.md and NOTES.md say.
- **The command line and files.** About 40 runs: misplaced, repeated and empty options, bad prefixes,
  names that aren't UTF-8, named pipes on either side, /dev/stdout, dangling and looping links, `..`
  through a link, closed streams and a limit on file size. A replaced header keeps its permissions.
- **Stopping it as it saves.** SIGINT, SIGTERM and SIGKILL left the old header or the whole new one.
  A hidden temporary file can stay behind, and the next run removes it.
- **Awkward sizes.** Each of these took 5 s or less: 32,768 scattered gaps, 16,384 small patterns with
  conditions, 100 nested conditions over 65,536 special cases, 32,768 field names, 65,536 overlaps
  and 500,000 bad lines. One line with 4,000 conditions took 12 s.
