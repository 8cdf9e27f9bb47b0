# Reviews

## 2027-01-07, at fad0499 (adjustments)
**No bug found.**

### For the owner to decide
1. **A condition sees the adjusted value, and a mix-up can be silent.** This is the open question in
   NOTES.md. It follows rule 8 and README.md, so it isn't counted as a bug. But adding `return` to a
   line that has an `if` can change which words the line matches. `shl 0010 count:4 rd:8 if count != 1`
   rules out 0x21xx. With `return count+1` before the `if`, 0x2100 is `shl` and 0x2000 is illegal.
   There's an error only where the condition becomes always true or leaves no word, or where the
   change makes an overlap.
2. **Only `-o` is kept off the pattern file.** `generate p.isa >> p.isa` adds the header to the
   patterns and exits with 0. And since an empty file is accepted, as the owner settled, one that was
   emptied by accident makes `generate -o` replace a good header with one that calls every word
   illegal, with no warning.
3. **One byte that isn't UTF-8 stops the whole file,** even in a comment, such as `# café` saved as
   Latin-1. It exits with 2 and "it isn't UTF-8 text", and names no line.

### What was tried
- **The printed C,** which isn't proved. 600 random sets (7,801 patterns) mixed scattered and signed
  fields, values up to bit 31, adjustments up to 65535 either way, conditions and special cases. Each
  was compiled as C99 with the undefined-behavior sanitizer and as C++ at `-O2`, with no warning
  under `-Wall -Wextra -Wconversion -pedantic`. Every word, and the `unused` list, agreed with a
  model written for this review. The ticket's three example words decode as it says.
- **Files with no adjustments.** 200 random sets, both accepted and rejected, gave the same output,
  errors and exit codes as the build before the ticket (730616a), in all three commands.
- **Reading.** About 40 odd lines and files: numbers out of range or past 64 bits, doubled signs,
  clauses out of order, a repeated adjustment, instructions named `return`, `if` and `signed`, CR LF,
  a byte order mark, a NUL and Unicode lookalikes. Fields named after each of stdint.h's macros and
  after the header's own names are either refused, or compile.
- **Files.** `-o` aimed at the patterns through a link, a hard link, a linked folder and /dev/stdin
  is refused. Also a linked output, a full disk, a missing folder, a file cut off in an adjustment,
  piping the program into itself, and six runs writing one header at once.
- **Size.** All 131,071 patterns with every field adjusted take about 10 s. A thousand with
  conditions and no fixed bits take 2 to 7 s, and four thousand about 18 s.
