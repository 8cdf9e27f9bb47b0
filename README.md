# decodegen

Turns a list of sixteen-bit instruction patterns into a decoder for an emulator: one C header with
nested switches, and shifts and masks for the fields. It also lists the encodings that are still
free, and checks all 65,536 words against your patterns before it writes anything.

Build it with `stet release -o out/decodegen`, and then:

    out/decodegen check examples/pixie.isa
    out/decodegen unused examples/pixie.isa
    out/decodegen generate examples/pixie.isa --prefix pixie -o pixie.h

It exits with 1 for a mistake in the patterns, with 2 for a wrong command or a file that can't be
read or written, and with 3 if its own result fails the check, which would be a bug in decodegen.

## Patterns
Each line has an instruction's name, and then its bits from 15 down to 0. `#` starts a comment.

    add   0001 rd:4 rs:4 rt:4
    move  0001 rd:4 rs:4 0000                 # a special case of add
    not   0101 rd:4 ---- 0011
    beqz  1000 offset[8:5] rs:4 offset[4:1]   signed offset

| Write | For |
|-|-|
| `0`, `1`, `-` | a fixed bit, or one that's ignored |
| `rd:4` | a field of four bits, the same as `rd[3:0]` |
| `offset[8:5]`, `offset[11\|4\|9:8]` | these bits of the field's value, from left to right. A field may have several pieces. Bits go up to 31, and any that you leave out are 0 |
| `signed offset imm`, at the end | fields in two's complement. The sign is the value's highest bit |

A word decodes to the most specific pattern that matches it, whatever the order of the lines. Two
patterns may share a word only if one lies strictly inside the other. Adding
`discard 0001 0000 rs:4 rt:4` to the lines above gives:

    cpu.isa:5: error: 'discard' overlaps 'move' on line 2, and neither lies inside the other: both match 0x1000 (0001 0000 0000 0000)

## Using the decoder
The header is C99, and works in C++ too. Without `--prefix`, its names begin with `isa`.

```c
#include <stdio.h>
#include "pixie.h"

int main(void) {
  struct pixie_instruction in = pixie_decode(0x8F3E);
  if (in.op == PIXIE_ILLEGAL) return 1;
  if (in.op == PIXIE_OP_BEQZ) printf("%s r%d, %d\n", pixie_name(in.op), in.rs, in.offset);
}
```
This prints `beqz r3, -4`. `pixie_identify(word)` returns just the `op`.

## How sure it is
**Proved,** for patterns once they've been read:
- They pass the rule for overlaps exactly when every two either share no word or lie one strictly
  inside the other. The example word that's found for a pair matches both.

**Checked on every run,** for all 65,536 words. It's proved that these checks miss no word, and that
a decoder or a list is only returned if it passes. That the generator always passes is only tested.
- The switches take each word to the most specific pattern that matches it, and call it illegal
  exactly when none does.
- The shifts and masks give each field the value that adding up its bits one at a time gives.
- The unused encodings hold each illegal word once, and no other word.

**Only tested:** reading the pattern file, the bit-by-bit meaning of a field, the messages, printing
the checked switches and masks as C, and that a failed run leaves the old header in place.
test/compiled.py compiles the headers for sample and random patterns, and compares every word with a
separate model.

A few thousand patterns take under a second. The largest possible set has 131,071, and takes about
12 seconds to generate (slow/largest.sh).
