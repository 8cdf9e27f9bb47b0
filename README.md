# decodegen

decodegen writes the instruction decoder for an emulator. You list your console's sixteen-bit
instructions as patterns of fixed bits and named fields, and it gives you one C header, which tells
which instruction a word is and what its fields hold. It also finds patterns that clash, and lists
the encodings that are still free.

The decoder that it works out is proved to follow your patterns, and is checked on all 65,536 words
before anything is written. Printing that decoder as C is only tested.
[How sure it is](#how-sure-it-is) has the details.

## A first decoder
You need Stet and a C compiler. In this folder, build the program with
`stet release -o out/decodegen`, which takes a few minutes. Then save these patterns as `cpu.isa`.
Each line has an instruction's name, and then its bits from 15 down to 0.

```text
add   0001 rd:4 rs:4 rt:4
move  0001 rd:4 rs:4 0000                 # a special case of add
lui   01 rd:4 imm[15:6]
beqz  1000 offset[8:5] rs:4 offset[4:1]   signed offset
```

Check the patterns, and see which words they leave free. A `-` stands for either 0 or 1.

```console
$ out/decodegen check cpu.isa
4 patterns in 4 switches, nested 3 deep
all 65,536 words checked: 24,576 legal, 40,960 illegal
$ out/decodegen unused cpu.isa
0000 ---- ---- ----  # 4,096 words
-01- ---- ---- ----  # 16,384 words
1001 ---- ---- ----  # 4,096 words
11-- ---- ---- ----  # 16,384 words
# unused: 40,960 of 65,536 words
```

Save this program as `demo.c`. It decodes the word 0x8F3E.

```c
#include <stdio.h>
#include "cpu.h"

int main(void) {
  struct cpu_instruction in = cpu_decode(0x8F3E);
  if (in.op == CPU_ILLEGAL) return 1;
  if (in.op == CPU_OP_BEQZ) printf("%s r%d, %d\n", cpu_name(in.op), in.rs, in.offset);
}
```

Generate the header, compile the program and run it.

```console
$ out/decodegen generate cpu.isa --prefix cpu -o cpu.h
$ cc -std=c99 demo.c -o demo
$ ./demo
beqz r3, -4
```

There's a larger set of patterns in examples/pixie.isa. The rest of this page is a reference.

## Commands
- `check FILE` checks the patterns and their decoder, prints a summary and writes no file.
- `unused FILE` lists the encodings that no pattern matches.
- `generate FILE` prints the header, or saves it if you add `-o HEADER`. The header's names begin
  with `isa`, or with the name that you give after `--prefix`.

A command exits with 1 for a mistake in the patterns, and with 2 for a wrong command or a file that
can't be read or written. It would exit with 3 if its own result failed the check, which is proved
never to happen.

`-o` never replaces the pattern file. It replaces another only if it's empty or begins with
`/* Generated by decodegen.`, as every header does. Any other file, or one that it can't read, is
left as it was, and the exit code is 2. To use that name anyway, delete the file. Pipes, devices and
/dev/stdout are simply written to.

## Patterns
A line has an instruction's name, and then its sixteen bits, written as in this table. `#` starts a
comment.

| Write | For |
|-|-|
| `0`, `1`, `-` | a fixed bit, or one that's ignored |
| `rd:4` | a field of four bits, the same as `rd[3:0]` |
| `offset[8:5]`, `offset[11\|4\|9:8]` | these bits of the field's value, from left to right. A field may have several pieces. Bits go up to 31, and any that you leave out are 0 |
| `signed offset imm`, after the bits | fields in two's complement. The sign is the value's highest bit |
| `return rd+8 exp-8`, after those | numbers to add to fields, or to take away, as below |
| `if rd != 0 and rd < rs`, at the end | conditions on the fields, as below |

A word decodes to the most specific pattern that matches it, whatever the order of the lines. Two
patterns may share a word only if one lies strictly inside the other. Adding
`discard 0001 0000 rs:4 rt:4` to `cpu.isa` gives:

    cpu.isa:5: error: 'discard' overlaps 'move' on line 2, and neither lies inside the other: both match 0x1000 (0001 0000 0000 0000)

Overlaps are reported once no line has a mistake of its own, each on the later pattern's line. A
pattern that its special cases cover entirely is accepted, with a warning from `generate` and
`check`.

The file has to be UTF-8 text, even in its comments. If it isn't, the exit code is 2, and only the
first line with a bad byte is reported. Each LF ends a line, and a character that's cut short
belongs to the line that it starts on.

    decodegen: "cpu.isa": line 3 isn't UTF-8 text

### Adjustments
A field often stores a number that's off by a constant. Straight after the bits and any `signed`
list, a line may have `return` and one or more adjustments:

    c.lw   010 imm[5:3] rs1:3 imm[2|6] rd:3 00   return rs1+8 rd+8
    bra    1110 offset[12:1]                     signed offset return offset+4
    scale  1111 exp:4 rd:8                       return exp-8

An adjustment is one word: a field of the line, `+` or `-`, and a number from 1 to 65535, in decimal
with no leading zero or in hex after `0x`. It's a mistake to have nothing after `return`, to have
any other word there, or to adjust a field twice.

The decoder gathers the field's bits, applies its sign, and then adds the number or takes it away.
So 0x4188 is `c.lw` with `rs1` 11 and `rd` 10, 0xEFFE is `bra` with `offset` 0, and 0xF301 is
`scale` with `exp` -5. The result never wraps, and may be negative though the field is unsigned. If
it may not fit an `int32_t`, the struct's member is an `int64_t`.

An adjustment belongs to its own line. A special case doesn't inherit it, and a field that an
instruction doesn't have is still 0.

### Conditions
After the bits, any `signed` list and any adjustments, a line may have `if` and conditions joined by
`and`:

    move    0001 rd:4 rs:4 0000           if rd != 0
    discard 0001 0000 rs:4 rt:4
    swap    0010 ra:6 rb:6                if ra < rb
    beqz    1000 offset[8:1] rs:4         signed offset if offset >= -128 and offset != 0

A condition is three words: a field of the line; `==`, `!=`, `<`, `<=`, `>` or `>=`; and a number or
a field of the line. A number is decimal, or hex after `0x`, and may start with `-`. A decimal can't
have a leading zero, since `0010` looks like bits. Fields are compared as the whole numbers that the
decoder gives, with their signs and left-out bits, so a signed byte can be `-1` but never `0xFF`.
That includes adjustments: `return rd+8 if rd != 8` rules out the words whose `rd` bits are all 0.

A pattern matches a word when its fixed bits match and all its conditions hold. Overlaps and special
cases go by those words, however they're written: this `move` doesn't cross `discard`, and a special
case may have fewer fixed bits than its general one. A word that a condition rules out decodes to
the most specific pattern that does match it, or is illegal and listed by `unused`.

It's a mistake if a condition by itself rules out none of the words with the line's fixed bits, or
if a line's conditions leave no word.

In the header, a pattern's conditions are one `if` inside the switches, and are shown beside its
constant. If they only fix more bits, as `rd == 3` does, the switches test those bits instead.

## Using the decoder
The header is C99, and works in C++ too. With the prefix `cpu`, it has these functions:
- `cpu_decode(word)` returns a `struct cpu_instruction`, which has the instruction's `op` and a
  member for each field. A field that the instruction doesn't have is 0.
- `cpu_identify(word)` returns just the `op`, which is a constant such as `CPU_OP_BEQZ`, or
  `CPU_ILLEGAL` if no pattern matches.
- `cpu_name(op)` returns the instruction's name as you wrote it.

Since a field becomes a member of the struct, don't name one after a macro that you use, such as
complex.h's `I`.

### Two decoders
Give each its own `--prefix`. If one source file includes two headers that differ, and whose
prefixes are the same or differ only in case, the compile stops with an error that says so. The same
header twice, or a copy of it, is fine.

The include guard does this by holding a 64-bit hash of the header's C, so there are limits:
- Two different headers have about one chance in 2^64 of being taken for copies.
- The hash is made when the header is, so an edit by hand isn't noticed.
- If you have a header whose `#define` of its guard has no value, generate it again. It's skipped
  if it comes second, and if it comes first, any header with a hash and its prefix stops the
  compile.
- Headers in separate source files aren't compared. Each file uses its own decoder.
- Different prefixes can still spell one name, as `cpu` with an instruction `illegal` and `cpu_op`
  both spell `CPU_OP_ILLEGAL`. Avoid a prefix that's another's followed by `_op`.

## How sure it is
### What's proved
These hold for every pattern file that's UTF-8 text. The proofs cover the decoder as decodegen works
it out, and stop before it's printed as C.
- **Reading.** Each line that isn't blank or a comment gives one pattern or one error. The pattern
  has the name, fixed bits, fields, signs, adjustments and conditions that you wrote. No bit of the
  word is used twice, and no bit of a field's value is given twice.
- **Mistakes.** A line gets an error exactly when it breaks the syntax (src/syntax.stet states it),
  its name is taken, one of its conditions rules nothing out, or its conditions leave no word. A
  stray line break inside a line, such as a lone CR, is an error too, so a comment can't hide the
  next pattern.
- **Overlaps.** If no line has a mistake, the patterns are accepted exactly when every two either
  share no word or lie one strictly inside the other. Otherwise each pattern that clashes with one
  above it gets one error, which names the first of those and the lowest word that they share.
- **Errors.** Whichever the command, each of those errors is printed, and the exit code is 1.
- **Switches.** The switches and their `if`s take each word to the most specific pattern that
  matches it, and call it illegal exactly when none does. No switch has the same case twice.
- **Conditions.** No word decodes to a pattern unless all its conditions are true of the field
  values that come back, with any adjustments made.
- **Fields.** Each bit lands where the pattern says, and bits that it leaves out are 0. A signed
  field keeps its sign. An adjusted field is exactly the value of its bits, plus or minus your
  number. The type that's chosen for a member of the struct is wide enough for every such value.
- **Unused encodings.** The list has each illegal word once, and no other word.
- **Warnings.** `generate` and `check` warn of just the patterns that no word decodes to.
- **Writing.** The header is made from the patterns that were read, and is written only after the
  check below. The file that `-o` names is first found not to be the pattern file. If it's a
  regular file, and isn't named as standard output or error, it's also found to be empty or to begin
  as a header does. That's just before the save, so what another program writes there during the
  save can still be lost. Nothing guards a shell's `>` or `>>`.

Reading, the search for overlaps, building the decoder and finding the unused encodings always
finish, and can't crash unless memory or stack runs out.

### What's checked on every run
decodegen also tries all 65,536 words. It checks the switches and fields before a header or a
summary is written, and the unused encodings before they're listed. These checks don't read the C
text. It's proved that they miss no word and always pass, so no file makes decodegen exit with 3.

### What's only tested
- **The C text.** Only tests show that it does what the proved decoder does, that its casts keep an
  adjusted field from wrapping, and that a field that an instruction doesn't have is 0. They run the
  printed header in a small C interpreter (src/c_reader.tests and src/c_machine.tests): every word
  for the sample console and a few sets with conditions, and the words in and around each pattern
  for generated sets. Where there's a C compiler, test/compiled.py also compiles headers for sample
  and random patterns, and compares every word with a separate model. That's what shows that a real
  compiler accepts them. slow/adjusted.sh does the same for random patterns with adjustments.
- **The header's form.** Tests check that no pattern's conditions are printed in more than one `if`,
  and that the same patterns and prefix give the same bytes. test/run.sh compares three headers with
  those in test/headers/.
- **Two decoders.** Where there's a C compiler, test/two_headers.py checks that two different
  headers with one prefix stop the compile, and that other pairs don't. It tries random pairs that
  differ by one thing at most.
- **Reserved names.** Tests check which field names are refused because C reserves them.
- **Messages.** Tests check which error a line gets, and how errors and warnings are printed: their
  file, line number and wording, and the example word's hex. They also check the counts that
  `unused` and `check` print, and which line is named in a file that isn't UTF-8.
- **The command line and saving.** Tests check the options, that the finished text is what's printed
  or saved, and that a failed run leaves the old header in place. They also check that `-o` does
  replace an old header or an empty file, and what it prints when it refuses another.

To run the proofs and the tests, use `stet prove` and `stet test --scripts`. One of the scripts,
test/readme.py, runs the first example on this page.

## How fast it is
A few thousand patterns take under a second. The largest possible set has 131,071, and takes about
12 seconds to generate (slow/largest.sh). A pattern with conditions is tried on every word that has
its fixed bits, so a thousand with no fixed bits at all take about 3 seconds.
