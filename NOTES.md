# Notes

## Open questions
None.

## Rules that must always hold
A pattern matches a word when its fixed bits match and all its conditions hold. One lies strictly
inside another when the other matches all of its words, and more, however the two are written.

1. Every word decodes to the most specific pattern that matches it, whatever order I list them in.
2. A word is illegal exactly when none of my patterns matches it.
3. Two patterns that share a word are rejected, with a word that matches both, unless one lies
   strictly inside the other. No other pair is rejected as an overlap.
4. Each bit of a field lands where I said it would, and a signed field keeps its sign. An adjusted
   field comes back as exactly the value of its bits, plus or minus my number.
5. The list of unused encodings has every illegal word once, and no other word.
6. No decoder is written until all 65,536 words have been checked against my patterns. A run that
   fails leaves my patterns and my previous decoder as they were.
7. Each line that I write a pattern on gives just that pattern, or an error. No bit of the word has
   two owners, and no bit of a field's value is given twice.
8. No word decodes to a pattern unless all of that pattern's conditions are true of the field values
   that the decoder returns.
9. A file with no adjustments gives the same output as it did before there were any, but for the
   lines that guard against a second inclusion.
10. `-o` never replaces a file that has something in it and doesn't begin as a header does. Every
    header begins with `/* Generated by decodegen.`, and always will.
11. No header is skipped in silence for a different one, and the same patterns and prefix always give
    the same bytes.

## Other rules
- The header is the only output.
- Two patterns that cross are rejected even if a third covers just the words that they share.
- A file with no patterns is accepted, and every word is illegal.
- An instruction's name is an ASCII letter, and then letters, digits, `_` or `.`. Its constant is in
  capitals with `_` for `.`, and two names that give the same constant are refused.
- A field's name has no `.`, and can't be `op`, a keyword of C or C++, a name from stdint.h or a
  common macro such as `NULL`.
- A range runs from high to low. `x[0:2]` is refused as a likely slip, and `x[0|1|2]` reverses bits.
- A line ends with LF or CR LF. One that has another line break in it, even in its comment, is
  refused: a lone CR, a vertical tab, a form feed, U+0085, U+2028 or U+2029. A CR or a form feed at
  either end of a line counts as a space.
- A line gets one error at most. Overlaps are reported once every line can be read, each on the later
  pattern's line, with the first pattern that it clashes with and the lowest word that they share.
- A line's conditions are all read before any is judged. Then the first that rules out no word by
  itself is the error, and otherwise that they leave no word. Such a line doesn't take its name.
- A condition's number may be of any size, and its hex digits in either case. `0X1`, `+1` and `00`
  are refused.
- `if` ends the adjustments, so `return if rd != 0` has nothing after `return`, and a `return` after
  `if` is a mistake in the conditions. A line's mistakes are looked for in its bits, its `signed`
  list, its adjustments and then its conditions.
- An adjustment's hex digits may be in either case, and may have leading zeros. `rd+0X8` is refused.
- Two patterns that match the very same words are said to have "the same fixed bits" only if
  neither has a condition.
- The comment beside a constant has the conditions as they were written, but the `if` that tests
  them has its numbers in decimal.
- A pattern that its special cases cover entirely is accepted, with a warning from `generate` and
  `check`.
- Fields of the same name share one member of the struct. It's an `int32_t`, or an `int64_t` if an
  unsigned one has bit 31, or if an adjustment can take one out of an `int32_t`'s range, whatever
  the conditions. It's 0 for an instruction that doesn't have the field.
- `generate` prints the header unless it's given `-o`, which may not name the pattern file.
- `-o` looks at the old file last, so its refusal follows any warnings. An empty file that can't be
  read is refused like any other that can't.
- `-o` takes /dev/stdout, /dev/stderr, their numbers in /dev/fd and /proc/self/fd, and a link straight
  to one of those as a stream, wherever the shell has sent it. Any other path is judged by the file
  that it leads to.
