# Notes

## Open questions
None.

## Rules that must always hold
A pattern matches a word when its fixed bits match and all its conditions hold. One lies strictly
inside another when the other matches all of its words, and more, however the two are written.

1. Every word decodes to the most specific pattern that matches it, whatever order I list them in.
   It's illegal exactly when none of my patterns matches it.
2. Two patterns that share a word are rejected, with a word that matches both, unless one lies
   strictly inside the other. A third that covers just the words that they share doesn't excuse
   them. No other pair is rejected as an overlap.
3. Each bit of a field lands where I said it would, and a signed field keeps its sign. An adjusted
   field comes back as exactly the value of its bits, plus or minus my number.
4. No word decodes to a pattern unless all of that pattern's conditions are true of the field values
   that the decoder returns.
5. The list of unused encodings has every illegal word once, and no other word.
6. Each line that I write a pattern on gives just that pattern, or one error. No bit of the word has
   two owners, and no bit of a field's value is given twice.
7. No decoder is written until all 65,536 words have been checked against my patterns. A run that
   fails leaves my patterns and my previous decoder as they were.
8. `-o` never replaces the pattern file, a file that it can't read (even an empty one), or one that
   has something in it and doesn't begin as a header does. Every header begins with
   `/* Generated by decodegen.`, and always will. It looks into the old file last, so those last two
   refusals follow any warnings. It takes /dev/stdout, /dev/stderr, their numbers in /dev/fd and
   /proc/self/fd, and a link straight to one of those as a stream, wherever the shell has sent it.
   Any other path is judged by the file that it leads to.
9. No header is skipped in silence for a different one, and the same patterns and prefix always give
   the same bytes.

## Other rules
- A file with no patterns is accepted, and every word is illegal.
- A line ends with LF or CR LF. One that has another line break in it, even in its comment, is
  refused: a lone CR, a vertical tab, a form feed, U+0085, U+2028 or U+2029. A CR or a form feed at
  either end of a line counts as a space.
- An instruction's name is an ASCII letter, and then letters, digits, `_` or `.`. Its constant is in
  capitals with `_` for `.`, and two names that give the same constant are refused. A line that has
  a mistake doesn't take its name.
- A field's name has no `.`, and can't be `op`, a keyword of C or C++, a name from stdint.h or a
  common macro such as `NULL`.
- A range runs from high to low. `x[0:2]` is refused as a likely slip, and `x[0|1|2]` reverses bits.
- In an adjustment or a condition, hex digits may be in either case and may have leading zeros, but
  `0X` is refused. A condition's number may be of any size, and `+1` and `00` are refused.
- `if` ends the adjustments, so `return if rd != 0` has nothing after `return`, and a `return` after
  `if` is a mistake in the conditions.
- A line's error is the first that's found in its bits, its `signed` list, its adjustments and then
  its conditions. Those are all read before any is judged. Then the first that rules out no word by
  itself is the error, and otherwise that they leave no word.
- Two patterns that match the very same words are said to have "the same fixed bits" only if
  neither has a condition.
- The comment beside a constant has the conditions as they were written, but the `if` that tests
  them has its numbers in decimal.
- Fields of the same name share one member of the struct. It's an `int32_t`, or an `int64_t` if an
  unsigned one has bit 31, or if an adjustment can take one out of an `int32_t`'s range, whatever
  the conditions.
