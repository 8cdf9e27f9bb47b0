# Notes

## Open questions
- **Which language is the emulator in?** SPEC.md doesn't say. The decoder is written as one C header,
  which C++ can include too.
- **Does a third pattern settle an overlap?** Two patterns may cross, with a third that covers just
  the words that they share. Every word would then have a most specific pattern, but SPEC.md rejects
  an overlap unless one of the two lies strictly inside the other, so they're rejected.

## Rules that must always hold
1. Every word decodes to the most specific pattern that matches it, whatever order I list them in.
2. A word is illegal exactly when none of my patterns matches it.
3. Two patterns that share a word are rejected, with a word that matches both, unless one lies
   strictly inside the other. No other pair is rejected as an overlap.
4. Each bit of a field lands where I said it would, and a signed field keeps its sign.
5. The list of unused encodings has every illegal word once, and no other word.
6. No decoder is written until all 65,536 words have been checked against my patterns. A run that
   fails leaves my patterns and my previous decoder as they were.
