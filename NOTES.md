# Notes

## Open questions about the spec
- **What ends a sentence?** The spec doesn't say. When in doubt the program cuts, since a phrase
  mustn't cross a boundary, so "Mr. Smith" and "example.com" are cut at the full stop. A single line
  break doesn't cut, because prose is often wrapped, unless `--lines` is given.
- **Can a continuation be rarer than the threshold?** Here it can't: a continuation is the last word
  of another listed phrase. So a phrase of the greatest length has none.
- **Whose alphabet?** One order serves every language: "é" goes with "e", "ø" with "o" and "ß" with
  "ss", and otherwise letters are in Unicode's order. A Swede would put "ä" after "z".
- **What has to fit in memory?** The ranges of first words limit the memory for sorting and counting.
  The numbered text and the vocabulary stay in memory throughout, and one first word is never split
  between ranges, even if it needs more than `--memory` by itself.

## Rules that must always hold
1. Every phrase that meets the threshold is listed, once, and no other phrase is.
2. Each count is exactly the number of times that the phrase is in the text.
3. No phrase crosses the end of a sentence, or skips over a rare word.
4. A phrase never has a higher count than its own prefix.
5. A phrase's continuations are its most frequent ones, by count, with ties in alphabetical order.
6. The list is the same whatever the memory limit and the number of cores.
7. If any input can't be read, nothing is listed, so a partial count never passes for a whole one.
