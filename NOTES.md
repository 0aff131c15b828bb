# Notes

## Open questions about the spec
- **What ends a sentence?** The spec doesn't say. When in doubt the program cuts, since a phrase
  mustn't cross a boundary, so "Mr. Smith" and "example.com" are cut at the full stop. A single line
  break doesn't cut, because prose is often wrapped, unless `--lines` is given. Nor does ";",
  though it's how most Greeks type a question mark, or the emoji ❓ and ❗, which may end a message.
- **Which other characters belong in a word?** A joiner at the end of a word is dropped, though older
  Malayalam text spells a letter with it. A word is broken at a word joiner, a direction mark, the
  Catalan "·" and the Armenian "՞". "ʼ" (U+02BC) is a letter, so "donʼt" isn't "don't". Each
  language's keyboard may want its own rules.
- **Can a continuation be rarer than the threshold?** Here it can't: a continuation is the last word
  of another listed phrase. So a phrase of the greatest length has none.
- **Whose alphabet?** One order serves every language: "é" goes with "e", "ø" with "o" and "ß" with
  "ss", and otherwise letters are in Unicode's order. A Swede would put "ä" after "z".
- **What has to fit in memory?** The ranges of first words limit the memory for sorting and counting.
  The numbered text and the vocabulary stay in memory throughout. A common first word may be split
  between ranges by its second words, but a bucket never is, even if it needs more than `--memory` by
  itself. All the places of one pair of words are in one bucket, which other pairs may share. So ten
  million copies of one message take 430 MiB with `-m 64`. The alternative is to divide a large
  bucket by later words, in more passes.

## Rules that must always hold
1. Every phrase that meets the threshold is listed, once, and no other phrase is.
2. Each count is exactly the number of times that the phrase is in the text.
3. No phrase crosses the end of a sentence, or skips over a rare word.
4. A phrase never has a higher count than its own prefix.
5. A phrase's continuations are its most frequent ones, by count, with ties in alphabetical order.
6. The list is the same whatever the memory limit and the number of cores.
7. If any input can't be read, nothing is listed, so a partial count never passes for a whole one.
8. A pass's rows, and the space to sort its large buckets, fit in `--memory`, unless the pass is a
   single bucket.

## Other rules
- An apostrophe, a hyphen, a soft hyphen or a zero-width joiner or non-joiner is part of a word only
  if it's inside one, so "dogs'" is "dogs". Any number of the last three may come together, or beside
  a mark, a hyphen or an apostrophe. A full stop or a comma is part of one only between digits 0 to 9.
- Curly and straight apostrophes count as the same, as do "-" and the hyphens U+2010 and U+2011, and
  composed and separate accents. Soft hyphens are dropped. Lower case is the same for every language,
  so the Turkish "I" becomes "i".
- The sentence ends of other scripts are Unicode's Sentence_Terminal characters, the other forms of
  the ellipsis, the Greek question mark U+037E, the Tibetan shad and a few rarer stops.
- A phrase goes on past commas, quotes, brackets, symbols and emoji, which aren't counted.
- Text with no spaces between its words, such as Chinese, isn't divided: each run of letters is a word.
- A line ends at LF. A blank one has nothing but spaces, tabs and CRs.
- Occurrences may overlap: "ha ha ha" has "ha ha" twice.
- Words that are equally frequent are listed in alphabetical order. Digits come before letters, and
  are compared one at a time, so "10" is before "9". Apostrophes and hyphens come before both, so
  "i'll" is before "ice".
- A byte that isn't UTF-8 is reported with its file and its offset, counting from 0.
- If several inputs have problems, the first in the order of the input is the one reported.
- `--memory` is a ceiling: above 64 MiB, no more is used than eight passes over the text need.
