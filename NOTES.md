# Notes

## Rules that must always hold
1. Every phrase that meets the threshold and has no blocked word is listed, once, and no other is. Its
   count is exactly the number of times that it's in the text, or if it begins with the mark `<s>`,
   the number of sentences that open with its words.
2. No phrase crosses the end of a sentence, or skips over a rare or blocked word. The mark is only ever
   first in a phrase, and is never a continuation.
3. A phrase never has a higher count than its own prefix.
4. A phrase's continuations are its most frequent ones that aren't blocked, by count, with ties in
   alphabetical order.
5. The list, capitals included, is the same whatever the memory limit, the number of cores and the
   order of the files, by file or by pipe, and wherever a character, a line break or a sentence's start
   falls in a file of any size.
6. The list is the same whichever one kind of line break a text uses, if an ignored character is added
   directly between two letters, and if one of the emoji 0️⃣ to 9️⃣ or ℹ️ is put in place of ✅.
7. A list made with `--as-typed`, without the lines whose phrase begins with the mark, and with each
   word in lower case, is exactly the list without the option.
8. No blocked word is anywhere in the list, however it's typed in the text or in the block list. That
   includes typing it with "İ", beside an emoji, or with ignored characters or joiners. Blocking only
   words that aren't in the text, however they're typed, changes nothing.
9. If any input can't be read, nothing is listed, so a partial count never passes for a whole one.
10. A pass's rows, and the space to sort its large buckets, fit in `--memory`, unless the pass is a
    single bucket.

## Other rules
These add to README.md, and use its terms.

### Words
- An apostrophe, a hyphen or an ignored character is part of a word only if it's inside one, so "dogs'"
  is "dogs". Any number of ignored characters and joiners may come together, or beside a combining
  character, a hyphen or an apostrophe. A comma is part of a word only between digits 0 to 9.
- The ignored characters are the soft hyphen, U+2060, U+034F, the direction marks (U+200E, U+200F,
  U+061C), the variation selectors (U+FE00 to U+FE0F, U+E0100 to U+E01EF) and the Armenian ՛ ՜ ՞
  (U+055B, U+055C, U+055E). None counts as a combining character, whatever Unicode calls it.
- "ℹ" is an emoji with or without U+FE0F. So are a digit 0 to 9 and U+20E3, with any ignored characters
  between them. Thus "32️⃣" has the word "3", and the full stop in "3.1️⃣" ends a sentence. After any
  other character of a word, U+20E3 is a combining character.
- A "·" (U+00B7) is part of a word only directly between two letters "l", in either case. Anywhere else
  it's skipped, even if only an ignored character is in the way.
- The apostrophes "'", "’" and "ʼ" (U+02BC) count as the same, as do "-" and the hyphens U+2010 and
  U+2011, and composed and separate accents.
- Apart from "İ", a word is put in lower case by Unicode's full rules, and its accents are then composed
  again. So "J̌", which has no composed form, is a spelling of "ǰ", and "ΟΔΟΣ" is one of "οδος".
- An "i" loses its dot above even if it has an accent below, as "ị" does. A dot that's on top of another
  accent, as after "í", is kept.

### Sentences
- The sentence ends of other scripts are Unicode's Sentence_Terminal characters, the other forms of
  the ellipsis, the Greek question mark U+037E, the Tibetan shad and a few rarer stops. An emoji that
  ends a sentence does so with or without U+FE0F after it.
- The Greek letters that make a ";" an end are the letters in U+0370 to U+03FF and U+1F00 to U+1FFF. An
  ignored character or a joiner may come before a combining character on that letter, but one that's
  directly before the ";" keeps it from ending the sentence.
- A CR that isn't in a run directly before an LF is a break of its own, so CR, space, LF makes a blank
  line, and so does LF, CR.

### Counts and order
- Occurrences may overlap: "ha ha ha" has "ha ha" twice.
- A continuation must meet the threshold itself, so it's the last word of another listed phrase. A
  phrase of the greatest length has none.
- Words that are equally frequent are listed in alphabetical order. In that order, "é" goes with "e",
  "ø" with "o" and "ß" with "ss", and otherwise characters are in Unicode's order. So "10" is before
  "9", digits are before letters, "i'll" is before "ice", apostrophes and hyphens are before digits,
  and "·" is after "z".

### Input and memory
- If several inputs have problems, the first in the order of the input is the one reported. A byte that
  isn't UTF-8 is reported with its file and its offset, counting from 0.
- Rare and blocked words count toward the limit on the text's size, and so do marks that are too few to
  be listed.
- Above 64 MiB, no more of `--memory` is used than eight passes over the text need.

### With `--as-typed`
- A stretch with no word, as between "?" and "!", is no sentence, and gets no mark.
- A sentence that opens with a rare word adds to the mark's count. The word after a rare or blocked one
  opens nothing, and has its say in the usual spelling.
- `<s>` in the text or in a block list is the word "s", so the mark can't be blocked.
- A word's usual spelling is chosen over all the files together, and needn't meet the threshold.
- Apostrophes, hyphens, accents and ignored characters are made uniform before spellings are counted,
  so "I’m" and "I'm" are one spelling, printed "I'm". A dot above on a lower-case "i" is never printed.

### With `--block`
- `-` is refused as a block list.
- Block lists are checked in order, a line at a time. A line with a bad byte is reported as not UTF-8,
  whatever else it has. One with several words is reported for that, and otherwise the message shows
  its first refused sign.
- The currency signs are Unicode's category Sc. The "#" and "*" in the emoji #️⃣ and *️⃣ are refused
  beside a word too, but other forms of the four signs, such as the full-width "＠", aren't.
- A spelling is blocked only if the text would count it as a blocked word, were there no joiners in
  either.
