# Notes

## Rules that must always hold
1. Every phrase that meets the threshold and has no blocked word is listed, once, and no other is.
2. Each count is exactly the number of times that the phrase is in the text.
3. No phrase crosses the end of a sentence, or skips over a rare or blocked word.
4. A phrase never has a higher count than its own prefix.
5. A phrase's continuations are its most frequent ones that aren't blocked, by count, with ties in
   alphabetical order.
6. The list, capitals included, is the same whatever the memory limit, the number of cores and the
   order of the files, by file or by pipe, and wherever a character falls or a sentence starts in a
   file of any size.
7. If any input can't be read, nothing is listed, so a partial count never passes for a whole one.
8. A pass's rows, and the space to sort its large buckets, fit in `--memory`, unless the pass is a
   single bucket.
9. Adding an ignored character (see below) directly between two letters never changes the list.
10. A list made with `--as-typed`, without the lines whose phrase begins with the mark `<s>`, and with
    each word in lower case, is exactly the list without the option.
11. Each phrase that begins with the mark, meets the threshold and has no blocked word is listed
    once, and its count is exactly the number of sentences that open with its words. The mark is only
    ever first in a phrase, and is never a continuation.
12. No blocked word is anywhere in the list, however it's typed in the text or in the block list. That
    includes typing it with "İ", beside an emoji, or with ignored characters or zero-width joiners or
    non-joiners.
13. Blocking only words that aren't in the text, however they're typed, changes nothing.
14. Putting one of the emoji 0️⃣ to 9️⃣ or ℹ️ in place of ✅ never changes the list.
15. The list is the same whichever one kind of line break a text uses, wherever the breaks fall in a
    file of any size.

## Other rules
- The ignored characters are the soft hyphen, the word joiner (U+2060), the direction marks (U+200E,
  U+200F, U+061C), the variation selectors (U+FE00 to U+FE0F, U+E0100 to U+E01EF), U+034F and the
  Armenian ՛ ՜ ՞ (U+055B, U+055C, U+055E). They break no word, are dropped from its spelling, and end
  no sentence. None counts as a mark.
- A digit 0 to 9 and U+20E3 are an emoji with any ignored characters between them, and not just U+FE0F.
  After any other character of a word, U+20E3 is a mark.
- An apostrophe, a hyphen, an ignored character or a zero-width joiner or non-joiner is part of a word
  only if it's inside one. So "dogs'" is "dogs", and a joiner at the end of a word is dropped. Any
  number of the last three kinds may come together, or beside a mark, a hyphen or an apostrophe. A
  full stop or a comma is part of a word only between digits 0 to 9.
- A "·" (U+00B7) is part of a word only directly between two letters "l", in either case, as in
  "col·lecció". Anywhere else it's skipped, even if only an ignored character is in the way.
- The apostrophes "'", "’" and "ʼ" (U+02BC) count as the same, as do "-" and the hyphens U+2010 and
  U+2011, and composed and separate accents. Lower case is the same for every language, so the
  Turkish "I" becomes "i".
- A dot above (U+0307) on an "i" is dropped, even if the letter has an accent below, as "ị" does. One
  that's on top of another accent, as after "í", is kept.
- A full stop ends a sentence unless it's between digits, even in "Mr. Smith" and "example.com". A
  single line break ends one only with `--lines`.
- The sentence ends of other scripts are Unicode's Sentence_Terminal characters, the other forms of
  the ellipsis, the Greek question mark U+037E, the Tibetan shad and a few rarer stops. The emoji
  ❓ ❔ ❕ ❗ end a sentence too, with or without U+FE0F after them.
- A ";" ends a sentence if it comes straight after a word whose last character is a Greek letter (a
  letter in U+0370 to U+03FF or U+1F00 to U+1FFF). The accents and other marks on that letter don't
  count, nor does an ignored character or a joiner before one of them. Any other ";" is skipped,
  even if only an ignored character or a joiner stands between it and the word.
- A phrase goes on past commas, quotes, brackets, symbols and other emoji, which aren't counted.
- Text with no spaces between its words, such as Chinese, isn't divided: each run of letters is a word.
- A blank line has nothing but spaces and tabs. A CR that isn't in a run directly before an LF is a break
  of its own, so CR, space, LF makes a blank line, and so does LF, CR.
- Occurrences may overlap: "ha ha ha" has "ha ha" twice.
- A continuation must meet the threshold itself, so it's the last word of another listed phrase. A
  phrase of the greatest length has none.
- One alphabetical order serves every language: "é" goes with "e", "ø" with "o" and "ß" with "ss",
  and otherwise characters are in Unicode's order, which puts "·" after "z".
- Words that are equally frequent are listed in alphabetical order. Digits come before letters, and
  are compared one at a time, so "10" is before "9". Apostrophes and hyphens come before both, so
  "i'll" is before "ice".
- A byte that isn't UTF-8 is reported with its file and its offset, counting from 0.
- If several inputs have problems, the first in the order of the input is the one reported.
- `--memory` is not a hard limit. The numbered text and the vocabulary are on top of it, and a bucket
  is never divided, even if it needs more by itself. README.md says what can take more.
- Above 64 MiB, no more of `--memory` is used than eight passes over the text need.

With `--as-typed`:
- A stretch with no word, as between "?" and "!", is no sentence, and gets no mark. A sentence that
  opens with a rare word adds to the mark's count, and the word after a rare word opens nothing.
- The mark is listed by its count, before any word that's equally frequent. `<s>` in the text is the
  word "s".
- Marks count as words toward the limit on the text's size, even if there are too few to be listed.
- A word's usual spelling is the one that it has most often, in all the files together, where it isn't
  the first word of its sentence. That spelling needn't meet the threshold. A word that's only ever
  first is printed in lower case.
- Apostrophes, hyphens, accents and ignored characters are made uniform before spellings are counted,
  so "I’m" and "I'm" are one spelling, printed "I'm".
- If spellings tie, lower case wins if it's among them. Otherwise the last in Unicode's order wins, so
  "Paris" beats "PARIS".
- A word is put in lower case by Unicode's full rules, except that "İ" becomes "i", and its accents are
  then composed again. So "J̌", which has no composed form, is a spelling of "ǰ", and "ΟΔΟΣ" is one of
  "οδος". A dot above on a lower-case "i" is never printed.
- Capitals change no order. Ties go by the lower-case words, so "apple" is before "Bob".

With `--block`:
- The option may be given more than once, and then the words of all its files are blocked. `-` is
  refused as its FILE.
- Block lists are checked in order, a line at a time, and the first problem is the one reported. A line
  with a bad byte is reported as not UTF-8, whatever else it has. One with several words is reported
  for that, and otherwise the message shows its first refused sign.
- The currency signs are Unicode's category Sc. The "#" and "*" in the emoji #️⃣ and *️⃣ are refused
  beside a word too, but other forms of the four signs, such as the full-width "＠", aren't.
- A line ends only at LF, so two words with any other line break between them are refused.
  "example.com" and "f*ck" are two words each, as in the text, and are refused too.
- A spelling is blocked only if the text would count it as a blocked word, were there no zero-width
  joiners or non-joiners in either. So "straße" leaves "STRASSE" alone.
- Blocked words count toward the limit on the text's size.
- With `--as-typed`, the word after a blocked one opens nothing, and has its say in the usual spelling.
  The mark can't be blocked: `<s>` in a block list is the word "s".
