# Reviews

## 2027-01-07, at d3942cb
### Bug: a blocked word is listed if it's typed with the capital "İ"
    $ echo ibne > tmp/blocked
    $ echo "İbne. Seni İBNE. ibne." | tmp/main --block tmp/blocked -c 1 --as-typed

"İ" (U+0130) is the Turkish and Azerbaijani capital of "i", and "ibne" is a Turkish slur. The right
list has just `<s>`, `<s> seni` and `seni`. TICKET.md and README.md say that capitals make no
difference, and NOTES.md's rule 12 that no blocked word is listed however it's typed. The program
exits with 0, lists `İBNE` with a count of 2, and offers it after `<s>` and after `seni`. Without
`--as-typed`, it lists "i̇bne", with U+0307 after the "i".

- It fails the other way too. With `İsmail` in the block list, "Selam ismail." lists `selam ismail`.
- It splits counts without `--block`. "İyi geceler. Sana iyi geceler." with `-c 2` should list `iyi`
  and `iyi geceler`, but lists only `geceler`. Any Turkish sentence that opens with "i" is affected.

NOTES.md says that lower case follows Unicode's full rules, which do give "i̇". But the only Turkish
case that it warns of is "I", and no language has "İ" as the capital of anything but "i".

### For the owner to decide
These follow the written rules, but could hurt a user. Each was seen, with exit code 0.
- **Other spellings of a blocked word get through.** "hell" leaves "ｈｅｌｌ", "𝐡𝐞𝐥𝐥", and two that look
  just like it: one with a zero-width joiner inside, and one with a stray U+FE0F after it. In capitals,
  "scheiße" leaves "SCHEISSE", and "μαλάκας" leaves "ΜΑΛΑΚΑΣ". The Turkish "Işık" leaves "ışık" and "IŞIK".
- **A disguised swear word in the block list blocks an innocent one.** `$hit` blocks "hit", and `a$$`
  blocks "a", so "a big hit" lists only `big`. The ticket refuses "darn it" to prevent the same harm.
- **A blocked word leaves a gap,** so "what the hell is it" doesn't count "the is". This is NOTES.md's
  open question. The gap seems right, since every count stays exact.
- **Some phrases cross a sentence's end.** With `--lines`, a lone CR or U+2028 ends nothing, so
  "see you", CR, "call me" lists `you call`. The Greek "το 2020; ναι" lists `2020 ναι`.
- **Some words are miscounted.** "don‘t", "don´t" and "don`t" each count as "don" and "t". "Mr. Smith"
  is never a phrase. A Chinese sentence is one word. Older Malayalam "അവന്‍" loses its joiner, and is
  counted apart from "അവൻ".
- **One repeated pair of words overruns `--memory`.** 50 million lines of "ha" took 1.6 GiB with
  `-m 64`, even with `-n 1`.

### What was tried, with nothing else found
- A separate model in Python, written from README.md and NOTES.md, gave the same bytes on 44,000 small
  texts of awkward characters and 280 of up to several MB, with random options and block lists, by file
  and by pipe. It also matched on every assigned character of Unicode 14 outside private use, on 19
  million characters of real prose, and on 1.3 million distinct words with 100,000 blocked. It shares
  the program's rule for "İ".
- 160 million words gave one list on one core and on four, in either order of files, and with `-m` of 1
  (40 s), 8, 64 and 1024 (2 s). So did one text as a single file and as 54,802 files.
- Limits: 4,294,967,295 words and ends and one more, the largest `-c`, `-k` and `-m`, a word of 300 MB,
  30 million distinct words, a million accents on one letter, and a block list of a million words.
- Files: links, folders, FIFOs, `-` twice, a name that isn't UTF-8, a last character cut short, a file
  truncated, replaced or appended to while being read, a full disk, closed input and output, and the
  program's own output as its input.
