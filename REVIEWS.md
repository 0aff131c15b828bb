# Reviews

## 2027-01-07, at d3942cb
### Bug: a blocked word is listed if it's typed with the capital "İ"
    $ echo ibne > tmp/blocked
    $ echo "İbne. Seni İBNE. ibne." | tmp/main --block tmp/blocked -c 1 --as-typed

"İ" (U+0130) is the Turkish and Azerbaijani capital of "i", and "ibne" is a Turkish slur. The right
list has just `<s>`, `<s> seni` and `seni`. TICKET.md and README.md say that capitals make no
difference, and NOTES.md's rule 12 that no blocked word is listed however it's typed. The program
exits with 0, lists `İBNE` with a count of 2, and offers it after `<s>` and after `seni`. Without
`--as-typed`, it lists "i̇bne", with U+0307 after the "i".

- It fails the other way too. With `İsmail` in the block list, "Selam ismail." lists `selam ismail`.
- It splits counts without `--block`. "İyi geceler. Sana iyi geceler." with `-c 2` should list `iyi`
  and `iyi geceler`, but lists only `geceler`. Any Turkish sentence that opens with "i" is affected.

NOTES.md says that lower case follows Unicode's full rules, which do give "i̇". But the only Turkish
case that it warns of is "I", and no language has "İ" as the capital of anything but "i".

### For the owner to decide
These follow the written rules, but could hurt a user. Each was seen, with exit code 0.
- **Other spellings of a blocked word get through.** "hell" leaves "ｈｅｌｌ", "𝐡𝐞𝐥𝐥", and two that look
  just like it: one with a zero-width joiner inside, and one with a stray U+FE0F after it. In capitals,
  "scheiße" leaves "SCHEISSE", and "μαλάκας" leaves "ΜΑΛΑΚΑΣ". The Turkish "Işık" leaves "ışık" and "IŞIK".
- **A disguised swear word in the block list blocks an innocent one.** `$hit` blocks "hit", and `a$$`
  blocks "a", so "a big hit" lists only `big`. The ticket refuses "darn it" to prevent the same harm.
- **A blocked word leaves a gap,** so "what the hell is it" doesn't count "the is". This is NOTES.md's
  open question. The gap seems right, since every count stays exact.
- **Some phrases cross a sentence's end.** With `--lines`, a lone CR or U+2028 ends nothing, so
  "see you", CR, "call me" lists `you call`. The Greek "το 2020; ναι" lists `2020 ναι`.
- **Some words are miscounted.** "don‘t", "don´t" and "don`t" each count as "don" and "t". "Mr. Smith"
  is never a phrase. A Chinese sentence is one word. Older Malayalam "അവന്‍" loses its joiner, and is
  counted apart from "അവൻ".
- **One repeated pair of words overruns `--memory`.** 50 million lines of "ha" took 1.6 GiB with
  `-m 64`, even with `-n 1`.

### What was tried, with nothing else found
- A separate model in Python, written from README.md and NOTES.md, gave the same bytes on 44,000 small
  texts of awkward characters and 280 of up to several MB, with random options and block lists, by file
  and by pipe. It also matched on every assigned character of Unicode 14 outside private use, on 19
  million characters of real prose, and on 1.3 million distinct words with 100,000 blocked. It shares
  the program's rule for "İ".
- 160 million words gave one list on one core and on four, in either order of files, and with `-m` of 1
  (40 s), 8, 64 and 1024 (2 s). So did one text as a single file and as 54,802 files.
- Limits: 4,294,967,295 words and ends and one more, the largest `-c`, `-k` and `-m`, a word of 300 MB,
  30 million distinct words, a million accents on one letter, and a block list of a million words.
- Files: links, folders, FIFOs, `-` twice, a name that isn't UTF-8, a last character cut short, a file
  truncated, replaced or appended to while being read, a full disk, closed input and output, and the
  program's own output as its input.

## 2027-01-07, at 46fd19c
A second review of the same code, which looked where the first didn't.

### Bug: the emoji 0️⃣ to 9️⃣ and ℹ️ count as words, and let a blocked word through
    $ echo Zed > tmp/blocked
    $ echo "1️⃣Zed. Call Zed2️⃣. ℹ️Zed. ✅Zed." | tmp/main --block tmp/blocked -c 1

"1️⃣" is "1", U+FE0F and U+20E3, and is a common way to number a list in a message. "ℹ️" is U+2139 and
U+FE0F. The right list has just `call`. NOTES.md says that a phrase goes on past emoji, "which aren't
counted", and its rule 12 that no blocked word is listed however it's typed. The program exits with 0,
lists `1️⃣zed`, `zed2️⃣`, `ℹ️zed` and `call zed2️⃣`, and offers `zed2️⃣` after `call`.

- Counts are wrong without `--block` too. "see 1️⃣ you. see ℹ️ you. see 🔟 you." with `-c 3` should list
  `see you`, but doesn't. With `-c 1`, the first two emoji are listed, and offered after `see`.
  "1️⃣Buy milk. ✅Buy milk." with `-c 2` should list `buy` and `buy milk`, but lists only `milk`.
- In a block list, `ℹ️Zed` quietly leaves "zed", and `1️⃣ Zed` is refused as two words.

Of the 1,404 emoji characters that were tried, only these eleven do it, and #️⃣ and 🔟 don't. One case in
src/words.tests expects "1" with U+20E3 to be a word, as an example of a mark, but neither README.md nor
NOTES.md makes that exception.

### For the owner to decide
These follow the written rules, but could hurt a user. Each was seen, with exit code 0 unless it says
otherwise.
- **`--block lists/*.txt` blocks only the first list.** The shell makes it `--block a b text`, so b is
  counted as text. Its words are listed, with counts that are too high.
- **Hebrew's own apostrophe, the geresh (U+05F3), splits a word.** With the name `ג'ון` blocked, the
  text `ג׳ון` lists `ג ון`. Putting that spelling in the block list exits with 2, as two words. The
  gershayim (U+05F4) splits abbreviations too. Likewise, blocking "half-wit" leaves `half wit` if it's
  typed with an en dash or a full-width hyphen (U+FF0D).
- **A line that only looks blank ends no sentence.** "see you" and "call me" list `you call` if the line
  between them has just a no-break space, a direction mark (U+200F), a form feed or an email's ">".
- **Emoticons and HTML escapes make words.** "love you <3" lists `you 3`, "see you :D" lists `you d`,
  and `don&#39;t &amp;` lists `don`, `39`, `t` and `amp`.
- **A decimal point ends a sentence if the digits aren't 0 to 9,** as in the Hindi "३.१४".
- **English in UTF-16 with no byte order mark is counted a letter at a time,** since its zero bytes are
  valid UTF-8. "see you" lists `s e`, `e e` and `e y`. With the mark, it's refused.
- **Some ties aren't in their language's order.** The Russian "й" sorts as "и", so "мой" is before
  "моих", and the Ukrainian "і" is after "я".

### What was tried, with nothing else found
- 200 texts built from known counts gave exactly the expected bytes. They had vocabularies around
  51,072 and 65,536 words, continuations tied at around a bucket's size, and `-k` of 0 to 1000, with
  block lists, `--as-typed`, small memory limits and 1 to 16 cores. Another text gave one list with
  `STET_CORES` from 2 to 256.
- Bad bytes of seven kinds near the ends of pieces got the right offset in 600 texts, by file and by
  pipe. With two bad inputs, the first was reported in each of 300 runs.
- Streams: non-blocking pipes, a socket, one that's reset, a terminal, a partly read standard input, a
  block list through a pipe, a stalled reader, signals while reading and writing, 2,000 long files with
  32 descriptors, and a limit on the output's size. Also 20 odd or wrong options.
- Time: `-k 1000000` added at most 2 s, on up to 1.2 billion words. Nothing was slow with 5 million words
  that share their first 16 bytes, 600,000 accents out of order, long runs of joiners or ";", Chinese
  with no spaces, or 500 MB of zero bytes.
