# phrases

Lists every frequent phrase of up to six words in a body of UTF-8 text, with its exact count and the
words that are likeliest to follow it.

    $ stet build -o tmp/phrases
    $ echo "See you soon. See you later! I'll see you soon. See you later." | tmp/phrases -c 2
    4	see	you:4
    4	see you	later:2 soon:2
    2	see you later	
    2	see you soon	
    4	you	later:2 soon:2
    2	you later	
    2	you soon	
    2	later	
    2	soon	

A line has a count, a phrase and its continuations, with tabs between them. Each phrase is followed
by all those that begin with it. Otherwise, the word that's more frequent in the whole text is first.

`phrases [options] [FILE...]` counts the files together. It reads standard input for `-` or no file.

| Option | Default | Meaning |
|-|-|-|
| `-c`, `--min-count N` | 5 | List the phrases that occur at least N times |
| `-n`, `--max-words N` | 6 | List phrases of up to N words, from 1 to 6 |
| `-k`, `--top N` | 3 | Show up to N continuations of each phrase |
| `-m`, `--memory N` | 1024 | Sort and count in up to about N MiB. Less takes more passes over the text |
| `--lines` | | End a sentence at every line break, as for one message on each line |

It exits with 1 if the text isn't UTF-8 or has more than 4,294,967,295 words and sentence ends, with
2 for a wrong option or a file that can't be read, and with 3 if output was lost.

## Words and sentences
A word is a run of letters and digits in any script, and is counted in lower case. "don't",
"well-known" and "3.14" are one word each. Other punctuation is skipped. A sentence ends at `.`, `!`,
`?`, `…` or their like in other scripts, at a blank line, and at the end of a file. NOTES.md has the
details.

## How it works
| Step | In src/ |
|-|-|
| Split the text on all cores, and number and count its spellings | reading, chunks, words, spellings, blocks |
| Number the words by frequency, and cut the text at rare ones | vocabulary, corpus, codes |
| Divide the first words into buckets, and into ranges that fit in memory | buckets, ranges, listing |
| Collect a range's positions, with the words that follow each | rows |
| Radix sort each bucket by those words | suffixes |
| Scan it once, reading the totals off a stack | phrases |
| Rank the continuations, and write the lines | continuations, lines, listing |

On top of `--memory`, the text takes about 2.5 bytes a word, and while it's being read each distinct
spelling takes about 80 bytes on each core. Two things can go over `--memory`. The places where one
pair of words occurs are all sorted at once, in up to 52 bytes each. And a common word's lines wait
in memory until its likeliest continuations are known, which takes longer with a large `--top`.

These times are on four shared cores, and vary by a fifth from run to run. The list went to a file,
or to a pipe in the last two rows. bench/load.stet makes the text, which has about a million
spellings.

    $ stet build bench/load.stet -o tmp/load
    $ for seed in 1 2 3 4; do tmp/load 75000000 $seed > tmp/text$seed; done

| Words | Options | Lines listed | Time | Peak memory |
|-|-|-|-|-|
| 300 million (2.2 GB) | | 8.4 million | 3.9 s | 1.6 GiB |
| 300 million | `-c 2 -m 256` | 31 million | 5.0 s | 1.2 GiB |
| 300 million | `-m 64` | 8.4 million | 5.9 s | 1.0 GiB |
| 300 million | `-c 1` | 828 million | 29 s | 2.3 GiB |
| 1 billion, with some files repeated | | 33 million | 12 s | 3.8 GiB |

## What's proved, and what's tested
**Proved:**
- Of the continuations that were found, the likeliest are kept, by count and then by alphabetical
  rank. Finding them, giving words their ranks and printing them are only tested, and so is deciding
  that a common word's remaining buckets can't hold a likelier one.
- The division into ranges puts each bucket in exactly one. A range's estimated memory is over the
  limit only if it's a single bucket. Filling the buckets is only tested, and the estimate itself
  was only measured by hand.

**Only tested:** that every frequent phrase is listed with its exact count, that none crosses a
sentence end, that none has a higher count than its prefix, and that the memory limit and the number
of cores change nothing. The whole listing is compared with a plain model's on generated texts and
some real prose, and the built program's counts with awk's on a million words. The fast splitter and
the vocabulary are compared with plain ones on generated text. The rules for words, sentences and
the alphabet, and the exits for bad input, are tested by examples.

**Checked at run time:** the indexes and sums that the compiler can't prove safe.
