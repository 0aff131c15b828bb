# phrases

Lists every frequent phrase of up to six words in a body of UTF-8 text, with its exact count and the
words that are likeliest to follow it.

    $ stet build -o tmp/phrases
    $ echo "See you soon. See you later! I'll see you soon. See you later." | tmp/phrases -c 2
    4	see	you:4
    4	see you	later:2 soon:2
    2	see you later	
    2	see you soon	
    4	you	later:2 soon:2
    2	you later	
    2	you soon	
    2	later	
    2	soon	

A line has a count, a phrase and its continuations, with tabs between them. Each phrase is followed
by all those that begin with it. Otherwise, the word that's more frequent in the whole text is first.

`phrases [options] [FILE...]` counts the files together. It reads standard input for `-` or no file.

| Option | Default | Meaning |
|-|-|-|
| `-c`, `--min-count N` | 5 | List the phrases that occur at least N times |
| `-n`, `--max-words N` | 6 | List phrases of up to N words, from 1 to 6 |
| `-k`, `--top N` | 3 | Show up to N continuations of each phrase |
| `-m`, `--memory N` | 1024 | Sort and count in about N MiB. Less takes more passes over the text |
| `--lines` | | End a sentence at every line break, as for one message on each line |

It exits with 1 if the text isn't UTF-8 or has more than 4,294,967,295 words and sentence ends, with
2 for a wrong option or a file that can't be read, and with 3 if output was lost.

## Words and sentences
A word is a run of letters and digits in any script, and is counted in lower case. "don't",
"well-known" and "3.14" are one word each. Other punctuation is skipped. A sentence ends at `.`, `!`,
`?`, `…` or their like in other scripts, at a blank line, and at the end of a file. NOTES.md has the
details.

## How it works
| Step | In src/ |
|-|-|
| Split the text, and number its spellings | words, spellings, corpus |
| Number the words by frequency, and cut the text at rare ones | vocabulary, corpus |
| Divide the first words into ranges that fit in memory | ranges, listing |
| Radix sort a range's positions by the words that follow | suffixes, radix |
| Scan them once, reading the totals off a stack | phrases |
| Rank the continuations, and write the lines | continuations, listing |

On top of `--memory`, the text takes 4 bytes a word, and each distinct spelling about 100. A word's
positions are all sorted at once, in about 20 bytes each, even if that's more than `--memory`.

These times are for generated text with word frequencies like those of English, on four cores.

| Words | Options | Lines listed | Time | Peak memory |
|-|-|-|-|-|
| 100 million (630 MB) | | 4.5 million | 4 s | 0.9 GB |
| 100 million | `-m 64` | 4.5 million | 6 s | 0.6 GB |
| 100 million | `-c 1` | 270 million | 17 s | 1.1 GB |
| 1 billion | | 43 million | 66 s | 5.5 GB |

## What's proved, and what's tested
**Proved:**
- Of the continuations that were found, the likeliest are kept, by count and then by alphabetical
  rank. Finding them, giving words their ranks and printing them are only tested.
- The division into ranges puts each first word in exactly one. A range's estimated memory is over
  the limit only if it's a single word. The estimate itself was only measured by hand.

**Only tested:** that every frequent phrase is listed with its exact count, that none crosses a
sentence end, that none has a higher count than its prefix, and that the memory limit and the number
of cores change nothing. The whole listing is compared with a plain model's on generated texts, and
the built program's counts with awk's on a million words. The rules for words, sentences and the
alphabet, and the exits for bad input, are tested by examples.

**Checked at run time:** the indexes and sums that the compiler can't prove safe.
