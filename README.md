# phrases

`phrases` lists every frequent phrase of up to six words in a body of UTF-8 text. It gives each one's
exact count, and the words that are likeliest to follow it. It's made for a team that builds a phone
keyboard's suggestions from a large sample of text, and it counts 300 million words in a few seconds.

## Counting phrases
Build the program from the top of this project, and give it some text. Here, `-c 2` asks for the
phrases that occur at least twice.

    $ stet build -o tmp/phrases
    $ echo "See you soon. See you later! I'll see you soon. See you later." | tmp/phrases -c 2
    4	see	you:4
    4	see you	later:2 soon:2
    2	see you later	
    2	see you soon	
    4	you	later:2 soon:2
    2	you later	
    2	you soon	
    2	later	
    2	soon	

A line has a count, a phrase and its continuations, with tabs between them. So "see you" occurs four
times, and goes on twice with "later" and twice with "soon". Continuations are ranked by count, with
ties in alphabetical order. Each phrase is followed by all those that begin with it. Otherwise, the
word that's more frequent in the whole text is first.

Words are counted in lower case, and no phrase crosses the end of a sentence. That's why "soon see"
isn't listed.

To count files together, run `tmp/phrases [options] FILE...`. It reads standard input for `-`, or if
no file is given.

| Option | Default | Meaning |
|-|-|-|
| `-c`, `--min-count N` | 5 | List the phrases that occur at least N times |
| `-n`, `--max-words N` | 6 | List phrases of up to N words, from 1 to 6 |
| `-k`, `--top N` | 3 | Show up to N continuations of each phrase |
| `-m`, `--memory N` | 1024 | Sort and count in about N MiB. Less takes more passes over the text |
| `--lines` | | End a sentence at every line break, as for one message on each line |
| `--as-typed` | | List what opens a sentence too, and print each word with its usual capitals |
| `--block FILE` | | Leave out the words in FILE, which has one on each line. It can be repeated |

The program exits with 0 once it has printed the whole list. Otherwise, its exit code says what
went wrong:

| Code | Meaning |
|-|-|
| 1 | A file isn't UTF-8, or the text has more than 4,294,967,295 words and sentence ends |
| 2 | An option is wrong, a file can't be read, or a block list has a bad line |
| 3 | Some of the output was lost |
| 141 | The output's reader went away, as after `\| head`. There's no message |

### Sentence starts and capitals
A keyboard also has to suggest a sentence's first word, and to give a name its capital. With
`--as-typed`, each sentence is counted as if the *mark* `<s>` stood before it, and each word is printed
in its usual spelling.

    $ echo "I'll be in London. I’ll call. Thanks, I'll see london and London." |
        tmp/phrases --as-typed -c 2
    3	<s>	I'll:2
    2	<s> I'll	
    3	I'll	
    3	London	

The mark's count is the number of sentences, and its continuations are the likeliest first words.

### Leaving words out
`--block` takes a *block list*, which is a file of the words that a keyboard mustn't suggest.

    $ echo hell > tmp/blocked
    $ echo "The hell. The HELL! The hell is it? The plan. The plan." |
        tmp/phrases --block tmp/blocked -c 2 -k 1
    5	the	plan:2
    2	the plan	
    2	plan	

A blocked word isn't listed, is in no phrase and is no continuation, so the next likeliest moves up.
Every other line keeps its count and its order. The words on either side of a blocked one don't come
together, so "the hell is" doesn't count as "the is", which nobody typed.

## What's proved, and what's only tested
The sorting and counting are proved, and so are some single steps before and after them. Each proof
takes what its step is given to be right. Finding the words in the text, handing each result on to the
next step, and printing the lines are only tested. Nothing proves that the program can't crash. To
check it all, run `stet prove --thorough` and then `stet test --thorough --scripts`.

### Proved
The *numbered text* is the text once it has been read, with a *cut* at each sentence end and each rare
or blocked word. Its phrases are divided into *buckets* by how they start. A *pass* collects the
buckets that fit in memory together, and a *job* is those that one core counts at a time. A *common
word* starts enough phrases to fill several buckets. The mark `<s>` counts as a word.

- **Phrases of two or more words.** Each one in the numbered text that meets the threshold and is
  within `--max-words` is found exactly once, with its exact count, and no other is. None goes past a
  cut. That holds however the work is divided into buckets, passes and jobs. The counts of single
  words are only tested.
- **Prefixes.** No phrase is found with a higher count than any of its prefixes. Where the prefix is
  just one common word, that's only tested.
- **Word codes.** The text is held in short codes for its words. Counting a phrase's codes comes to
  the same as counting its words, and codes read back and sort as their words' numbers do. Writing
  the text in those codes is only tested, and so is keeping a phrase whole where the text is stored
  in separate parts.
- **Continuations.** Of all the words that follow a phrase often enough, the likeliest are kept, by
  count and then in alphabetical order. A common word's come from several jobs. Merging them loses
  none of the likeliest, and the rule for stopping early can't miss a likelier one.
- **Alphabetical order.** Words are ordered by their letters without accents, and then with them,
  whichever spellings are printed. Putting them in lower case and taking the accents off are only
  tested.
- **Sentence starts.** The text is read in pieces. Within a piece, `<s>` is put between each sentence
  end and a word that comes next, and nowhere else, and no word or end is lost. The mark at the start
  of a piece or a file, and its own count and place in the list, are only tested.
- **Usual spellings.** The spelling that's chosen for a word is its most frequent, with ties settled
  as below. Telling which spellings are one word, and counting them without the first words of
  sentences, are only tested.
- **Blocked words.** The words that are chosen to be listed are just those that meet the threshold
  and aren't taken to be blocked. A word is taken to be blocked if it has exactly the bytes of one
  that was stored from a block list, and otherwise never unless it has a zero-width joiner or
  non-joiner. Without `--as-typed`, no word is listed with exactly the bytes of a stored one.
  It's only tested that a word is blocked however it's typed, whether the difference is in joiners,
  capitals, accents, apostrophes, hyphens or ignored characters. So are storing the list's words, and
  cutting the text at a blocked word.
- **Memory.** Each pass is planned to fit in seven eighths of `--memory`, which is in MiB, unless it's
  a single bucket. The plan counts the positions that the pass collects, which get just the planned
  room, and the space to sort its large buckets. It leaves out a bucket that takes less than 1/32 of
  the memory to sort, though each core may have one. The bytes that it allows for each position, and
  the program's real peak, were only measured by hand.
- **Bad input.** The block lists are read first and then the text, and nothing is listed until both
  steps have ended without an error. No error from opening or reading a file is passed over. That
  every file is read, and to its end, is only tested. So is noticing a bad byte, a file that shrinks
  or a block list's bad line.

The first of these is claimed on `phrases_of` in src/listing.stet. Its terms, and the lemmas that
say what they come to, are in src/frequent.stet, src/listed.stet and src/coded.stet.

### Only tested
- **Reading.** The numbered text and the vocabulary are compared with plain versions on generated
  text, divided into pieces of many sizes. The rules for words, sentences and letters are tested by
  examples, and many on generated text too. Words that are picked to collide are tested not to crowd
  the hash table.
- **Writing.** The whole list is compared with a plain model's on generated texts and some real prose,
  and with awk's on a million words, with different memory limits and numbers of cores.
- **`--as-typed` and `--block` as a whole.** Their lists are compared with the model's, with the list
  without the option, and with awk's on 600,000 words.
- **The rest.** The other options and the exit codes are tested, and so is taking no more memory than
  eight passes need.

The indexes and sums that the compiler can't prove safe are checked at run time. One of those checks
stops the sort if a word has more places in a bucket than the vocabulary's count allows for.

## Fine points
NOTES.md has the rules that are finer still.

### Words
A word is a run of letters and digits in any script. "don't", "well-known", "3.14" and the Catalan
"col·lecció" are one word each. Other punctuation, symbols and emoji are skipped, and a phrase goes on
past them unless they end the sentence. No emoji is a word or part of one, not even 1️⃣ or ℹ️.

The *ignored characters*, such as the soft hyphen, the direction marks and the variation selectors,
break no word, are left out of its spelling, and end no sentence.

A *joiner* is a zero-width joiner or non-joiner. One inside a word makes it a separately counted word,
as Persian needs, and one at the end of a word is left out.

Lower case is the same for every language. The Turkish "İ", composed or not, becomes a plain "i", and
a dot above (U+0307) on an "i" is taken off. "I" becomes "i" too, and "ı" is another letter.

### Sentences
A sentence ends at `.`, `!`, `?`, `…` or their like in other scripts, at the emoji ❓ ❔ ❕ ❗, at a
blank line, and at the end of a file.

A line ends at LF, CR, U+000B, U+000C, U+0085 or U+2028, and any CRs directly before an LF are part of
its one break. Two breaks of any kind make a blank line if only spaces or tabs are between them.

Most Greeks type their question mark as ";". So a ";" ends a sentence if it comes straight after a word
whose last character is a Greek letter, not counting accents or other combining characters.
`Τι κάνεις; Είμαι καλά` is two sentences, but `one; two` is one.

### With `--as-typed`
The mark is listed like a word, before any that's equally frequent. So it has to meet the threshold,
it's one of the `--max-words`, and it counts toward the limit on the text's size.

Words are still counted and ordered without regard to case. Each is printed in the spelling that it
has most often where it isn't first in its sentence, or in lower case if it's only ever first. Lower
case wins a tie that it's in, and otherwise the last in Unicode's order does, so "Paris" beats "PARIS".
"İzmir" keeps its "İ" where that's usual.

A sentence that opens with a blocked word still adds to the mark's count. So "Hell no" counts for
`<s>`, but not for `<s> no`.

### With `--block`
The lines of a block list end only at LF, and each is read by the same rules as the text. So capitals,
the kind of apostrophe or hyphen, the way an accent is encoded, ignored characters, and spaces, emoji
or most punctuation around the word make no difference. Nor do joiners, in the list or in the text.
Only whole words are blocked: "hell" leaves "hello", "hell's" and "hell-bent" alone, and "café" leaves
"cafe".

A line with no word, such as `***`, is skipped, and a word may be given twice or not be in the text.
A line with two or more, such as "darn it" or "f*ck", is refused. So is one that has a word and,
anywhere on it, a currency sign, `@`, `*`, `#` or `+`, since `a$$` would block "a". The message gives
the file, the first bad line's number and the reason. Block lists are checked before the text.

## Known limits
Some text is counted wrongly:
- UTF-16 with no byte order mark is counted a letter at a time, if its bytes happen to be valid UTF-8,
  as those of English are.
- "‘", "´", "`", an en dash and the Hebrew geresh and gershayim split a word, so "don‘t" is "don" and "t".
- Emoticons and HTML escapes make words: "<3" gives "3", and `&amp;` gives "amp".
- Text with no spaces between its words, such as Chinese, isn't divided, so each run of letters is a
  word.
- Older Malayalam text spells a letter with a joiner at the end of a word, which is left out. Convert
  it first, to the chillu letters U+0D7A to U+0D7F.

Some sentences end in the wrong place:
- A full stop ends a sentence even in "Mr. Smith" and "example.com". Only one between the digits 0 to 9
  doesn't, so a decimal point among other scripts' digits ends a sentence too, as in "३.१४".
- A line with only a no-break space, a direction mark or ">" isn't blank.
- A Greek question runs on into the next sentence if it has a number, a foreign word, a quote or a
  space before its ";", as in `το 2020; ναι`.

Some words are printed or ordered oddly:
- With `--as-typed`, a word has one spelling in every phrase. "New York" is listed as "new York" if
  "new" is the commoner spelling, and "see" has no capital even in `<s> see you`.
- One alphabetical order serves every language, so some Cyrillic ties aren't in their language's order:
  "мой" is before "моих".

A block list can miss a word:
- Some spellings need their own lines: "SCHEISSE" beside "scheiße", "ΜΑΛΑΚΑΣ" beside "μαλάκας", "IŞIK"
  beside "ışık", and "ｈｅｌｌ" beside "hell".
- Each list needs its own `--block`, as in `--block a --block b`. With `--block a b`, or a pattern such
  as `--block lists/*.txt`, only the first file is a block list, and the others are counted as text.

`--memory` is not a hard limit:
- On top of it, the text takes about 2.5 bytes a word, and while it's being read each distinct spelling
  takes about 80 bytes on each core. Each core also has a few MB for its job, and more with `-c 1`.
- A single word or run of white space is read whole, in about five times its size, and so may be words
  that have only apostrophes, hyphens, commas or dots between them.
- A bucket is sorted all at once, in 52 bytes for each of its places. Most have about 32,768, but
  all the places of one pair of words are in one bucket, and so may be those of a common word whose
  next words are all about equally frequent. Its lines are also made all at once, which with `-c 1`
  can take 150 bytes more for each place.
- Lines wait in memory for an earlier bucket to finish, or until a common word's likeliest
  continuations are known, which takes longer with a large `--top`.
- With `--as-typed`, each mark takes as much room as a word, and each way to capitalize a word is a
  distinct spelling. All the sentences that open with the same word are in one bucket, so ten million
  that open with "I" need about 500 MiB.

## Time and memory
These times are on four shared cores, and vary by a fifth from run to run. The list went to a file,
or to a pipe in the last two rows. bench/load.stet makes the text, which has about a million
spellings.

    $ stet build bench/load.stet -o tmp/load
    $ for seed in 1 2 3 4; do tmp/load 75000000 $seed > tmp/text$seed; done

| Words | Options | Lines listed | Time | Peak memory |
|-|-|-|-|-|
| 300 million (2.2 GB) | | 8.4 million | 3.9 s | 1.5 GiB |
| 300 million | `-c 2 -m 256` | 31 million | 5.0 s | 1.1 GiB |
| 300 million | `-m 64` | 8.4 million | 5.9 s | 1.0 GiB |
| 300 million | `-c 1` | 828 million | 29 s | 2.3 GiB |
| 1 billion, with some files repeated | | 33 million | 12 s | 3.6 GiB |

`--as-typed` takes more time and memory, and the more so the shorter the sentences are. On 300 million
words, it took a third longer and 1.6 GiB with 13 words to a sentence, twice as long and 2.3 GiB with
two, and 2.3 times as long and 3.3 GiB with one.

A block list of 100,000 words takes under 0.1 s to read. On 300 million words, its cost was too small
to tell from the changes between runs.

## How it works
| Step | In src/ |
|-|-|
| Read the block lists | reading, blocklist |
| Split the text into words on all cores | reading, chunks, words |
| Number and count its spellings, and mark the sentences' starts | scanners, spellings, marks, segments |
| Number the words by frequency, and choose how each is printed | forms, vocabulary, alphabet, capitals |
| Write the text in word codes, cut at rare and blocked words | corpus, parts, codes |
| Divide the first words into buckets, and into ranges that fit in memory | buckets, passes, jobs, ranges |
| Collect a range's positions, with the words that follow each | rows |
| Radix sort each bucket by those words | suffixes, runs |
| Scan it once, reading the totals off a stack | phrases |
| Rank the continuations, and write the lines | continuations, lines, listing |

A module's tests are beside it, in a .tests file. src/model.tests is the plain model, src/samples.tests
has the helpers that the tests share, and the scripts in test/ run the built program.
