#!/bin/sh
# Runs --as-typed on texts of many pieces, and compares the lists with counts that awk makes.
set -eu
. "$(dirname "$0")/helpers.sh"
export LC_ALL=C
tab=$(printf '\t')

# One sentence on each line. Many words are rare, so their spellings are often tied.
awk 'BEGIN {
  srand(1)
  split("ww Ww wW WW", forms)
  for (i = 0; i < 600000; i++) {
    word = rand() < 0.5 ? (word * 7 + int(rand() * 2)) % 50 : int(exp(rand() * 11))
    printf "%s%d%s", forms[1 + int(rand() * 4)], word, rand() < 0.25 ? ".\n" : " "
  }
  print "end."
}' > in
"$PROGRAM" --as-typed -c 3 in > out

# Without the marks and capitals, it's the plain list.
"$PROGRAM" -c 3 in > plain
grep -v "$tab<s>" out | tr A-Z a-z | cmp - plain

# The phrases with the mark are the sentences' openings.
tr -d . < in | awk '{
  counts[phrase = "<s>"]++
  for (i = 1; i <= NF && i <= 5; i++) counts[phrase = phrase " " tolower($i)]++
}
END { for (phrase in counts) if (counts[phrase] >= 3) print counts[phrase] "\t" phrase }' |
  sort > expected
grep '<s>' out | cut -f 1,2 | tr A-Z a-z | sort | cmp - expected

# Each word has one spelling, wherever it's printed. In ASCII, lower case is the last in order.
tr -d . < in | awk '{
  for (i = 1; i <= NF; i++) counts[tolower($i)]++
  for (i = 2; i <= NF; i++) later[$i]++
}
END {
  for (word in counts) {
    if (counts[word] < 3) continue
    split("ww wW Ww WW", forms)
    best = word
    for (i = 1; i <= 4; i++) {
      spelling = forms[i] substr(word, 3)
      if (later[spelling] > later[best] + 0) best = spelling
    }
    print best
  }
}' | sort > expected
grep -oi 'ww[0-9]*' out | sort -u | cmp - expected

# The memory limit, the number of cores, a pipe and the order of the files change nothing.
"$PROGRAM" --as-typed -c 3 -m 1 in | cmp - out
cat in | STET_CORES=1 "$PROGRAM" --as-typed -c 3 | cmp - out
head -n 70000 in > head
tail -n +70001 in | tr -d . > tail
STET_CORES=3 "$PROGRAM" --as-typed -c 3 --lines tail - < head | cmp - out

# Moves a sentence's start across the end of a piece, a byte at a time. A single mistake would change
# a spelling, since "Go" is only ever first, and "Bob" leads "bob" by one.
printf 'Go, Bob bob… “Go Bob bob”?!\n\n' > unit
awk 'BEGIN { RS = "@" } { for (i = 0; i < 20000; i++) printf "%s", $0 }' unit > text
echo 'so Bob' >> text
printf '80001\tBob\tBob:40000\n40000\tBob Bob\t\n40001\t<s>\tgo:40000\n40000\t<s> go\t\n' > expected
printf '40000\tgo\tBob:40000\n40000\tgo Bob\t\n' >> expected
slide_across_pieces text "$(wc -c < unit)" expected --as-typed -n 2

# Whole pieces with no word may come before a sentence's first word, or in the middle of it.
awk 'BEGIN { for (i = 0; i < 400000; i++) printf ", " }' > gap
{ cat gap; printf One; cat gap; printf Two.; cat gap; printf One; } > in
printf '2\t<s>\t\n2\tone\t\n1\tTwo\t\n' > expected
"$PROGRAM" --as-typed -c 1 -n 1 in | cmp - expected

# Bad input is refused as it is without the option.
{ cat in; printf '\377'; } |
  expect_refusal 1 "not UTF-8 at byte $(wc -c < in | tr -d ' ')" "$PROGRAM" --as-typed
