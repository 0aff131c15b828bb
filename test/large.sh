#!/bin/sh
# Runs the built program on a million words, and compares it with a count that awk makes.
set -eu
export LC_ALL=C

# One sentence on each line. A word often depends on the one before it, so long phrases recur.
awk 'BEGIN {
  srand(1)
  for (i = 0; i < 1000000; i++) {
    word = rand() < 0.6 ? (word * 7 + int(rand() * 2)) % 50 : int(exp(rand() * 11))
    printf "w%d%s", word, rand() < 0.1 ? ".\n" : " "
  }

  # These make a common word, and more words than there are codes of one unit.
  for (i = 0; i < 180000; i++) printf "the w%d w%d.\n", 100000 + i % 60000, i % 7 ? 1 : i % 50
}' > in

tr -d . < in | awk '{
  for (i = 1; i <= NF; i++) {
    phrase = $i
    for (j = i + 1; j <= i + 6; j++) {
      counts[phrase]++
      if (j > NF) break
      phrase = phrase " " $j
    }
  }
}
END { for (phrase in counts) if (counts[phrase] >= 3) print counts[phrase] "\t" phrase }' |
  sort > expected

"$PROGRAM" -c 3 in > out
cut -f 1,2 out | sort | cmp - expected

# Each phrase's continuations are the first three of its longer phrases, by count and then by name.
tab=$(printf '\t')
sed -n "s/ \([^ ]*\)\$/$tab\1/p" expected | sort -t "$tab" -k 2,2 -k 1,1nr -k 3,3 | awk -F '\t' '
  $2 != phrase { if (NR > 1) print phrase "\t" shown; phrase = $2; shown = $3 ":" $1; n = 1; next }
  ++n <= 3 { shown = shown " " $3 ":" $1 }
  END { print phrase "\t" shown }' | sort > continuations
awk -F '\t' '$3 != "" { print $2 "\t" $3 }' out | sort | cmp - continuations

# The memory limit and the number of cores change nothing.
"$PROGRAM" -c 3 -m 1 in | cmp - out
STET_CORES=1 "$PROGRAM" -c 3 in | cmp - out
