#!/bin/sh
# Tries a text with so many distinct words that some have codes of two and of three units.
set -eu
export LC_ALL=C

# Every word occurs twice, so they're numbered alphabetically. Each sentence has words from all over
# the alphabet, and is there twice, but the second time with its last two words swapped.
awk 'BEGIN {
  n = 1200000
  for (i = 0; i < n; i += 8) {
    for (j = 0; j < 8; j++) w[j] = "w" (i + j) * 420013 % n
    start = w[0] " " w[1] " " w[2] " " w[3] " " w[4] " " w[5]
    print start " " w[6] " " w[7] ". " start " " w[7] " " w[6] "."
    for (j = 0; j < 8; j++) {
      phrase = w[j]
      for (k = j + 1; k < 6; k++) {
        print "2\t" phrase "\t" w[k] ":2" > "lines"
        phrase = phrase " " w[k]
      }
      print "2\t" phrase "\t" > "lines"
    }
  }
}' > in

sort lines > expected
"$PROGRAM" -c 2 in | cmp - expected

# A word's count may need more than 24 bits, even if one core has counted it all.
yes a. | head -n 17000000 > in
printf '17000000\ta\t\n' > expected
"$PROGRAM" in | cmp - expected
STET_CORES=1 "$PROGRAM" in | cmp - expected
