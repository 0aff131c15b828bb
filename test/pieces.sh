#!/bin/sh
# Tries inputs that are longer than the pieces in which the built program reads them.
set -eu
. "$(dirname "$0")/helpers.sh"

# Whatever is at the end of a piece, no word is broken, and no blank line is missed or made up.
awk 'BEGIN { for (i = 0; i < 700000; i++) printf "déjà\nvu\n \r\n%s", i % 7 ? "" : " " }' > in
printf '700000\tdéjà\tvu:700000\n700000\tdéjà vu\t\n700000\tvu\t\n' > expected
"$PROGRAM" in | cmp - expected
cat in | "$PROGRAM" | cmp - expected

# Each long file is read from its start, and --lines holds in every piece.
printf '1400000\tdéjà\t\n1400000\tvu\t\n' > expected
"$PROGRAM" --lines in in | cmp - expected

# A bad byte's offset is from the start of the input.
{ cat in; printf '\377'; } |
  expect_refusal 1 "not UTF-8 at byte $(wc -c < in | tr -d ' ')" "$PROGRAM"

# There may be no white space at all, and one word may be longer than a piece.
awk 'BEGIN { for (i = 0; i < 5000000; i++) printf "a," }' > in
printf '5000000\ta\ta:4999999\n4999999\ta a\t\n' > expected
"$PROGRAM" -n 2 -m 1 in | cmp - expected

tr , b < in > word
{ printf '1\t'; cat word; printf '\t\n'; } > expected
"$PROGRAM" -c 1 word | cmp - expected

# A long file may be standard input too, and a bad byte in it has the same offset.
{ cat in; printf ' \377'; } > bad
for input in bad -; do
  expect_refusal 1 'not UTF-8 at byte 10000001' "$PROGRAM" "$input" < bad
done
