#!/bin/sh
# Moves the characters that depend on their neighbors across the end of a piece, a byte at a time.
set -eu
. "$(dirname "$0")/helpers.sh"
export LC_ALL=C

# There's no white space, so the reader has to divide the text next to these characters. The escapes
# are a separate accent, U+FE0F, U+2060, U+200E and U+02BC.
printf 'τι\314\201;col·la❗\357\270\217ե՞ս;a\342\201\240\342\200\216b❓don\312\274t;ναι;' > unit
copies=10000
awk -v copies=$copies '{ for (i = 0; i < copies; i++) printf "%s", $0 }' unit > text

for line in 'ab\t' 'col·la\t' "don't\tναι:$copies" "don't ναι\t" 'ναι\t' 'τί\t' \
  "ես\tab:$copies" 'ես ab\t'; do
  printf "$copies\t$line\n"
done > expected

slide_across_pieces text "$(wc -c < unit)" expected -c 1
