#!/bin/sh
# Moves each kind of line break across the end of a piece, a byte at a time.
set -eu
. "$(dirname "$0")/helpers.sh"
export LC_ALL=C

copies=30000
printf "$copies\tsee\tyou:$copies\n$copies\tsee you\t\n$copies\tyou\t\n" > paragraphs
printf "$copies\tsee\t\n$copies\tyou\t\n" > lines

# The last two are U+0085 and U+2028.
for kind in '\n' '\r' '\r\n' '\r\r\n' '\013' '\014' '\302\205' '\342\200\250'; do
  awk -v copies=$copies -v kind="$kind" 'BEGIN {
    for (i = 0; i < copies; i++) printf "see%syou%s\t%s", kind, kind, kind
  }' > text
  slide_across_pieces text 16 paragraphs
  slide_across_pieces text 16 lines --lines
done

# A run of CRs may be much longer than a piece, and only its end says how many breaks it is.
head -c 20000000 /dev/zero | tr '\0' '\r' > run
printf '1\tsee\tyou:1\n1\tsee you\t\n1\tyou\t\n' > joined
printf '1\tsee\t\n1\tyou\t\n' > apart
{ printf see; cat run; printf '\nyou'; } | "$PROGRAM" -c 1 | cmp - joined
{ printf see; cat run; printf 'you'; } | "$PROGRAM" -c 1 | cmp - apart
