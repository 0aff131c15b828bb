#!/bin/sh
# Runs --block with 100,000 words on a text of many pieces, and compares the list with one that awk
# makes by deleting those words from a list that has every continuation.
set -eu
. "$(dirname "$0")/helpers.sh"
export LC_ALL=C

awk 'BEGIN {
  srand(1)
  for (i = 0; i < 600000; i++) {
    word = rand() < 0.5 ? (word * 7 + int(rand() * 2)) % 50 : int(exp(rand() * 11))
    printf "%s%d%s", rand() < 0.5 ? "w" : "W", word, rand() < 0.1 ? ".\n" : " "
  }
}' > in

# Every third word is blocked, which includes the commonest.
awk 'BEGIN { for (i = 0; i < 100000; i++) printf "W%d\r\n", 3 * i + 1 }' > list
sed 's/W/x/' list > absent

for style in '' --as-typed; do
  "$PROGRAM" $style -c 3 -k 1000000 in | awk -F '\t' '
    function is_blocked(word) { return word != "<s>" && substr(word, 2) % 3 == 1 }
    {
      size = split($2, words, " ")
      for (i = 1; i <= size; i++) if (is_blocked(words[i])) next
      size = split($3, words, " ")
      shown = ""
      for (i = 1; i <= size && split(shown, kept, " ") < 3; i++) {
        split(words[i], parts, ":")
        if (!is_blocked(parts[1])) shown = shown (shown == "" ? "" : " ") words[i]
      }
      print $1 "\t" $2 "\t" shown
    }' > expected
  test -s expected
  "$PROGRAM" $style -c 3 --block list in | cmp - expected

  # The memory limit, the number of cores and a pipe change nothing.
  cat in | STET_CORES=1 "$PROGRAM" $style -c 3 -m 1 --block list | cmp - expected
  cat list | "$PROGRAM" $style -c 3 --block /dev/stdin in | cmp - expected

  "$PROGRAM" $style -c 3 in > whole
  "$PROGRAM" $style -c 3 --block absent in | cmp - whole
done

{ cat list; echo 'darn it'; } > several
expect_refusal 2 'several: more than one word on line 100001' "$PROGRAM" --block several in
{ cat list; printf '\377'; } > latin
expect_refusal 1 "latin: not UTF-8 at byte $(wc -c < list | tr -d ' ')" "$PROGRAM" --block latin in

# A folder is reported as it is in place of the text.
mkdir folder
expect_refusal 2 "$("$PROGRAM" folder 2>&1)" "$PROGRAM" --block folder in

"$PROGRAM" --help | grep -q -- '--block FILE'
