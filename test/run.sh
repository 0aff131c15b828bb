#!/bin/sh
# Tests the output and exit codes of the built program, $PROGRAM. It runs in an empty folder.
set -eu
. "$(dirname "$0")/helpers.sh"

printf 'a\nb\n' > in
printf '1\ta\tb:1\n1\ta b\t\n1\tb\t\n' > expected
expect_exit 0 "$PROGRAM" -c 1 in
diff expected out

expect_refusal 2 'no such file or folder' "$PROGRAM" missing

# A list that's cut short by a full disk doesn't pass for a whole one.
if [ -c /dev/full ]; then
  expect_refusal 3 'the output is incomplete: .*' sh -c '"$PROGRAM" -c 1 in > /dev/full'
fi

expect_exit 0 "$PROGRAM" --help
expect_text out usage
