# Checks that the scripts share. They run in an empty folder, with the built program in $PROGRAM.
# This file has no #! line, so it isn't run as a test itself.

# expect_exit CODE COMMAND...
# Runs the command, saves what it prints in the files out and err, and checks its exit code.
expect_exit() {
  expected_code=$1
  shift
  code=0
  "$@" > out 2> err || code=$?
  if [ "$code" != "$expected_code" ]; then
    echo "$*: expected exit code $expected_code, but got $code: $(cat err)"
    exit 1
  fi
}

# expect_text FILE PATTERN
expect_text() {
  grep -q -- "$2" "$1" || { echo "expected '$2' in $1, but got: $(cat "$1")"; exit 1; }
}

# expect_refusal CODE PATTERN COMMAND...
# The command has to list nothing, and exit with the code and a message that ends with the pattern.
expect_refusal() {
  refusal_code=$1 pattern=$2
  shift 2
  expect_exit "$refusal_code" "$@"
  test ! -s out || { echo "$*: expected nothing to be listed"; exit 1; }
  expect_text err "$pattern\$"
}

# slide_across_pieces TEXT BYTES EXPECTED OPTION...
# Moves the file TEXT across the ends of the pieces in which it's read, a byte at a time, by up to
# BYTES. Its list has to be the file EXPECTED each time, by file and by pipe.
slide_across_pieces() {
  text_file=$1 max_padding=$2 expected_file=$3
  shift 3
  for padding in $(seq 0 "$max_padding"); do
    { printf "%${padding}s" ''; cat "$text_file"; } > padded
    "$PROGRAM" "$@" padded | cmp - "$expected_file"
    cat padded | STET_CORES=$((padding % 3 + 1)) "$PROGRAM" "$@" | cmp - "$expected_file"
  done
}
