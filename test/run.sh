#!/bin/sh
# Tests the output and exit codes of the built program, $PROGRAM. It runs in an empty folder.
set -eu

# Runs a command, saves what it prints in the files out and err, and checks its exit code.
expect_exit() {
  expected_code=$1
  shift
  code=0
  "$@" > out 2> err || code=$?
  if [ "$code" != "$expected_code" ]; then
    echo "$*: expected exit code $expected_code, but got $code: $(cat err)"
    exit 1
  fi
}

expect_text() {
  grep -qF -- "$2" "$1" || { echo "expected '$2' in $1, but got: $(cat "$1")"; exit 1; }
}

# Line endings and bytes that aren't UTF-8 pass through unchanged.
printf 'Page 1 of 1\r\n\377\f' > in
printf '=== 0001_document (scan page 1)\nPage 1 of 1\r\n\377\f\n' > expected
expect_exit 0 "$PROGRAM" in
diff expected out

expect_exit 2 "$PROGRAM" missing
expect_text err 'no such file or folder'

# Input that opens but can't be read isn't taken for an empty scan.
expect_exit 2 "$PROGRAM" < .
expect_text err 'unpile: '

expect_exit 0 "$PROGRAM" --help
expect_text out usage
