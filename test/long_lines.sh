#!/bin/sh
# Runs very long lines through the built program, $PROGRAM, in an empty folder.
set -eu

# Reads 200 KB of text that repeats $1. That takes under a second, and the limit leaves room for a
# slow machine.
expect_quick() {
  awk -v unit="$1" 'BEGIN { for (size = 0; size < 200000; size += length(unit)) printf "%s", unit }' > scan
  timeout 5 "$PROGRAM" scan > out || { echo "a long line of '$1' failed or took over 5 s"; exit 1; }
  test "$(grep -c '^=== ' out)" -eq 1
}

# Each label that a value is read after, with each mark that may join a value's parts.
for label in CARD IBAN ACC A/C 'Account no' Customer BILL Page Date 'Statement for'; do
  for link in - . / '|' '?' '|0|' ' '; do
    expect_quick "$label$link"
  done
done

# A heading of long lines, each of which asks for a payment.
expect_quick "Sort code  pay to  $(printf 'Account %.0s' $(seq 1000))\\n"

# Each kind of value that's passed over, and each that's looked for on a nearly blank page.
for unit in 'Trade Account  120 High ' 'Card  1234  ' 'Direct Debit account ' 'Maturity date ' '$1 '; do
  expect_quick "$unit"
done
