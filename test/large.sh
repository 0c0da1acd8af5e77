#!/bin/sh
# Runs long scans through the built program, $PROGRAM, in an empty folder.
set -eu

# Prints $1 statements of $2 pages each, with a blank back after every page.
statements() {
  awk -v count="$1" -v size="$2" 'BEGIN {
    for (statement = 1; statement <= count; statement++) {
      for (page = 1; page <= size; page++) {
        printf "Northgate Bank\nAccount %d\n", 10000000 + statement
        for (row = 1; row <= 20; row++) printf "%d May  Card payment  12.00\n", row
        printf "Page %d of %d\n\f\f", page, size
      }
    }
  }'
}

# The saved documents, put end to end, are the scan.
statements 50 3 > scan
"$PROGRAM" scan --out box > listing
test "$(ls box | wc -l)" -eq 50
cat box/*.txt | cmp - scan

statements 5000 4 | "$PROGRAM" > out
test "$(grep -c '^=== ' out)" -eq 5000

# This is the longest document that counters can describe.
statements 1 9999 | "$PROGRAM" --out long > listing
echo '=== 0001_northgate-bank_document_acct-0001 (scan pages 1-19998, 9999 blank)' | cmp - listing
