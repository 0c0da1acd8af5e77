#!/bin/sh
# Checks boxes of 10,000 documents with the built program, $PROGRAM, in an empty folder.
set -eu

# Checks documents that are titled $1, with $2 different letterheads and $3 different numbers. That
# takes about a second, and the limit leaves room for a slow machine. Each letterhead ends in $4.
check() {
  awk -v title="$1" -v senders="$2" -v numbers="$3" -v trade="${4-}" 'BEGIN {
    seed = 1
    for (at = 0; at < senders; at++) {
      for (size = 0; size < 20; size++) {
        seed = seed * 16807 % 2147483647
        name[at] = name[at] substr("ADEFGHJKLMPQTUVWXYZ", seed % 19 + 1, 1)
      }

      if (trade) name[at] = substr(name[at], 1, 10) " " trade
    }

    for (at = 0; at < 10000; at++) {
      # No misread explains a difference that is printed three times.
      number = sprintf("1%04d%04d%04d", at % numbers, at % numbers, at % numbers)
      printf "%s\n%s\nAccount no: %s\nInvoice no: %s\n", name[at % senders], title, number, number
      printf "Date: %d-%02d-28\nPage 1 of 1\n", 2017 + int(at / 12) % 10, at % 12 + 1
      printf "Opening balance  10.00\nClosing balance  10.00\n\f"
    }
  }' > scan
  timeout 20 "$PROGRAM" scan --check 2017-01..2026-12 > out
}

expect_lines() {
  test "$(grep -c "$2" out)" -eq "$1" || { echo "expected $1 lines with '$2'"; exit 1; }
}

check Statement 1 1
expect_lines 120 '^    twice: '
expect_lines 0 '^    missing: '

check Statement 1 10000
expect_lines 10000 '^    missing: '

check Statement 10000 1
expect_lines 10000 '^    missing: '

check Statement 2000 1 'Plumbing Heating Building Supplies Wholesale Limited'
expect_lines 2000 '^    missing: '

check Invoice 1 5000
expect_lines 5000 '^invoice twice: '

check Invoice 5000 1
expect_lines 5000 '^invoice twice: '

# A 200 KB line of one balance's label is only read once.
for label in 'Opening balance ' 'Closing balance-' 'New balance  ' 'Ending balance|'; do
  awk -v unit="$label" 'BEGIN { for (size = 0; size < 200000; size += length(unit)) printf "%s", unit }' > scan
  echo ' 10.00' >> scan
  timeout 5 "$PROGRAM" scan --check 2026-01..2026-06 > out
  expect_lines 1 '^not checked: 0001$'
done
