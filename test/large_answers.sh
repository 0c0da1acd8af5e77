#!/bin/sh
# Gives the built program, $PROGRAM, an answer for each page of a long scan, in an empty folder.
set -eu

# Makes a letter and then pages in the printf format $3, up to page $2. Option $1 names all of those
# and 100 more. That takes under a second, and the limit leaves room for a slow machine.
answer_all() {
  awk -v count="$2" -v page="$3" 'BEGIN {
    printf "Bell Solicitors\nDear Ms Okafor,\n\f"
    for (at = 2; at <= count; at++) printf page "\f", at, at, at
  }' > scan
  timeout 30 "$PROGRAM" scan --check 2026-01..2026-06 "$1" "$(seq -s , 2 $(($2 + 100)))" > out 2> err
}

expect_lines() {
  test "$(grep -c -e "$3" "$2")" -eq "$1" || { echo "expected $1 lines with '$3' in $2"; exit 1; }
}

answer_all --split 20000 'CORNER CAFE\nGoods  4.50\n'
expect_lines 20000 out '^=== [0-9]'
expect_lines 0 out '_REVIEW'
expect_lines 100 err '--split'

answer_all --join 20000 'CORNER CAFE\nGoods  4.50\nPage 1 of 1\n'
expect_lines 1 out '^=== [0-9]'
expect_lines 0 out '_REVIEW'
expect_lines 100 err '--join'

# No misread explains a difference that is printed three times.
answer_all --join 20000 'First Bank\nAccount no: 1%05d%05d%05d\nPage 1 of 1\n'
expect_lines 19999 out '^=== [0-9]'
expect_lines 20098 err '--join'

# Each of these strangers is compared with every invoice number before it.
answer_all --join 3000 'Acme Ltd\nInvoice no: 1%05d%05d%05d\nPage 1 of 1\n'
expect_lines 1 out '^=== [0-9]'
