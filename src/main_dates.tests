// How the command splits and names documents by their dates and periods.
import server/scenarios
import ./main { expect_listing }
import ./papers { bank_page, dated_page, period_page, sheet }

test "two months are two statements, each with a page missing" with scenarios {
  expect_listing(
    [dated_page("31 March 2026", "Page 1 of 2"), "", dated_page("30 April 2026", "Page 2 of 2")],
    [
      "=== 0001_2026-03-31_first-bank_statement_acct-7733_INCOMPLETE (scan pages 1-2, 1 blank)",
      "    note: page 2 is missing",
      "=== 0002_2026-04-30_first-bank_statement_acct-7733_INCOMPLETE (scan page 3)",
      "    note: page 1 is missing",
    ],
  )
}

test "a statement date that may be misread splits nothing" with scenarios {
  expect_listing(
    [dated_page("23 March 2026", "Page 1 of 2"), dated_page("28 March 2026", "Page 2 of 2")],
    ["=== 0001_2026-03-23_first-bank_statement_acct-7733 (scan pages 1-2)"],
  )
}

test "two periods are two statements, each with a page missing" with scenarios {
  expect_listing(
    [
      period_page("1 March 2026 to 31 March 2026", "Page 1 of 2"),
      "",
      period_page("1 April 2026 to 30 April 2026", "Page 2 of 2"),
    ],
    [
      "=== 0001_2026-03-31_first-bank_statement_acct-7733_INCOMPLETE (scan pages 1-2, 1 blank)",
      "    note: page 2 is missing",
      "=== 0002_2026-04-30_first-bank_statement_acct-7733_INCOMPLETE (scan page 3)",
      "    note: page 1 is missing",
    ],
  )
}

test "periods divide sheets that are numbered on" with scenarios {
  label = each("Statement period:", "Statement for")
  sheets = [
    sheet("{label} 16 March to 15 April 2026", 41, 100, 220),
    sheet("{label} 16 April to 15 May 2026", 42, 220, 340),
    sheet("{label} 16 May to 15 June 2026", 43, 340, 460),
  ]
  expect_listing(sheets, [
    "=== 0001_2026-04-15_humber-bank_statement_acct-7733 (scan page 1)",
    "=== 0002_2026-05-15_humber-bank_statement_acct-7733 (scan page 2)",
    "=== 0003_2026-06-15_humber-bank_statement_acct-7733 (scan page 3)",
  ])
}

test "a statement may be dated after its period" with scenarios {
  march = "1 March 2026 to 31 March 2026"
  expect_listing(
    [
      dated_page("2 April 2026\nStatement period: {march}", "Page 1 of 2"),
      period_page(march, "Page 2 of 2"),
    ],
    ["=== 0001_2026-04-02_first-bank_statement_acct-7733 (scan pages 1-2)"],
  )
}

test "a range whose start has no year names its statement" with scenarios {
  range = "{each("", "Period: ", "Statement period: ")}1 March {each("to", "-")} 31 March 2026"
  expect_listing(
    [bank_page(range, "Page 1 of 1")],
    ["=== 0001_2026-03-31_first-bank_statement (scan page 1)"],
  )
}

test "June isn't filed inside May without a review" with scenarios {
  label = each(
    "Statement date:",
    "Date:",
    "Statement date |",
    "| Date |",
    "Statement period | 16/04/2026 to",
    "Branch Statement date\nLeeds",
  )
  sheets = [sheet("{label} 15/05/2026", 41, 100, 220), sheet("{label} 15/06/2026", 42, 220, 340)]
  expect_listing(sheets, [
    "=== 0001_2026-05-15_humber-bank_statement_acct-7733_REVIEW (scan pages 1-2)",
    "    review: scan page 2 may start another document (for splitting: the date differs slightly; for joining: the counter runs on, the account number is the same, the letterhead is the same, the balance carries over)",
  ])
}

test "another month's range with no label is joined, and marked" with scenarios {
  expect_listing(
    [
      bank_page("Account number 20417733\n1 March to 31 March 2026", "Page 1 of 2"),
      bank_page("Account number 20417733\n1 April to 30 April 2026", "Page 2 of 2"),
    ],
    [
      "=== 0001_2026-03-31_first-bank_statement_acct-7733_REVIEW (scan pages 1-2)",
      "    review: scan page 2 may start another document (for splitting: the date changes; for joining: the counter runs on, the account number is the same, the letterhead is the same)",
    ],
  )
}

test "April isn't filed inside March without a review where each is a statement for its month"
    with scenarios {
  sheets = [
    sheet("Statement for March 2026", 41, 100, 220),
    sheet("Statement for April 2026", 42, 220, 340),
  ].map(text => text.replace("Humber Bank\nStatement\n", "First Bank\n"))
  expect_listing(sheets, [
    "=== 0001_2026-03-31_first-bank_statement_acct-7733_REVIEW (scan pages 1-2)",
    "    review: scan page 2 may start another document (for splitting: the date changes; for joining: the counter runs on, the account number is the same, the letterhead is the same, the balance carries over)",
  ])
}
