// What the command does with a page that has another sender's letterhead.
import server/scenarios
import ./main { expect_listing }
import ./papers { dated, dated_page, first_bank, screws_slip }

test "another sender's page 2 is marked for review, unless something ties it" with scenarios {
  expect_listing(
    [
      "Acme Stationery Ltd\nINVOICE\nInvoice No: 1041\nDate: 2 April 2026\nPens   4.00\nPage 1 of 2\n",
      "Harbour Timber Ltd\nOak boards   120.00\nTotal due   120.00\nPage 2 of 2\n",
      dated_page("31 March 2026", "Page 1 of 2"),
      "Okafor Joinery\nAccount number 20417733\nPage 2 of 2\n04 Mar  Fee  5.00\n",
    ],
    [
      "=== 0001_2026-04-02_acme-stationery-ltd_invoice_1041_REVIEW (scan pages 1-2)",
      "    review: scan page 2 may start another document (for splitting: the letterhead changes; for joining: the counter runs on)",
      "=== 0002_2026-03-31_first-bank_statement_acct-7733 (scan pages 3-4)",
    ],
  )
}

test "another bank's page 2 is marked for review, and a misread letterhead isn't" with scenarios {
  expect_listing(
    [
      "TSB Bank plc\nStatement\nAccount number: 20417733\nPage 1 of 2\n",
      "HSBC Bank plc\n03 Mar   Fee   5.00\nPage 2 of 2\n",
      "Northgate Bank plc\nStatement\nAccount number: 55129046\nPage 1 of 3\n",
      "N0RTHGATE BANK\n03 Mar   Fee   5.00\nPage 2 of 3\n",
      "Northgale Bank plc\n04 Mar   Fee   5.00\nPage 3 of 3\n",
    ],
    [
      "=== 0001_tsb-bank-plc_statement_acct-7733_REVIEW (scan pages 1-2)",
      "    review: scan page 2 may start another document "
        + "(for splitting: the letterhead changes; for joining: the counter runs on)",
      "=== 0002_northgate-bank-plc_statement_acct-9046 (scan pages 3-5)",
    ],
  )
}

test "a receipt between a statement's pages is marked for review" with scenarios {
  receipt = "HILL GARAGE\n12 High St\nDiesel   40.00\nTOTAL   40.00\nThank you\n"
  expect_listing(
    [
      dated_page("31 March 2026", "Page 1 of 2"),
      receipt,
      dated_page("31 March 2026", "Page 2 of 2"),
    ],
    [
      "=== 0001_2026-03-31_first-bank_statement_acct-7733_REVIEW (scan pages 1-3)",
      "    review: scan page 2 may start another document (for splitting: the letterhead changes; for joining: the counter runs on at a later page)",
    ],
  )
}

test "a receipt isn't taken for a statement's lost page" with scenarios {
  receipt = "HILL GARAGE\n12 High St\nDiesel   40.00\nTOTAL   40.00\nThank you\n"
  expect_listing(
    [
      dated_page("31 March 2026", "Page 1 of 3"),
      receipt,
      dated_page("31 March 2026", "Page 3 of 3"),
    ],
    [
      "=== 0001_2026-03-31_first-bank_statement_acct-7733_INCOMPLETE_REVIEW (scan pages 1-3)",
      "    review: scan page 2 may start another document (for splitting: the letterhead changes; for joining: the counter runs on at a later page)",
      "    note: page 2 is missing",
    ],
  )
}

test "a receipt with a short letterhead isn't taken for a statement's lost page" with scenarios {
  top = "{first_bank}\n{dated("31 March")}"
  expect_listing(
    [
      "{top}\nOpening balance   100.00\nPage 1 of 3\n",
      screws_slip,
      "{top}\nClosing balance   90.00\nPage 3 of 3\n",
    ],
    [
      "=== 0001_2026-03-31_first-bank_statement_acct-7733_INCOMPLETE (scan pages 1-3)",
      "    note: page 2 is missing",
      "=== check of 2026-03 to 2026-03",
      "first-bank 20417733: 0001",
      "    see notes: 0001",
    ],
    "--join 2 --check 2026-03..2026-03",
  )
}

test "small receipts are documents of their own, and a speck is still a back" with scenarios {
  expect_listing(
    [
      "Acme Ltd\nINVOICE\nInvoice No: 1045\nDate: 3 March 2026\nTotal due   84.00\nPage 1 of 1\n",
      "CITY TAXI\n12/03/26\n£15\n",
      "Il\n",
      "Corner Cafe\nTwo coffees   6.40\nTOTAL   6.40\n",
      screws_slip,
    ],
    [
      "=== 0001_2026-03-03_acme-ltd_invoice_1045 (scan page 1)",
      "=== 0002_2026-03-12_city-taxi_document (scan pages 2-3, 1 blank)",
      "=== 0003_corner-cafe_document_REVIEW (scan page 4)",
      "    review: scan page 5 may belong to this document "
        + "(for splitting: the letterhead changes)",
      "=== 0004_b-q_document_REVIEW (scan page 5)",
      "    review: scan page 5 may belong to the previous document "
        + "(for splitting: the letterhead changes)",
    ],
    "--split 4",
  )
}
