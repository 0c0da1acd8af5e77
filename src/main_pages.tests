// What the command says about blank, missing, repeated and shuffled pages.
import server/scenarios
import ./main { expect_listing }
import ./papers { dated, dated_page, first_bank, humber_bank, sheet }

test "a back with a scanner's footer or a speck starts no document" with scenarios {
  texts: List<Text> = [
    dated_page("31 March 2026", "Page 1 of 3"),
    "",
    dated_page("31 March 2026", "Page 3 of 3"),
    "",
    "Harbour Timber Ltd\nINVOICE\nInvoice No: 1041\nDate: 02/04/2026\nOak boards   120.00\n"
      + "Total due   120.00\nPage 1 of 1\n",
    " . ,\n l.0o ~\n",
  ]
  footer = each("Scanned with CamScanner\n", "")
  expect_listing(texts.map(text => text + footer), [
    "=== 0001_2026-03-31_first-bank_statement_acct-7733_INCOMPLETE (scan pages 1-4, 2 blank)",
    "    note: page 2 is missing",
    "=== 0002_2026-04-02_harbour-timber-ltd_invoice_1041 (scan pages 5-6, 1 blank)",
  ])
}

test "repeated, shuffled and uncounted pages are noted, and so is a loose one" with scenarios {
  march = [1, 1, 2, 3].map(number => "{first_bank}\n{dated("31 March")}\nPage {number} of 3\n")
  april = [1, 3, 2].map(number => "{humber_bank}\n{dated("30 April")}\nPage {number} of 3\n")
  others: List<Text> = [
    "Acme Ltd\nINVOICE\nInvoice No: 1045\nOak   12.00\nPage 1 of 3\n",
    "Invoice No: 1045\nAsh   14.00\n",
    "Invoice No: 1045\nTotal due   26.00\nPage 3 of 3\n",
    "Terms and Conditions\nGoods remain ours until they are paid for.\n",
    "Metro Fuel\nStatement\nAccount number: 77301204\nBalance brought forward   100.00\n"
      + "Balance carried forward   240.00\n",
  ]
  expect_listing(march + april + others, [
    "=== 0001_2026-03-31_first-bank_statement_acct-7733 (scan pages 1-4)",
    "    note: page 1 is here more than once",
    "=== 0002_2026-04-30_humber-bank_statement_acct-9046 (scan pages 5-7)",
    "    note: the pages were scanned out of order",
    "=== 0003_acme-ltd_invoice_1045 (scan pages 8-11)",
    "    note: scan page 9 has no clear counter, and is taken as page 2",
    "=== 0004_metro-fuel_statement_acct-1204_INCOMPLETE (scan page 12)",
    "    note: it starts partway through, so earlier pages may be missing",
    "    note: it stops partway through, so later pages may be missing",
  ])
}

test "statements on sheets that are numbered on are whole" with scenarios {
  expect_listing(
    [
      sheet(dated("15 April"), 41, 100, 220, entry: "03 Apr  Paid in"),
      sheet(dated("15 May"), 42, 220, 340, entry: "03 May  Paid in"),
      sheet(dated("15 June"), 43, 340, 410, entry: "03 Jun  Paid in"),
    ],
    [
      "=== 0001_2026-04-15_humber-bank_statement_acct-7733 (scan page 1)",
      "=== 0002_2026-05-15_humber-bank_statement_acct-7733 (scan page 2)",
      "=== 0003_2026-06-15_humber-bank_statement_acct-7733 (scan page 3)",
    ],
  )
}

test "a gap between a statement's sheets is noted" with scenarios {
  expect_listing(
    [
      sheet(dated("15 April"), 41, 100, 220, entry: "03 Apr  Paid in"),
      sheet(dated("15 April"), 43, 340, 410, entry: "03 Apr  Paid in"),
    ],
    [
      "=== 0001_2026-04-15_humber-bank_statement_acct-7733_INCOMPLETE (scan pages 1-2)",
      "    note: page 42 is missing",
      "    note: pages may be missing before scan page 2: 220.00 was carried forward, but 340.00 is brought forward",
    ],
  )
}
