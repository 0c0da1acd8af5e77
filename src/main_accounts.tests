// How the command splits and names documents by their account numbers.
import server/scenarios
import ./main { expect_listing }
import ./papers { bank_page, only_page }

pub const account_reasons = "(for splitting: the account number changes; "
  + "for joining: the counter runs on, the letterhead is the same)"

// Expects two statements, of accounts that end in 7733 and 9046, though the counter runs on.
fn expect_two_accounts(first: Str, second: Str) {
  expect_listing(
    [bank_page(first, "Page 1 of 2"), bank_page(second, "Page 2 of 2")],
    [
      "=== 0001_first-bank_statement_acct-7733_INCOMPLETE_REVIEW (scan page 1)",
      "    review: scan page 2 may belong to this document {account_reasons}",
      "    note: page 2 is missing",
      "=== 0002_first-bank_statement_acct-9046_INCOMPLETE_REVIEW (scan page 2)",
      "    review: scan page 2 may belong to the previous document {account_reasons}",
      "    note: page 1 is missing",
    ],
  )
}

test "two accounts are kept apart, however the heading prints them" with scenarios {
  label = each(
    "Account number: ",
    "Sort code / Account no: 20-41-77 / ",
    "Account: Business Current ",
    "Account number | ",
    "AccountNumber: ",
    "Account Name Sortcode Account Number\nOkafor Joinery 40-11-22 ",
  )
  expect_two_accounts("{label}20417733", "{label}55129046")
}

test "two accounts with one routing number are kept apart" with scenarios {
  row = "Routing number   Account number\n021000021        "
  expect_two_accounts("{row}XXXX7733", "{row}XXXX9046")
}

test "two accounts that come before their sort code are kept apart" with scenarios {
  (label, code) = ("Account no / Sort code:", each("20-41-77", "204177"))
  expect_two_accounts("{label} 20417733 / {code}", "{label} 55129046 / {code}")
}

test "two accounts in groups after a bar are kept apart, with any full label" with scenarios {
  label = each("Account ID", "Acc ref", "A/C #")
  expect_two_accounts("| {label} | 2041 7733 |", "| {label} | 5512 9046 |")
}

test "two accounts are kept apart past a misread point, an aside, a sort code or a title"
    with scenarios {
  form = each(
    "Account No, #",
    "Account number (GBP): #",
    "Account number: 20-41-77 / #",
    "Account: 20-41-77 # Okafor Joinery",
    "Business Account 0345 740 4404\nAccount no: #",
  )
  expect_two_accounts(form.replace("#", "20417733"), form.replace("#", "55129046"))
}

test "two accounts are kept apart past a house number beside their title" with scenarios {
  top = "First Bank\nStatement of Account     120 High Street"
  expect_listing(
    [
      "{top}\nAccount number: 20417733\nPage 1 of 2\n",
      "{top}\nAccount number: 55129046\nPage 1 of 2\n",
      "First Bank\nAccount number: 55129046\nPage 2 of 2\n",
      "Humber Bank\nStatement of Account 7 Quay Road\nAccount number: 31882450\nPage 1 of 1\n",
    ],
    [
      "=== 0001_first-bank_statement_acct-7733_INCOMPLETE (scan page 1)",
      "    note: page 2 is missing",
      "=== 0002_first-bank_statement_acct-9046 (scan pages 2-3)",
      "=== 0003_humber-bank_statement_acct-2450 (scan page 4)",
    ],
  )
}

test "accounts with points, a name, a suffix or brackets are told apart" with scenarios {
  fields: List<Text> = [
    "Account no: MAR 001",
    "Account no: OKAFOR 01",
    "Account no: KT4410 A",
    "Account no: 5512-c",
    "Account no: 001 - 20417733",
    "Account (55129046)",
    "Invoice to Account no: 77301204",
  ]
  dotted: List<Text> = [
    bank_page("Account number: 123.456.78", "Page 1 of 2"),
    bank_page("Account number: 551.290.46", "Page 2 of 2"),
  ]
  expect_listing(dotted + fields.map(field => bank_page(field, "Page 1 of 1")), [
    "=== 0001_first-bank_statement_acct-5678_INCOMPLETE_REVIEW (scan page 1)",
    "    review: scan page 2 may belong to this document {account_reasons}",
    "    note: page 2 is missing",
    "=== 0002_first-bank_statement_acct-9046_INCOMPLETE_REVIEW (scan page 2)",
    "    review: scan page 2 may belong to the previous document {account_reasons}",
    "    note: page 1 is missing",
    "=== 0003_first-bank_statement_acct-r001 (scan page 3)",
    "=== 0004_first-bank_statement_acct-or01 (scan page 4)",
    "=== 0005_first-bank_statement_acct-410a (scan page 5)",
    "=== 0006_first-bank_statement_acct-512c (scan page 6)",
    "=== 0007_first-bank_statement_acct-7733 (scan page 7)",
    "=== 0008_first-bank_statement_acct-9046 (scan page 8)",
    "=== 0009_first-bank_statement_acct-1204 (scan page 9)",
  ])
}

test "two cards that differ only before the mask are kept apart" with scenarios {
  expect_listing(
    [
      bank_page("Card number: 4111 **** **** 7733", "Page 1 of 2"),
      bank_page("Card number: 5500 **** **** 7733", "Page 2 of 2"),
      bank_page("Card number: 4929 **** **** 1204", "Page 1 of 2"),
      bank_page("Card number: **** **** **** 1204", "Page 2 of 2"),
    ],
    [
      "=== 0001_first-bank_statement_acct-7733_INCOMPLETE_REVIEW (scan page 1)",
      "    review: scan page 2 may belong to this document {account_reasons}",
      "    note: page 2 is missing",
      "=== 0002_first-bank_statement_acct-7733_INCOMPLETE_REVIEW (scan page 2)",
      "    review: scan page 2 may belong to the previous document {account_reasons}",
      "    note: page 1 is missing",
      "=== 0003_first-bank_statement_acct-1204 (scan pages 3-4)",
    ],
  )
}

test "a customer number is only compared with customer numbers" with scenarios {
  expect_listing(
    [
      "City Power\nStatement\nCustomer number: 7710245\nAccount number: 20417733\nPage 1 of 2\n",
      "City Power\nCustomer number: 7710245\nTotal due  80.00\nPage 2 of 2\n",
      bank_page("Customer number: 3312470\nAccount number: 55129046", "Page 1 of 2"),
      bank_page("Customer number: 4452190", "Page 2 of 2"),
    ],
    [
      "=== 0001_city-power_statement_acct-7733 (scan pages 1-2)",
      "=== 0002_first-bank_statement_acct-9046_INCOMPLETE_REVIEW (scan page 3)",
      "    review: scan page 4 may belong to this document {account_reasons}",
      "    note: page 2 is missing",
      "=== 0003_first-bank_statement_acct-2190_INCOMPLETE_REVIEW (scan page 4)",
      "    review: scan page 4 may belong to the previous document {account_reasons}",
      "    note: page 1 is missing",
    ],
  )
}

test "a page with several numbers is named for the one that's preferred" with scenarios {
  expect_listing(
    [
      only_page("Card number: ****1204\nAccount number: 20417733"),
      "First Bank\nStatement of Account 120 High Street\nIBAN: GB29 NWBK 6016 1331 9268 19\n"
        + "Page 1 of 1\n",
      "First Bank\nStatement of Account 4410 Okafor\nBranch: Otley\nPage 1 of 1\n",
      only_page("Customer number: 7710245\nCard number: ****9046"),
      only_page("Policy number: 31882450\nCustomer number: 3342119"),
      only_page("Business Account 0345 740 4404\nAccount number: 66025511"),
    ],
    [
      "=== 0001_first-bank_statement_acct-7733 (scan page 1)",
      "=== 0002_first-bank_statement_acct-6819 (scan page 2)",
      "=== 0003_first-bank_statement_acct-4410 (scan page 3)",
      "=== 0004_first-bank_statement_acct-0245 (scan page 4)",
      "=== 0005_first-bank_statement_acct-2450 (scan page 5)",
      "=== 0006_first-bank_statement_acct-5511 (scan page 6)",
    ],
  )
}

test "a statement is named for its account, and not for a phone number" with scenarios {
  fields: List<Text> = [
    "Account: Business Current 20417733",
    "Account number | 55129046",
    "AccountNumber: 7730l2O4",
    "Account enquiries: 03457404404",
  ]
  expect_listing(fields.map(field => bank_page(field, "Page 1 of 1")), [
    "=== 0001_first-bank_statement_acct-7733 (scan page 1)",
    "=== 0002_first-bank_statement_acct-9046 (scan page 2)",
    "=== 0003_first-bank_statement_acct-1204 (scan page 3)",
    "=== 0004_first-bank_statement (scan page 4)",
  ])
}

test "a row's number and date are read between bars, tabs or spaces" with scenarios {
  rows = [
    "| Sort code | Account number | Statement date |\n| 40-11-22 | 2041 7733 | 31 January 2026 |",
    "Statement date\tAccount number\n28 February 2026\tKT-4410-A",
    "Card number | Date\n****9046 | 31/03/2026",
    "Account number     Branch\n3188  2450     Otley\nMaturity date   Date\n4 May 2027   30 April 2026",
  ]
  expect_listing(rows.map(only_page), [
    "=== 0001_2026-01-31_first-bank_statement_acct-7733 (scan page 1)",
    "=== 0002_2026-02-28_first-bank_statement_acct-410a (scan page 2)",
    "=== 0003_2026-03-31_first-bank_statement_acct-9046 (scan page 3)",
    "=== 0004_2026-04-30_first-bank_statement_acct-2450 (scan page 4)",
  ])
}

test "an invoice number or a sort code in the next column isn't the account" with scenarios {
  expect_listing(
    [
      "Harbour Timber Ltd\nINVOICE\nInvoice No   Account No   Date\n"
        + "100245       OKA001       02/04/2026\nOak  12.00\nPage 1 of 2\n",
      "Harbour Timber Ltd\nInvoice No: 100245\nAccount No: OKA001\nTotal  12.00\nPage 2 of 2\n",
      bank_page("Sort code   Account number\n401122      2041 7733", "Page 1 of 1"),
    ],
    [
      "=== 0001_2026-04-02_harbour-timber-ltd_invoice_100245_acct-a001 (scan pages 1-2)",
      "=== 0002_first-bank_statement_acct-7733 (scan page 3)",
    ],
  )
}

test "an invoice isn't cut off from a page with its payee's account" with scenarios {
  expect_listing(
    [
      "Harbour Timber Ltd\nINVOICE\nInvoice No: 1045\nAccount no: OKA001\nOak  12.00\nPage 1 of 2\n",
      "Invoice No: 1045\nPage 2 of 2\nPlease pay to\nSort code: 20-41-77\nAccount No: 55129046\n",
      "Quill Office Supplies\nINVOICE\nInvoice No   Account No   Date\n"
        + "100245       N/A          02/04/2026\nPens  4.00\nPage 1 of 2\n",
      "Invoice No: 100245\nPage 2 of 2\nPlease pay to\nBank         Sort code   Account No\n"
        + "First Bank   40-11-22    77301204\n",
    ],
    [
      "=== 0001_harbour-timber-ltd_invoice_1045_acct-a001 (scan pages 1-2)",
      "=== 0002_2026-04-02_quill-office-supplies_invoice_100245 (scan pages 3-4)",
    ],
  )
}
