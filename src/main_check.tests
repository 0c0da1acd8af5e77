// The command with --check.
import server/scenarios { CommandResult, read_file, run_command }
import ./main {
  check_option, expect_listing, invoice_cover, invoice_name, invoice_scan, statement_cover,
  statement_name, statement_scan, with_tool,
}
import ./papers { bill, dated, first_bank, humber_bank, one_page_statement, sheet }

const check_report = "=== check of 2026-01 to 2026-06\nnot checked: 0001\n"

test "the check follows the same documents, and is saved with them" with scenarios {
  with_tool(() => {
    expect run_command("scan {check_option}")
      == CommandResult { stdout: run_command("scan").stdout + check_report }
    expect run_command("scan -o box {check_option}")
      == CommandResult { stdout: run_command("scan -o plain").stdout + check_report }
    expect read_file("box/CHECK.notes") == check_report and read_file("plain/CHECK.notes") is none
    expect read_file("box/{statement_name}.txt") == statement_scan
  })
}

test "an empty scan is checked too, for up to 120 months" with scenarios {
  with_tool(() => {
    report = "=== check of 2017-01 to 2026-12\n"
    expect run_command("--check 2017-01..2026-12") == CommandResult { stdout: report }
    expect run_command("--check 2017-01..2026-12 -o box") == CommandResult { stdout: report }
    expect read_file("box/CHECK.notes") == report
  })
}

test "a malformed, backward or long range exits with 2 before anything is written" with scenarios {
  range = each(
    "2026-06..2026-01",
    "2026-02..2026-01",
    "2016-12..2026-12",
    "2026-01",
    "2026-01..",
    "2026-1..2026-6",
    "26-01..26-06",
    "2026-00..2026-06",
    "2026-01..2026-13",
    "2026-01...2026-06",
    "+2026-01..2026-06",
    "2026-01..2026-03..2026-06",
    "2026-01-01..2026-06-30",
    "",
  )
  with_tool(() => {
    result = run_command("scan -o box --check {range}")
    expect result.exit_code == 2 and result.stdout == "" and result.stderr.contains("--check")
    expect read_file("box/{statement_name}.txt") is none
  })
}

test "whatever fails, a check is whole, comes after the documents, and is saved if it's printed"
    with scenarios {
  with_tool(() => {
    var result = CommandResult {}
    simulate(() => { result = run_command("scan -o box {check_option}") })
    saved = read_file("box/CHECK.notes")
    if saved is not none or result.stdout.contains("=== check") {
      expect saved == check_report and read_file("box/{invoice_name}.txt") == invoice_scan
    }

    if result.exit_code == 0 {
      expect result.stdout == statement_cover + invoice_cover + check_report
    }
  })
}

const harbour = "Harbour Timber Ltd\nINVOICE"

test "a box with each kind of finding" with scenarios {
  february = one_page_statement(first_bank, dated("28 February"), "900.00", "1,250.00")
  april = one_page_statement(first_bank, dated("30 April"), "410.00", "720.00")
  texts = [
    february,
    "{first_bank}\n{dated("31 January")}\nPage 1 of 1\nClosing balance   900.00\n",
    february,
    april.replace("7733", "7738").replace("1 of 1", "1 of 2"),
    one_page_statement(
      humber_bank,
      "Statement period: 1 January 2026 to 31 March 2026",
      "100.00",
      "240.00",
    ),
    one_page_statement(
      humber_bank,
      "Statement period: 1 April 2026 to 30 June 2026",
      "240.00",
      "310.00",
    ),
    bill(harbour, "1041", 2),
    one_page_statement("Metro Fuel\nStatement", dated("31 May"), "10.00", "20.00"),
    bill(harbour, "1041", 2),
  ]
  expect_listing(
    texts,
    [
      "=== 0001_2026-02-28_first-bank_statement_acct-7733 (scan page 1)",
      "=== 0002_2026-01-31_first-bank_statement_acct-7733 (scan page 2)",
      "=== 0003_2026-02-28_first-bank_statement_acct-7733 (scan page 3)",
      "=== 0004_2026-04-30_first-bank_statement_acct-7738_INCOMPLETE (scan page 4)",
      "    note: page 2 is missing",
      "=== 0005_2026-03-31_humber-bank_statement_acct-9046 (scan page 5)",
      "=== 0006_2026-06-30_humber-bank_statement_acct-9046 (scan page 6)",
      "=== 0007_2026-04-02_harbour-timber-ltd_invoice_1041 (scan page 7)",
      "=== 0008_2026-05-31_metro-fuel_statement (scan page 8)",
      "=== 0009_2026-04-02_harbour-timber-ltd_invoice_1041 (scan page 9)",
      "=== check of 2026-01 to 2026-06",
      "first-bank 20417733: 0002, 0001, 0003, 0004",
      "    missing: 2026-03, 2026-05, 2026-06",
      "    twice: 0001, 0003",
      "    balance: 0001 closes at 1250.00, but 0004 opens at 410.00",
      "    no balance: 0002",
      "    see notes: 0004",
      "    read as: 20417733, 20417738",
      "humber-bank 55129046: 0005, 0006",
      "    complete",
      "invoice twice: 0007, 0009",
      "not checked: 0008",
    ],
    check_option,
  )
}

test "periods and ranges cover the months that are wholly inside them" with scenarios {
  late = "{dated("2 April")}\nStatement period: 15 February 2026 to 31 March 2026"
  texts = [
    one_page_statement(
      first_bank,
      "Statement period: 15 November 2025 to 14 February 2026",
      "100.00",
      "240.00",
    ),
    one_page_statement(first_bank, late, "240.00", "310.00"),
    one_page_statement(humber_bank, "1 November 2025 to 31 January 2026", "20.00", "40.00"),
    one_page_statement(humber_bank, "Statement for 1 February to 30 April 2026", "40.00", "70.00"),
  ]
  expect_listing(
    texts,
    [
      "=== 0001_2026-02-14_first-bank_statement_acct-7733 (scan page 1)",
      "=== 0002_2026-04-02_first-bank_statement_acct-7733 (scan page 2)",
      "=== 0003_2026-01-31_humber-bank_statement_acct-9046 (scan page 3)",
      "=== 0004_2026-04-30_humber-bank_statement_acct-9046 (scan page 4)",
      "=== check of 2025-11 to 2026-04",
      "first-bank 20417733: 0001, 0002",
      "    missing: 2025-11, 2026-04",
      "humber-bank 55129046: 0003, 0004",
      "    complete",
    ],
    "--check 2025-11..2026-04",
  )
}

test "a masked card with no letterhead is one account, and covers its whole months" with scenarios {
  expect_listing(
    [
      "Statement\nCard number: 4111 **** **** 7733\n{dated("31 January")}\n"
        + "Previous balance   10.00\nNew balance   240.00\nPage 1 of 1\n",
      "Statement\nCard number: **** 7733\n{dated("2 April")}\n"
        + "Statement period: February to March 2026\n"
        + "Previous balance   240.00\nNew balance   75.00\nPage 1 of 1\n",
    ],
    [
      "=== 0001_2026-01-31_statement_acct-7733 (scan page 1)",
      "=== 0002_2026-04-02_statement_acct-7733 (scan page 2)",
      "=== check of 2026-01 to 2026-04",
      "unknown 4111****7733: 0001, 0002",
      "    missing: 2026-04",
    ],
    "--check 2026-01..2026-04",
  )
}

test "balances are compared past signs, a lookalike digit and the checked months" with scenarios {
  texts = [
    one_page_statement(first_bank, dated("31 January"), "100.00", "-230.00"),
    one_page_statement(first_bank, dated("28 February"), "230.00 DR", "1,340.00"),
    "{first_bank}\n{dated("31 March")}\nPage 1 of 1\n"
      + "Opening balance   Money in   Money out   Closing balance\n"
      + "1,840.00   80.00   1,000.00   420.00\n",
    one_page_statement(first_bank, dated("30 April"), "470.00", "110.00"),
    one_page_statement(first_bank, dated("31 July"), "250.00", "260.00"),
  ]
  expect_listing(
    texts,
    [
      "=== 0001_2026-01-31_first-bank_statement_acct-7733 (scan page 1)",
      "=== 0002_2026-02-28_first-bank_statement_acct-7733 (scan page 2)",
      "=== 0003_2026-03-31_first-bank_statement_acct-7733 (scan page 3)",
      "=== 0004_2026-04-30_first-bank_statement_acct-7733 (scan page 4)",
      "=== 0005_2026-07-31_first-bank_statement_acct-7733 (scan page 5)",
      "=== check of 2026-02 to 2026-04",
      "first-bank 20417733: 0001, 0002, 0003, 0004, 0005",
      "    balance: 0003 closes at 420.00, but 0004 opens at 470.00",
      "    balance: 0004 closes at 110.00, but 0005 opens at 250.00",
    ],
    "--check 2026-02..2026-04",
  )
}

fn card_page(range: Str, balances: Str) -> Text {
  "Prairie Card Services\nAccount number: 77301204\n{range}\nPage 1 of 1\n{balances}\n"
}

test "sheets and untitled statements are checked by their own kinds of balance" with scenarios {
  texts: List<Text> = [
    sheet(dated("31 January"), 41, 100, 240, entry: "", account: "55129046"),
    "",
    sheet(dated("28 February"), 42, 240, 310, entry: "", account: "55129046"),
    "",
    sheet(dated("31 March"), 44, 470, 520, entry: "", account: "55129046"),
    "",
    card_page(
      "December 15, 2025 through January 14, 2026",
      "Previous balance   $10.00\nNew balance   $240.00",
    ),
    card_page(
      "January 15, 2026 through February 14, 2026",
      "Beginning balance   $240.00\nEnding balance   $75.00",
    ),
    card_page(
      "February 15, 2026 through March 14, 2026",
      "Previous balance   $75.00\nNew balance   $20.00",
    ),
  ]
  expect_listing(
    texts,
    [
      "=== 0001_2026-01-31_humber-bank_statement_acct-9046 (scan pages 1-2, 1 blank)",
      "=== 0002_2026-02-28_humber-bank_statement_acct-9046 (scan pages 3-4, 1 blank)",
      "=== 0003_2026-03-31_humber-bank_statement_acct-9046 (scan pages 5-6, 1 blank)",
      "=== 0004_2026-01-14_prairie-card-services_document_acct-1204 (scan page 7)",
      "=== 0005_2026-02-14_prairie-card-services_document_acct-1204 (scan page 8)",
      "=== 0006_2026-03-14_prairie-card-services_document_acct-1204 (scan page 9)",
      "=== check of 2026-01 to 2026-03",
      "humber-bank 55129046: 0001, 0002, 0003",
      "    balance: 0002 closes at 310.00, but 0003 opens at 470.00",
      "prairie-card-services 77301204: 0004, 0005, 0006",
      "    complete",
    ],
    "--check 2026-01..2026-03",
  )
}

test "other dates and balances aren't taken for a statement's own" with scenarios {
  expect_listing(
    [
      one_page_statement(
        "{first_bank}\nPrint date: 4 May 2026",
        dated("31 January"),
        "100.00",
        "250.00",
      ) + "Average closing balance   77.00\n",
      one_page_statement(
        "{first_bank}\nNext closing date: 31 March 2026",
        dated("28 February"),
        "250.00",
        "420.00",
      ) + "Previous closing balance   250.00\n",
      one_page_statement(
        "{first_bank}\nMaturity date: 4 May 2027",
        dated("30 April"),
        "420.00",
        "90.00",
      ),
      "{humber_bank}\nNext review date: 9 March 2026\n"
        + "Opening balance   1.00\nClosing balance   2.00\nPage 1 of 1\n",
    ],
    [
      "=== 0001_2026-01-31_first-bank_statement_acct-7733 (scan page 1)",
      "=== 0002_2026-02-28_first-bank_statement_acct-7733 (scan page 2)",
      "=== 0003_2026-04-30_first-bank_statement_acct-7733 (scan page 3)",
      "=== 0004_humber-bank_statement_acct-9046 (scan page 4)",
      "=== check of 2026-01 to 2026-04",
      "first-bank 20417733: 0001, 0002, 0003",
      "    missing: 2026-03",
      "not checked: 0004",
    ],
    "--check 2026-01..2026-04",
  )
}

test "a clearly different number or another letterhead starts an account" with scenarios {
  texts = [
    one_page_statement(first_bank.replace("7733", "7738"), dated("31 January"), "100.00", "240.00"),
    one_page_statement(first_bank, dated("28 February"), "240.00", "310.00"),
    one_page_statement(first_bank.replace("7733", "7735"), dated("31 March"), "310.00", "420.00"),
    one_page_statement(
      first_bank.replace("First Bank", "Harbour Timber Ltd"),
      dated("31 March"),
      "310.00",
      "420.00",
    ),
  ]
  expect_listing(
    texts,
    [
      "=== 0001_2026-01-31_first-bank_statement_acct-7738 (scan page 1)",
      "=== 0002_2026-02-28_first-bank_statement_acct-7733 (scan page 2)",
      "=== 0003_2026-03-31_first-bank_statement_acct-7735 (scan page 3)",
      "=== 0004_2026-03-31_harbour-timber-ltd_statement_acct-7733 (scan page 4)",
      "=== check of 2026-01 to 2026-03",
      "first-bank 20417738: 0001, 0002",
      "    missing: 2026-03",
      "    read as: 20417738, 20417733",
      "first-bank 20417735: 0003",
      "    missing: 2026-01, 2026-02",
      "harbour-timber-ltd 20417733: 0004",
      "    missing: 2026-01, 2026-02",
    ],
    "--check 2026-01..2026-03",
  )
}

test "numbers in groups two spaces apart, after N° or below a Direct Debit's are read whole"
    with scenarios {
  card = "First Bank\nStatement\nCard number:"
  debit = "Humber Bank\nStatement\nDirect Debit account: 11224455"
  expect_listing(
    [
      one_page_statement("{card} 4929  1234  5678  7733", dated("31 January"), "0.00", "0.00"),
      one_page_statement("{card} 4929  8765  4321  9046", dated("28 February"), "0.00", "0.00"),
      one_page_statement("{card} 4929 1234 5678 7733", dated("28 February"), "0.00", "0.00"),
      one_page_statement(
        "{debit}\nAccount number: 3188  2450     Branch: Otley",
        dated("31 January"),
        "0.00",
        "0.00",
      ),
      one_page_statement(
        "Humber Bank\nStatement\nAccount N°: 31882450",
        dated("28 February"),
        "0.00",
        "0.00",
      ),
    ],
    [
      "=== 0001_2026-01-31_first-bank_statement_acct-7733 (scan page 1)",
      "=== 0002_2026-02-28_first-bank_statement_acct-9046 (scan page 2)",
      "=== 0003_2026-02-28_first-bank_statement_acct-7733 (scan page 3)",
      "=== 0004_2026-01-31_humber-bank_statement_acct-2450 (scan page 4)",
      "=== 0005_2026-02-28_humber-bank_statement_acct-2450 (scan page 5)",
      "=== check of 2026-01 to 2026-02",
      "first-bank 4929123456787733: 0001, 0003",
      "    complete",
      "first-bank 4929876543219046: 0002",
      "    missing: 2026-01",
      "humber-bank 31882450: 0004, 0005",
      "    complete",
    ],
    "--check 2026-01..2026-02",
  )
}

test "firms in one trade share neither an account nor an invoice" with scenarios {
  (trade, account) = ("Building Supplies", "Statement\nAccount number: OKA001")
  sale = "INVOICE\nInvoice No: 1045\nDate: 3 March 2026\nTotal due   84.00\nPage 1 of 1\n"
  expect_listing(
    [
      one_page_statement("Smith {trade} Ltd\n{account}", dated("31 January"), "100.00", "100.00"),
      one_page_statement("Jones {trade} Ltd\n{account}", dated("28 February"), "100.00", "100.00"),
      one_page_statement("Srnith {trade}\n{account}", dated("31 March"), "100.00", "100.00"),
      "Smith {trade} Ltd\n{sale}",
      "Jones {trade} Ltd\n{sale}",
    ],
    [
      "=== 0001_2026-01-31_smith-building-supplies-ltd_statement_acct-a001 (scan page 1)",
      "=== 0002_2026-02-28_jones-building-supplies-ltd_statement_acct-a001 (scan page 2)",
      "=== 0003_2026-03-31_srnith-building-supplies_statement_acct-a001 (scan page 3)",
      "=== 0004_2026-03-03_smith-building-supplies-ltd_invoice_1045 (scan page 4)",
      "=== 0005_2026-03-03_jones-building-supplies-ltd_invoice_1045 (scan page 5)",
      "=== check of 2026-01 to 2026-03",
      "smith-building-supplies-ltd OKA001: 0001, 0003",
      "    missing: 2026-02",
      "jones-building-supplies-ltd OKA001: 0002",
      "    missing: 2026-01, 2026-03",
    ],
    "--check 2026-01..2026-03",
  )
}

test "only one sender's invoices with one number are copies" with scenarios {
  texts = [
    bill(harbour, "1045", 2),
    bill("Quill Office Supplies\nINVOICE", "1045", 3),
    bill(harbour, "1046", 14),
    bill("Quill Office Supplies\nCREDIT NOTE", "1045", 21),
    bill(harbour, "1O45", 2),
    "{first_bank}\nPage 1 of 1\nOpening balance   10.00\nClosing balance   20.00\n",
  ]
  expect_listing(
    texts,
    [
      "=== 0001_2026-04-02_harbour-timber-ltd_invoice_1045 (scan page 1)",
      "=== 0002_2026-04-03_quill-office-supplies_invoice_1045 (scan page 2)",
      "=== 0003_2026-04-14_harbour-timber-ltd_invoice_1046 (scan page 3)",
      "=== 0004_2026-04-21_quill-office-supplies_credit-note_1045 (scan page 4)",
      "=== 0005_2026-04-02_harbour-timber-ltd_invoice_1045 (scan page 5)",
      "=== 0006_first-bank_statement_acct-7733 (scan page 6)",
      "=== check of 2026-04 to 2026-04",
      "invoice twice: 0001, 0005",
      "not checked: 0006",
    ],
    "--check 2026-04..2026-04",
  )
}

test "a house number beside their title doesn't make two invoices copies" with scenarios {
  top = "Acme Ltd\nINVOICE     14 Mill Lane"
  expect_listing(
    [
      "{top}\nInvoice No: 1045\nDate: 3 March 2026\nTotal due   84.00\nPage 1 of 1\n",
      "{top}\nInvoice No: 2291\nDate: 3 March 2026\nTotal due   84.00\nPage 1 of 1\n",
      "Quill Office Supplies\nInvoice 7710 for stationery\nDate: 9 March 2026\n"
        + "Total due   12.00\nPage 1 of 1\n",
    ],
    [
      "=== 0001_2026-03-03_acme-ltd_invoice_1045 (scan page 1)",
      "=== 0002_2026-03-03_acme-ltd_invoice_2291 (scan page 2)",
      "=== 0003_2026-03-09_quill-office-supplies_invoice_7710 (scan page 3)",
      "=== check of 2026-03 to 2026-03",
    ],
    "--check 2026-03..2026-03",
  )
}
