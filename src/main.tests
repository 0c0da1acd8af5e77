// These tests run the real main on a simulated machine. This file has its options, its output and
// its failures, and each main_*.tests has one other subject.
import server/scenarios {
  CommandResult, becomes_true, check_concurrent, main_host, read_file, run_command, start_command,
  write_file,
}
import ./papers {
  bank_page, dated, dated_page, first_bank, humber_bank, period_page, screws_slip, sheet,
}

pub const statement_scan = "Northgate Bank\nStatement date 03/04/2026\nPage 1 of 2\n\u{c}\u{c}"
pub const invoice_scan = "Acme Ltd\nInvoice 17\nPage 1 of 1\n\u{c}"
pub const statement_name = "0001_2026-04-03_northgate-bank_statement_INCOMPLETE"
pub const invoice_name = "0002_acme-ltd_invoice_17"

pub const statement_cover =
  "=== {statement_name} (scan pages 1-2, 1 blank)\n    note: page 2 is missing\n"

pub const invoice_cover = "=== {invoice_name} (scan page 3)\n"

pub fn with_tool(scene: fn()) {
  scenarios.run(main, autostart: false, files: [("scan", statement_scan + invoice_scan)], scene)
}

pub const check_option = "--check 2026-01..2026-06"

// Sorts the pages into a folder, and checks the names and notes that are printed.
pub fn expect_listing(texts: [Text], listing: [Text], options: Str = "", stderr: Str = "") {
  with_tool(() => {
    write_file("scan.txt", texts.map(text => "{text}\u{c}").join(""))
    expect run_command("scan.txt --out sorted {options}")
      == CommandResult { stdout: "{listing.join("\n")}\n", stderr }
  })
}

test "each document is printed under its name and notes" with scenarios {
  with_tool(() => {
    expected = CommandResult {
      stdout: "{statement_cover}{statement_scan}\n{invoice_cover}{invoice_scan}\n",
    }

    expect run_command("scan") == expected
    expect run_command("-", input: statement_scan + invoice_scan) == expected
    expect run_command("", input: statement_scan + invoice_scan.trim_suffix("\u{c}")) == expected
    expect run_command("scan --month-first").stdout.starts_with("=== 0001_2026-03-04_")
  })
}

test "an empty scan, a missing file and help" with scenarios {
  with_tool(() => {
    expect run_command("") == CommandResult {}
    expect run_command("x")
      == CommandResult { exit_code: 2, stderr: "unpile: \"x\": no such file or folder\n" }
    expect run_command("--help").stdout.contains("usage")
  })
}

test "a document is written four printed pages after its end, while the scan goes on"
    with scenarios {
  options = each("", check_option)
  with_tool(() => {
    process = start_command(options)
    process.type_text(statement_scan + invoice_scan.repeat(4))
    expect becomes_true(1s, () => process.stdout() == "{statement_cover}{statement_scan}\n")
    process.close_input()
    expect process.wait_for_exit(1m) == 0
  })
}

test "a reader that goes away ends the tool with 141" with scenarios {
  with_tool(() => {
    process = start_command("scan")
    process.close_output()
    expect process.wait_for_exit(1m) == 141
  })
}

test "--out saves each document, and its notes if it has any" with scenarios {
  with_tool(() => {
    expect run_command("scan --out box")
      == CommandResult { stdout: statement_cover + invoice_cover }
    expect read_file("box/{statement_name}.txt") == statement_scan
    expect read_file("box/{statement_name}.notes") == statement_cover
    expect read_file("box/{invoice_name}.txt") == invoice_scan
    expect read_file("box/{invoice_name}.notes") is none
  })
}

test "a folder that has files in it is left alone" with scenarios {
  name = each(invoice_name, "mine")
  with_tool(() => {
    write_file("box/{name}.txt", "mine")
    result = run_command("scan -o box")
    expect result == CommandResult {
      exit_code: 3,
      stderr: "unpile: can't write: \"box\": the folder isn't empty\n",
    }

    expect read_file("box/{name}.txt") == "mine"
    expect read_file("box/{statement_name}.txt") is none
  })
}

test "two runs at once never mix their documents in one folder" with scenarios {
  with_tool(
    () => check_concurrent("scan -o box", "-o box", busy: ["busy"], second_input: invoice_scan)
  )
}

test "a full disk is reported, and no document is listed as saved" with scenarios {
  with_tool(() => {
    main_host().edit_disk(disk => disk.free_bytes = 0)
    result = run_command("scan -o box")
    expect result.exit_code == 3 and result.stdout == ""
  })
}

test "whatever fails, a saved document is whole and has its notes, and a listed one is saved"
    with scenarios {
  with_tool(() => {
    var result = CommandResult {}
    simulate(() => { result = run_command("scan -o box") })
    (first, second) = (read_file("box/{statement_name}.txt"), read_file("box/{invoice_name}.txt"))
    if first is not none or result.stdout.contains(statement_name) {
      expect first == statement_scan and read_file("box/{statement_name}.notes") == statement_cover
    }

    if second is not none or result.stdout.contains(invoice_name) {
      expect first == statement_scan and second == invoice_scan
    }

    if result.exit_code == 0 { expect result.stdout == statement_cover + invoice_cover }
    expect read_file("scan") == statement_scan + invoice_scan
  })
}

test "a wrong option exits with 2" with scenarios {
  with_tool(() => {
    expect run_command("scan --day-last") is CommandResult { exit_code: 2, stdout: "", .. }
  })
}

test "two months are two statements, each with a page missing" with scenarios {
  expect_listing(
    [dated_page("31 March 2026", "Page 1 of 2"), "", dated_page("30 April 2026", "Page 2 of 2")],
    [
      "=== 0001_2026-03-31_first-bank_statement_acct-7733_INCOMPLETE (scan pages 1-2, 1 blank)",
      "    note: page 2 is missing",
      "=== 0002_2026-04-30_first-bank_statement_acct-7733_INCOMPLETE (scan page 3)",
      "    note: page 1 is missing",
    ],
  )
}

test "a statement date that may be misread splits nothing" with scenarios {
  expect_listing(
    [dated_page("23 March 2026", "Page 1 of 2"), dated_page("28 March 2026", "Page 2 of 2")],
    ["=== 0001_2026-03-23_first-bank_statement_acct-7733 (scan pages 1-2)"],
  )
}

test "statements on sheets that are numbered on are whole" with scenarios {
  expect_listing(
    [
      sheet(dated("15 April"), 41, 100, 220, entry: "03 Apr  Paid in"),
      sheet(dated("15 May"), 42, 220, 340, entry: "03 May  Paid in"),
      sheet(dated("15 June"), 43, 340, 410, entry: "03 Jun  Paid in"),
    ],
    [
      "=== 0001_2026-04-15_humber-bank_statement_acct-7733 (scan page 1)",
      "=== 0002_2026-05-15_humber-bank_statement_acct-7733 (scan page 2)",
      "=== 0003_2026-06-15_humber-bank_statement_acct-7733 (scan page 3)",
    ],
  )
}

test "a gap between a statement's sheets is noted" with scenarios {
  expect_listing(
    [
      sheet(dated("15 April"), 41, 100, 220, entry: "03 Apr  Paid in"),
      sheet(dated("15 April"), 43, 340, 410, entry: "03 Apr  Paid in"),
    ],
    [
      "=== 0001_2026-04-15_humber-bank_statement_acct-7733_INCOMPLETE (scan pages 1-2)",
      "    note: page 42 is missing",
      "    note: pages may be missing before scan page 2: 220.00 was carried forward, but 340.00 is brought forward",
    ],
  )
}

test "a receipt between a statement's pages is marked for review" with scenarios {
  receipt = "HILL GARAGE\n12 High St\nDiesel   40.00\nTOTAL   40.00\nThank you\n"
  expect_listing(
    [
      dated_page("31 March 2026", "Page 1 of 2"),
      receipt,
      dated_page("31 March 2026", "Page 2 of 2"),
    ],
    [
      "=== 0001_2026-03-31_first-bank_statement_acct-7733_REVIEW (scan pages 1-3)",
      "    review: scan page 2 may start another document (for splitting: the letterhead changes; for joining: the counter runs on at a later page)",
    ],
  )
}

test "a range whose start has no year names its statement" with scenarios {
  range = "{each("", "Period: ", "Statement period: ")}1 March {each("to", "-")} 31 March 2026"
  expect_listing(
    [bank_page(range, "Page 1 of 1")],
    ["=== 0001_2026-03-31_first-bank_statement (scan page 1)"],
  )
}

test "two periods are two statements, each with a page missing" with scenarios {
  expect_listing(
    [
      period_page("1 March 2026 to 31 March 2026", "Page 1 of 2"),
      "",
      period_page("1 April 2026 to 30 April 2026", "Page 2 of 2"),
    ],
    [
      "=== 0001_2026-03-31_first-bank_statement_acct-7733_INCOMPLETE (scan pages 1-2, 1 blank)",
      "    note: page 2 is missing",
      "=== 0002_2026-04-30_first-bank_statement_acct-7733_INCOMPLETE (scan page 3)",
      "    note: page 1 is missing",
    ],
  )
}

test "periods divide sheets that are numbered on" with scenarios {
  label = each("Statement period:", "Statement for")
  sheets = [
    sheet("{label} 16 March to 15 April 2026", 41, 100, 220),
    sheet("{label} 16 April to 15 May 2026", 42, 220, 340),
    sheet("{label} 16 May to 15 June 2026", 43, 340, 460),
  ]
  expect_listing(sheets, [
    "=== 0001_2026-04-15_humber-bank_statement_acct-7733 (scan page 1)",
    "=== 0002_2026-05-15_humber-bank_statement_acct-7733 (scan page 2)",
    "=== 0003_2026-06-15_humber-bank_statement_acct-7733 (scan page 3)",
  ])
}

test "a statement may be dated after its period" with scenarios {
  march = "1 March 2026 to 31 March 2026"
  expect_listing(
    [
      dated_page("2 April 2026\nStatement period: {march}", "Page 1 of 2"),
      period_page(march, "Page 2 of 2"),
    ],
    ["=== 0001_2026-04-02_first-bank_statement_acct-7733 (scan pages 1-2)"],
  )
}

test "June isn't filed inside May without a review" with scenarios {
  label = each(
    "Statement date:",
    "Date:",
    "Statement date |",
    "| Date |",
    "Statement period | 16/04/2026 to",
    "Branch Statement date\nLeeds",
  )
  sheets = [sheet("{label} 15/05/2026", 41, 100, 220), sheet("{label} 15/06/2026", 42, 220, 340)]
  expect_listing(sheets, [
    "=== 0001_2026-05-15_humber-bank_statement_acct-7733_REVIEW (scan pages 1-2)",
    "    review: scan page 2 may start another document (for splitting: the date differs slightly; for joining: the counter runs on, the account number is the same, the letterhead is the same, the balance carries over)",
  ])
}

test "another month's range with no label is joined, and marked" with scenarios {
  expect_listing(
    [
      bank_page("Account number 20417733\n1 March to 31 March 2026", "Page 1 of 2"),
      bank_page("Account number 20417733\n1 April to 30 April 2026", "Page 2 of 2"),
    ],
    [
      "=== 0001_2026-03-31_first-bank_statement_acct-7733_REVIEW (scan pages 1-2)",
      "    review: scan page 2 may start another document (for splitting: the date changes; for joining: the counter runs on, the account number is the same, the letterhead is the same)",
    ],
  )
}

test "a back with a scanner's footer or a speck starts no document" with scenarios {
  texts: List<Text> = [
    dated_page("31 March 2026", "Page 1 of 3"),
    "",
    dated_page("31 March 2026", "Page 3 of 3"),
    "",
    "Harbour Timber Ltd\nINVOICE\nInvoice No: 1041\nDate: 02/04/2026\nOak boards   120.00\n"
      + "Total due   120.00\nPage 1 of 1\n",
    " . ,\n l.0o ~\n",
  ]
  footer = each("Scanned with CamScanner\n", "")
  expect_listing(texts.map(text => text + footer), [
    "=== 0001_2026-03-31_first-bank_statement_acct-7733_INCOMPLETE (scan pages 1-4, 2 blank)",
    "    note: page 2 is missing",
    "=== 0002_2026-04-02_harbour-timber-ltd_invoice_1041 (scan pages 5-6, 1 blank)",
  ])
}

test "another sender's page 2 is marked for review, unless something ties it" with scenarios {
  expect_listing(
    [
      "Acme Stationery Ltd\nINVOICE\nInvoice No: 1041\nDate: 2 April 2026\nPens   4.00\nPage 1 of 2\n",
      "Harbour Timber Ltd\nOak boards   120.00\nTotal due   120.00\nPage 2 of 2\n",
      dated_page("31 March 2026", "Page 1 of 2"),
      "Okafor Joinery\nAccount number 20417733\nPage 2 of 2\n04 Mar  Fee  5.00\n",
    ],
    [
      "=== 0001_2026-04-02_acme-stationery-ltd_invoice_1041_REVIEW (scan pages 1-2)",
      "    review: scan page 2 may start another document (for splitting: the letterhead changes; for joining: the counter runs on)",
      "=== 0002_2026-03-31_first-bank_statement_acct-7733 (scan pages 3-4)",
    ],
  )
}

test "a receipt isn't taken for a statement's lost page" with scenarios {
  receipt = "HILL GARAGE\n12 High St\nDiesel   40.00\nTOTAL   40.00\nThank you\n"
  expect_listing(
    [
      dated_page("31 March 2026", "Page 1 of 3"),
      receipt,
      dated_page("31 March 2026", "Page 3 of 3"),
    ],
    [
      "=== 0001_2026-03-31_first-bank_statement_acct-7733_INCOMPLETE_REVIEW (scan pages 1-3)",
      "    review: scan page 2 may start another document (for splitting: the letterhead changes; for joining: the counter runs on at a later page)",
      "    note: page 2 is missing",
    ],
  )
}

test "April isn't filed inside March without a review where each is a statement for its month"
    with scenarios {
  sheets = [
    sheet("Statement for March 2026", 41, 100, 220),
    sheet("Statement for April 2026", 42, 220, 340),
  ].map(text => text.replace("Humber Bank\nStatement\n", "First Bank\n"))
  expect_listing(sheets, [
    "=== 0001_2026-03-31_first-bank_statement_acct-7733_REVIEW (scan pages 1-2)",
    "    review: scan page 2 may start another document (for splitting: the date changes; for joining: the counter runs on, the account number is the same, the letterhead is the same, the balance carries over)",
  ])
}

test "another bank's page 2 is marked for review, and a misread letterhead isn't" with scenarios {
  expect_listing(
    [
      "TSB Bank plc\nStatement\nAccount number: 20417733\nPage 1 of 2\n",
      "HSBC Bank plc\n03 Mar   Fee   5.00\nPage 2 of 2\n",
      "Northgate Bank plc\nStatement\nAccount number: 55129046\nPage 1 of 3\n",
      "N0RTHGATE BANK\n03 Mar   Fee   5.00\nPage 2 of 3\n",
      "Northgale Bank plc\n04 Mar   Fee   5.00\nPage 3 of 3\n",
    ],
    [
      "=== 0001_tsb-bank-plc_statement_acct-7733_REVIEW (scan pages 1-2)",
      "    review: scan page 2 may start another document "
        + "(for splitting: the letterhead changes; for joining: the counter runs on)",
      "=== 0002_northgate-bank-plc_statement_acct-9046 (scan pages 3-5)",
    ],
  )
}

test "a receipt with a short letterhead isn't taken for a statement's lost page" with scenarios {
  top = "{first_bank}\n{dated("31 March")}"
  expect_listing(
    [
      "{top}\nOpening balance   100.00\nPage 1 of 3\n",
      screws_slip,
      "{top}\nClosing balance   90.00\nPage 3 of 3\n",
    ],
    [
      "=== 0001_2026-03-31_first-bank_statement_acct-7733_INCOMPLETE (scan pages 1-3)",
      "    note: page 2 is missing",
      "=== check of 2026-03 to 2026-03",
      "first-bank 20417733: 0001",
      "    see notes: 0001",
    ],
    "--join 2 --check 2026-03..2026-03",
  )
}

test "small receipts are documents of their own, and a speck is still a back" with scenarios {
  expect_listing(
    [
      "Acme Ltd\nINVOICE\nInvoice No: 1045\nDate: 3 March 2026\nTotal due   84.00\nPage 1 of 1\n",
      "CITY TAXI\n12/03/26\n£15\n",
      "Il\n",
      "Corner Cafe\nTwo coffees   6.40\nTOTAL   6.40\n",
      screws_slip,
    ],
    [
      "=== 0001_2026-03-03_acme-ltd_invoice_1045 (scan page 1)",
      "=== 0002_2026-03-12_city-taxi_document (scan pages 2-3, 1 blank)",
      "=== 0003_corner-cafe_document_REVIEW (scan page 4)",
      "    review: scan page 5 may belong to this document "
        + "(for splitting: the letterhead changes)",
      "=== 0004_b-q_document_REVIEW (scan page 5)",
      "    review: scan page 5 may belong to the previous document "
        + "(for splitting: the letterhead changes)",
    ],
    "--split 4",
  )
}

test "--month-first only decides a date that's valid both ways" with scenarios {
  sale = "Acme Ltd\nINVOICE\nInvoice No: 1045\nDate: 03/04/2026\nTotal due   84.00\n"
    + "Page 1 of 1\n\u{c}\u{c}"
  credit = "Quill Office Supplies\nCREDIT NOTE\nCredit note no: CN-22\nDate: 25/04/2026\n"
    + "Pens   4.00\nPage 1 of 1\n"
  with_tool(() => {
    expect run_command("--month-first", input: sale + credit) == CommandResult {
      stdout: "=== 0001_2026-03-04_acme-ltd_invoice_1045 (scan pages 1-2, 1 blank)\n{sale}\n"
        + "=== 0002_2026-04-25_quill-office-supplies_credit-note_cn22 (scan page 3)\n"
        + "{credit}\u{c}\n",
    }
  })
}

test "repeated, shuffled and uncounted pages are noted, and so is a loose one" with scenarios {
  march = [1, 1, 2, 3].map(number => "{first_bank}\n{dated("31 March")}\nPage {number} of 3\n")
  april = [1, 3, 2].map(number => "{humber_bank}\n{dated("30 April")}\nPage {number} of 3\n")
  others: List<Text> = [
    "Acme Ltd\nINVOICE\nInvoice No: 1045\nOak   12.00\nPage 1 of 3\n",
    "Invoice No: 1045\nAsh   14.00\n",
    "Invoice No: 1045\nTotal due   26.00\nPage 3 of 3\n",
    "Terms and Conditions\nGoods remain ours until they are paid for.\n",
    "Metro Fuel\nStatement\nAccount number: 77301204\nBalance brought forward   100.00\n"
      + "Balance carried forward   240.00\n",
  ]
  expect_listing(march + april + others, [
    "=== 0001_2026-03-31_first-bank_statement_acct-7733 (scan pages 1-4)",
    "    note: page 1 is here more than once",
    "=== 0002_2026-04-30_humber-bank_statement_acct-9046 (scan pages 5-7)",
    "    note: the pages were scanned out of order",
    "=== 0003_acme-ltd_invoice_1045 (scan pages 8-11)",
    "    note: scan page 9 has no clear counter, and is taken as page 2",
    "=== 0004_metro-fuel_statement_acct-1204_INCOMPLETE (scan page 12)",
    "    note: it starts partway through, so earlier pages may be missing",
    "    note: it stops partway through, so later pages may be missing",
  ])
}
