// These tests run the real main on a simulated machine. This file has its options, its output and
// its failures, and each main_*.tests has one other subject.
import server/scenarios {
  CommandResult, becomes_true, check_concurrent, main_host, read_file, run_command, start_command,
  write_file,
}

pub const statement_scan = "Northgate Bank\nStatement date 03/04/2026\nPage 1 of 2\n\u{c}\u{c}"
pub const invoice_scan = "Acme Ltd\nInvoice 17\nPage 1 of 1\n\u{c}"
pub const statement_name = "0001_2026-04-03_northgate-bank_statement_INCOMPLETE"
pub const invoice_name = "0002_acme-ltd_invoice_17"

pub const statement_cover =
  "=== {statement_name} (scan pages 1-2, 1 blank)\n    note: page 2 is missing\n"

pub const invoice_cover = "=== {invoice_name} (scan page 3)\n"

pub fn with_tool(scene: fn()) {
  scenarios.run(main, autostart: false, files: [("scan", statement_scan + invoice_scan)], scene)
}

pub const check_option = "--check 2026-01..2026-06"

// Sorts the pages into a folder, and checks the names and notes that are printed.
pub fn expect_listing(texts: [Text], listing: [Text], options: Str = "", stderr: Str = "") {
  with_tool(() => {
    write_file("scan.txt", texts.map(text => "{text}\u{c}").join(""))
    expect run_command("scan.txt --out sorted {options}")
      == CommandResult { stdout: "{listing.join("\n")}\n", stderr }
  })
}

test "each document is printed under its name and notes" with scenarios {
  with_tool(() => {
    expected = CommandResult {
      stdout: "{statement_cover}{statement_scan}\n{invoice_cover}{invoice_scan}\n",
    }

    expect run_command("scan") == expected
    expect run_command("-", input: statement_scan + invoice_scan) == expected
    expect run_command("", input: statement_scan + invoice_scan.trim_suffix("\u{c}")) == expected
    expect run_command("scan --month-first").stdout.starts_with("=== 0001_2026-03-04_")
  })
}

test "--month-first only decides a date that's valid both ways" with scenarios {
  sale = "Acme Ltd\nINVOICE\nInvoice No: 1045\nDate: 03/04/2026\nTotal due   84.00\n"
    + "Page 1 of 1\n\u{c}\u{c}"
  credit = "Quill Office Supplies\nCREDIT NOTE\nCredit note no: CN-22\nDate: 25/04/2026\n"
    + "Pens   4.00\nPage 1 of 1\n"
  with_tool(() => {
    expect run_command("--month-first", input: sale + credit) == CommandResult {
      stdout: "=== 0001_2026-03-04_acme-ltd_invoice_1045 (scan pages 1-2, 1 blank)\n{sale}\n"
        + "=== 0002_2026-04-25_quill-office-supplies_credit-note_cn22 (scan page 3)\n"
        + "{credit}\u{c}\n",
    }
  })
}

test "an empty scan, a missing file and help" with scenarios {
  with_tool(() => {
    expect run_command("") == CommandResult {}
    expect run_command("x")
      == CommandResult { exit_code: 2, stderr: "unpile: \"x\": no such file or folder\n" }
    expect run_command("--help").stdout.contains("usage")
  })
}

test "a wrong option exits with 2" with scenarios {
  with_tool(() => {
    expect run_command("scan --day-last") is CommandResult { exit_code: 2, stdout: "", .. }
  })
}

test "a document is written four printed pages after its end, while the scan goes on"
    with scenarios {
  options = each("", check_option)
  with_tool(() => {
    process = start_command(options)
    process.type_text(statement_scan + invoice_scan.repeat(4))
    expect becomes_true(1s, () => process.stdout() == "{statement_cover}{statement_scan}\n")
    process.close_input()
    expect process.wait_for_exit(1m) == 0
  })
}

test "--out saves each document, and its notes if it has any" with scenarios {
  with_tool(() => {
    expect run_command("scan --out box")
      == CommandResult { stdout: statement_cover + invoice_cover }
    expect read_file("box/{statement_name}.txt") == statement_scan
    expect read_file("box/{statement_name}.notes") == statement_cover
    expect read_file("box/{invoice_name}.txt") == invoice_scan
    expect read_file("box/{invoice_name}.notes") is none
  })
}

test "a folder that has files in it is left alone" with scenarios {
  name = each(invoice_name, "mine")
  with_tool(() => {
    write_file("box/{name}.txt", "mine")
    result = run_command("scan -o box")
    expect result == CommandResult {
      exit_code: 3,
      stderr: "unpile: can't write: \"box\": the folder isn't empty\n",
    }

    expect read_file("box/{name}.txt") == "mine"
    expect read_file("box/{statement_name}.txt") is none
  })
}

test "two runs at once never mix their documents in one folder" with scenarios {
  with_tool(
    () => check_concurrent("scan -o box", "-o box", busy: ["busy"], second_input: invoice_scan)
  )
}

test "a reader that goes away ends the tool with 141" with scenarios {
  with_tool(() => {
    process = start_command("scan")
    process.close_output()
    expect process.wait_for_exit(1m) == 141
  })
}

test "a full disk is reported, and no document is listed as saved" with scenarios {
  with_tool(() => {
    main_host().edit_disk(disk => disk.free_bytes = 0)
    result = run_command("scan -o box")
    expect result.exit_code == 3 and result.stdout == ""
  })
}

test "whatever fails, a saved document is whole and has its notes, and a listed one is saved"
    with scenarios {
  with_tool(() => {
    var result = CommandResult {}
    simulate(() => { result = run_command("scan -o box") })
    (first, second) = (read_file("box/{statement_name}.txt"), read_file("box/{invoice_name}.txt"))
    if first is not none or result.stdout.contains(statement_name) {
      expect first == statement_scan and read_file("box/{statement_name}.notes") == statement_cover
    }

    if second is not none or result.stdout.contains(invoice_name) {
      expect first == statement_scan and second == invoice_scan
    }

    if result.exit_code == 0 { expect result.stdout == statement_cover + invoice_cover }
    expect read_file("scan") == statement_scan + invoice_scan
  })
}
