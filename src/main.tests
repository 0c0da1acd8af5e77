// These tests run the real main on a simulated machine.
import server/scenarios { CommandResult, becomes_true, run_command, start_command }

const statement = "Northgate Bank\nStatement date 03/04/2026\nPage 1 of 2\n\u{c}\u{c}"
const invoice = "Acme Ltd\nInvoice 17\nPage 1 of 1\n\u{c}"
const statement_name = "0001_2026-04-03_northgate-bank_statement_INCOMPLETE"
const invoice_name = "0002_acme-ltd_invoice_17"

const statement_cover =
  "=== {statement_name} (scan pages 1-2, 1 blank)\n    note: page 2 is missing\n"

const invoice_cover = "=== {invoice_name} (scan page 3)\n"

fn with_tool(scene: fn()) {
  scenarios.run(main, autostart: false, files: [("scan", statement + invoice)], scene)
}

test "each document is printed under its name and notes" with scenarios {
  with_tool(() => {
    expected = CommandResult { stdout: "{statement_cover}{statement}\n{invoice_cover}{invoice}\n" }
    expect run_command("scan") == expected
    expect run_command("-", input: statement + invoice) == expected
    expect run_command("", input: statement + invoice.trim_suffix("\u{c}")) == expected
    expect run_command("scan --month-first").stdout.starts_with("=== 0001_2026-03-04_")
  })
}

test "an empty scan, a missing file and help" with scenarios {
  with_tool(() => {
    expect run_command("") == CommandResult {}
    expect run_command("x")
      == CommandResult { exit_code: 2, stderr: "unpile: \"x\": no such file or folder\n" }
    expect run_command("--help").stdout.contains("usage")
  })
}

test "a document is written four printed pages after its end, while the scan goes on"
    with scenarios {
  with_tool(() => {
    process = start_command("")
    process.type_text(statement + invoice.repeat(4))
    expect becomes_true(1s, () => process.stdout() == "{statement_cover}{statement}\n")
    process.close_input()
    expect process.wait_for_exit(1m) == 0
  })
}

test "a reader that goes away ends the tool with 141" with scenarios {
  with_tool(() => {
    process = start_command("scan")
    process.close_output()
    expect process.wait_for_exit(1m) == 141
  })
}
