// The command with --split and --join.
import server/scenarios {
  CommandResult, becomes_true, main_host, read_file, run_command, start_command,
}
import ./answers
import ./main {
  check_option, expect_listing, invoice_scan, statement_cover, statement_name, statement_scan,
  with_tool,
}
import ./main_accounts { account_reasons }
import ./papers { bank_page, cafe_slips, dated, first_bank, garage_slip, only_page }

test "--split parts two receipts, and each keeps its back" with scenarios {
  expect_listing(
    [cafe_slips[0], "", cafe_slips[1], ""],
    [
      "=== 0001_corner-cafe_document (scan pages 1-2, 1 blank)",
      "=== 0002_corner-cafe_document (scan pages 3-4, 1 blank)",
    ],
    each("--split 3", "--split 3 --join 2 --join 4"),
  )
}

test "order and repeats don't matter, and a boundary with no answer is still marked"
    with scenarios {
  expect_listing(
    cafe_slips,
    [
      "=== 0001_corner-cafe_document (scan page 1)",
      "=== 0002_corner-cafe_document_REVIEW (scan pages 2-3)",
      "    review: scan page 3 may start another document (for joining: the letterhead is the same)",
      "=== 0003_corner-cafe_document (scan page 4)",
    ],
    each("--split 4,2,4", "--split 2 --split 4", "--split=02,4"),
  )
}

test "--join keeps an enclosure with its letter" with scenarios {
  expect_listing(
    [
      "Bell Solicitors\n9 April 2026\nDear Ms Okafor,\nWe enclose the survey.\n"
        + "Yours sincerely,\nJ Smith\n",
      "",
      "Pike Surveyors\n2 March 2026\nDear Mr Smith,\nThe roof and the walls are sound.\n"
        + "Yours sincerely,\nA Pike\n",
      "{first_bank}\n{dated("31 March")}\nPage 1 of 1\n",
    ],
    [
      "=== 0001_2026-04-09_bell-solicitors_letter (scan pages 1-3, 1 blank)",
      "=== 0002_2026-03-31_first-bank_statement_acct-7733 (scan page 4)",
    ],
    "--join 3",
  )
}

test "a stranger that --join keeps has no review note, and isn't the missing page" with scenarios {
  top = "{first_bank}\n{dated("31 March")}"
  expect_listing(
    ["{top}\nPage 1 of 3\n", garage_slip, "{top}\nPage 3 of 3\n"],
    [
      "=== 0001_2026-03-31_first-bank_statement_acct-7733_INCOMPLETE (scan pages 1-3)",
      "    note: page 2 is missing",
    ],
    "--join 2",
  )
}

test "the check goes by the documents that the answers make" with scenarios {
  expect_listing(
    [
      "{first_bank}\nStatement date: 15/05/2026\nSheet 41\nBalance brought forward   120.00\n"
        + "03 May   Fee   5.00\nBalance carried forward   115.00\n",
      "{first_bank}\nStatement date: 15/06/2026\nSheet 42\nBalance brought forward   115.00\n"
        + "03 Jun   Fee   5.00\nBalance carried forward   110.00\n",
    ],
    [
      "=== 0001_2026-05-15_first-bank_statement_acct-7733 (scan page 1)",
      "=== 0002_2026-06-15_first-bank_statement_acct-7733 (scan page 2)",
      "=== check of 2026-05 to 2026-06",
      "first-bank 20417733: 0001, 0002",
      "    complete",
    ],
    "--split 2 --check 2026-05..2026-06",
  )
}

test "a document that answers settle is written as promptly as any" with scenarios {
  with_tool(() => {
    process = start_command("-o box --join 2 --split 3")
    process.type_text("{cafe_slips[0]}\u{c}".repeat(6))
    expect becomes_true(
      1s,
      () => process.stdout() == "=== 0001_corner-cafe_document (scan pages 1-2)\n",
    )
    process.close_input()
    expect process.wait_for_exit(1m) == 0
  })
}

fn expect_rejected(options: Str, message: Str) {
  with_tool(() => {
    result = run_command("scan --out box {options}")
    expect result.exit_code == 2 and result.stdout == ""
    expect result.stderr.contains(message)
    expect read_file("box/{statement_name}.txt") is none
  })
}

test "a malformed list or a page below 2 exits with 2, naming the option" with scenarios {
  option = each("--split", "--join")
  list = each(
    "1",
    "0",
    "3,1",
    "-3",
    "+3",
    "",
    ",",
    "3,",
    ",3",
    "2,,3",
    "2-3",
    "2.5",
    "x",
    "9".repeat(20),
  )
  expect_rejected("{option}=2 {option}={list}", "{option} must be scan page numbers")
}

test "a page in both lists exits with 2, naming both options" with scenarios {
  expect_rejected(
    each("--split 2,3 --join 3", "--join 03 --join 2 --split 3"),
    "--split and --join both have scan page 3",
  )
}

fn refusal(answer: Str, reason: Str) -> Text { "unpile: {answer} wasn't carried out: {reason}\n" }

const scan_ended = "the scan ends before that page"
const blank_page = "the page is blank, and a blank page never starts a document"

fn differs(field: Str) -> Text {
  "the page's {field} clearly differs from one in the document before it"
}

test "an answer beyond the scan's end is told, and the exit code stays 0" with scenarios {
  expect_listing(
    [cafe_slips[0], garage_slip],
    ["=== 0001_corner-cafe_document (scan page 1)", "=== 0002_hill-garage_document (scan page 2)"],
    "--split 2 --split 40",
    stderr: refusal("--split 40", scan_ended),
  )
}

test "each answer for an empty scan is told once, in page order" with scenarios {
  with_tool(() => {
    expect run_command("--split 9,2,9 --join 3") == CommandResult {
      stderr: ["--split 2", "--join 3", "--split 9"]
        .map(answer => refusal(answer, scan_ended))
        .join(""),
    }
  })
}

test "--split parts the first printed page from blank ones, but not from its back" with scenarios {
  expect_listing(
    ["", "", "{first_bank}\n{dated("31 March")}\nPage 1 of 1\n", ""],
    [
      "=== 0001_blank (scan pages 1-2, 2 blank)",
      "=== 0002_2026-03-31_first-bank_statement_acct-7733 (scan pages 3-4, 1 blank)",
    ],
    "--split 3,4",
    stderr: refusal("--split 4", blank_page),
  )
}

test "a join of two accounts is refused, and the cut keeps its review notes" with scenarios {
  expect_listing(
    [bank_page("Account 20417733", "Page 1"), bank_page("Account 55129046", "Page 2")],
    [
      "=== 0001_first-bank_statement_acct-7733_REVIEW (scan page 1)",
      "    review: scan page 2 may belong to this document {account_reasons}",
      "=== 0002_first-bank_statement_acct-9046_INCOMPLETE_REVIEW (scan page 2)",
      "    review: scan page 2 may belong to the previous document {account_reasons}",
      "    note: page 1 is missing",
    ],
    "--join 2",
    stderr: refusal("--join 2", differs("account or customer number")),
  )
}

test "a join of two whole statements of different accounts is refused" with scenarios {
  expect_listing(
    [only_page("Account number: 20417733"), only_page("Account number: 55129046")],
    [
      "=== 0001_first-bank_statement_acct-7733 (scan page 1)",
      "=== 0002_first-bank_statement_acct-9046 (scan page 2)",
    ],
    "--join 2",
    stderr: refusal("--join 2", differs("account or customer number")),
  )
}

test "a run that fails partway tells of the answers that it didn't get to" with scenarios {
  with_tool(() => {
    process = start_command("-o box --split 2,3 --join 40")
    process.type_text(statement_scan + invoice_scan.repeat(4))
    expect becomes_true(1s, () => process.stderr() == refusal("--split 2", blank_page))
    main_host().edit_disk(disk => disk.free_bytes = 0)
    process.close_input()
    expect process.wait_for_exit(1m) == 3 and process.stdout() == statement_cover
    expect process.stderr().starts_with(
      refusal("--split 2", blank_page)
        + refusal("--split 3", "the run stopped early")
        + refusal("--join 40", "the run stopped early")
        + "unpile: can't write: "
    )
  })
}

// Papers clash if both have an account, or both a month, and those differ.
table Paper     | text: Str                                  | account: Int?                   | month: Int? {
  blank         | ""                                         | none                            | none
  counted_blank | "Intentionally blank\nPage 2 of 2"         | none                            | none
  terms         | "Terms and Conditions\nGoods remain ours." | none                            | none
  receipt       | "HILL GARAGE\nDiesel 40.00"                | none                            | none
  letter        | "Acme Ltd\nDate: 4 March 2026\nDear Sir"   | none                            | none
  may           | "First Bank\nAccount 20417733\nStatement date: 15 May 2026\nPage 1 of 2" | 1 | 5
  june          | "First Bank\nStatement date: 15 June 2026\nPage 2 of 2" | none               | 6
  other         | "First Bank\nAccount 55129046\nPage 2 of 2" | 2                              | none
}

fn both_differ(a: Int?, b: Int?) -> Bool { a is not none and b is not none and a != b }

// Why an answer can't be carried out, after these papers in the document before its page.
fn obstacle(answer: answers.Answer, paper: Paper, earlier: [Paper]) -> Text? {
  match answer {
    :split if paper is :blank | :counted_blank => blank_page
    :join if earlier.any(other => both_differ(other.month, paper.month)) =>
      differs("statement date or period")
    :join if earlier.any(other => both_differ(other.account, paper.account)) =>
      differs("account or customer number")
    else => none
  }
}

test "any answer is carried out with no review note, or else is refused for its true reason" (
  first: Paper,
  rest: List<(Paper, answers.Answer?)>,
) with scenarios {
  papers = [first] + rest.map(((paper, _)) => paper)
  var options = "", refused = ""
  for at, (_, given) in rest {
    if given is some(answer) { options += " --{answer.name} {at + 2}" }
  }

  with_tool(() => {
    result = run_command(
      "{check_option}{options}",
      input: papers.map(paper => "{paper.text}\u{c}").join(""),
    )
    titles = result.stdout.lines().filter(line => line.starts_with("=== 0"))
    starts_at = Set.of(titles.map(first_scan_page))
    var start = 0
    for at in 1..papers.size {
      position = at + 1
      if rest[at - 1].1 is some(answer) {
        reason = obstacle(answer, papers[at], earlier: papers[start..at])
        expect (starts_at.has(position) == (answer is :split)) == (reason is none)
        if reason is some(why) {
          refused += refusal("--{answer.name} {position}", why)
        } else {
          expect not result.stdout.contains("review: scan page {position} ")
        }
      }

      if starts_at.has(position) { start = at }
    }

    expect result.exit_code == 0 and result.stderr == refused
  })
}

fn first_scan_page(title: Str) -> Int {
  span = title.cut('(').1 else panic("a title has its scan pages in brackets")
  span.split_in(ascii_set(" -,)")).filter_map(word => word.to_int())[0]
}
