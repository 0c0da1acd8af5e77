// Makes up boxes of statements, and compares the whole report with a slow model of its rules.
import random { Rng }
import time { Date, YearMonth }
import ./identifiers { Identifier }
import ./picks { pick }
import ./piles
import ./senders

const checked = Months {
  first: YearMonth { year: 2025, month: 11 },
  last: YearMonth { year: 2026, month: 4 },
}

fn report_on(texts: [Text]) -> Text {
  var check = Check(checked)
  for document in piles.split(texts) { check.add(Report(document)) }
  check.report()
}

// What's printed on a statement. An empty text is left off.
data Paper {
  id: Text,
  sender: Text,
  number: Text,
  start: Date?,
  date: Date,
  opening: Text,
  closing: Text,
  is_whole: Bool,
  is_close_call: Bool = false,
}

fn pick_day(edit rng: Rng, choices: [Text]) -> Date {
  Date.parse(pick(edit rng, choices)) else panic("no date")
}

fn any_paper(edit rng: Rng, place: Int) -> Paper {
  sums: List<Text> = ["", "130.00", "180.00", "240.00"]
  start = pick_day(edit rng, ["2025-10-15", "2025-12-01", "2025-12-02", "2026-02-01"])
  Paper {
    id: place.zero_pad(4),
    sender: pick(edit rng, ["", "Bank", "First Bank", "First Bank", "Humber Bank"]),
    number: pick(edit rng, ["", "20417733", "0020417733", "20417738", "20417735", "2041733"]),
    start: if rng.below(3) == 0 { start } else { none },
    date: pick_day(edit rng, [
      "2025-10-31", "2025-12-31", "2026-02-14", "2026-02-28", "2026-05-01",
    ]),
    opening: pick(edit rng, sums),
    closing: pick(edit rng, sums),
    is_whole: rng.below(5) > 0,
  }
}

// The sign-off, and a total of its own, keep a paper from being joined to a like one.
fn Paper.page(self) -> Text {
  dates = if @start is some(start) { "period: {start} to {@date}" } else { "date: {@date}" }
  "{@sender}\nStatement\nStatement {dates}\nAccount number: {@number}\nPage 1 of 1\n".replace(
    "1 of 1",
    if @is_whole { "1 of 1" } else { "1 of 2{@id.last_bytes(2)}" },
  ) + "Opening balance {@opening}\nClosing balance {@closing}\nYours faithfully\n"
}

fn likeness(a: Paper, b: Paper) -> identifiers.Likeness {
  identifiers.compare(Identifier { characters: a.number }, Identifier { characters: b.number })
}

fn clash(a: Paper, b: Paper) -> Bool {
  likeness(a, b) is :clearly_different
    or (a.sender != "" and b.sender != "" and not senders.are_same(a.sender, b.sender))
}

fn Paper.covers(self, month: YearMonth) -> Bool {
  days = month.first_day().through(month.last_day())
  days.has(@date) or (@start is some(start) and days.all(day => start <= day <= @date))
}

fn line(label: Str, items: [Text]) -> Text {
  if items.is_empty() { "" } else { "{label}: {items.join(", ")}\n" }
}

fn ids(papers: [Paper], is_listed: fn(Paper) -> Bool) -> List<Text> {
  papers.filter(is_listed).map(paper => paper.id)
}

fn model_account(papers: [Paper]) -> Text {
  months = checked.first.through(checked.last)
  missing = months.filter(month => papers.all(paper => not paper.covers(month)))
  var below = line("    missing", missing.map(month => "{month}"))
  days = Set.of(papers.map(paper => paper.date)).keys().sorted()
  by_day = days.map(day => ids(papers, paper => paper.date == day))
  for shared in by_day.filter(listed => listed.size > 1) { below += line("    twice", shared) }
  firsts = days.map(day => papers.filter(paper => paper.date == day)[0])
  for at in 1..firsts.size {
    (a, b) = (firsts[at - 1], firsts[at])
    sums = Set.of([a.closing.replace("8", "3"), b.opening.replace("8", "3")])
    if sums.size == 2 and not sums.has("") {
      below += "    balance: {a.id} closes at {a.closing}, but {b.id} opens at {b.opening}\n"
    }
  }

  below += line("    no balance", ids(papers, paper => paper.opening == "" or paper.closing == ""))
  below += line("    see notes", ids(papers, paper => not paper.is_whole or paper.is_close_call))
  if papers.any(a => papers.any(b => likeness(a, b) is :maybe_misread)) {
    below += line("    read as", Set.of(papers.map(paper => paper.number)).keys())
  }

  sender = papers.first_where(paper => paper.sender != "")?.sender else "unknown"
  title = "{sender.lower_ascii().replace(" ", "-")} {papers[0].number}"
  line(title, by_day.flat_map(shared => shared))
    + if below == "" { "    complete\n" } else { below }
}

fn model_report(papers: [Paper]) -> Text {
  var folders = List<List<Paper>>()
  for paper in papers.filter(numbered => numbered.number != "") {
    match folders.find_where(folder => not folder.any(other => clash(other, paper))) {
      some(first) => folders[first].push(paper)
      none => folders.push([paper])
    }
  }

  "=== check of 2025-11 to 2026-04\n"
    + folders.map(model_account).join("")
    + line("not checked", ids(papers, paper => paper.number == ""))
}

type BoxSize = Int where 0 <= it <= 24

fn expect_model(size: BoxSize, seed: u64) {
  var rng = random.new(seed)
  var papers = List.filled_by(size, at => any_paper(edit rng, at + 1))
  texts = papers.map(paper => paper.page())

  // Which splits are close calls isn't the check's to decide.
  for at, document in piles.split(texts) {
    papers[at].is_close_call = Report(document).name.ends_with("_REVIEW")
  }

  expect report_on(texts) == model_report(papers)
}

test "a box's report is the model's" (size: BoxSize, seed: u64) { expect_model(size, seed) }

test "so is that of a box whose last split is a close call" { expect_model(size: 13, seed: 13) }

test "cards that end alike are listed with their first digits" {
  cards = ["4111 **** **** 7733", "5500 0000 0000 7733", "**** 7733", "**** 1204"]
  report = report_on(cards.map(card => "Statement\nDate: 4 May 2026\nCard {card}\nPage 1 of 1"))
  expect report.lines().filter(text => text.starts_with("unknown"))
    == ["unknown 4111****7733: 0001, 0003", "unknown 5500000000007733: 0002", "unknown 1204: 0004"]
}

test "a statement that's only marked for review has its notes pointed to" {
  statement = "First Bank\nStatement\nDate: 4 May 2026\nA/C 20417733\nPage 1 of 2"
  expect report_on([statement, "Hill Garage\nPage 2 of 2"]).ends_with("    see notes: 0001\n")
}

const founders: List<Text> = [
  "Smith", "Smithson", "Goldsmith", "Jones", "TSB", "HSBC", "Kent", "Hill", "M&S", "Theobald",
  "Northgate", "Southgate",
]

const trades: List<Text> = ["Building Supplies Ltd", "Bank plc", "Plumbing and Heating Merchants"]

// A firm's name may have "The" before it, be in capitals, lose a space and have a lookalike in it.
fn any_reading(edit rng: Rng, name: Str) -> Text {
  var reading = pick(edit rng, ["", "The "]) + name
  if rng.below(3) == 0 { reading = reading.upper_ascii() }
  slips = [(" ", ""), ("o", "0"), ("O", "0"), ("i", "l"), ("m", "rn"), ("e", "c")]
  for _ in 0..2 {
    at = rng.below(reading.size)
    if slips.first_where(slip => reading[at..].starts_with(slip.0)) is some((_, misread)) {
      reading = "{reading[..at]}{misread}{reading[at + 1..]}"
    }
  }

  reading
}

test "each firm in a trade has its own account and invoices, though all use the same numbers" (
  seed: u64,
) {
  var rng = random.new(seed), firms = copy founders
  rng.shuffle(edit firms)
  trade = pick(edit rng, trades)
  letterheads = (firms[..3] + firms[..3]).map(firm => any_reading(edit rng, "{firm} {trade}"))
  fields = each("Statement\nAccount no: OKA001", "INVOICE\nInvoice no: 1045")
  report = report_on(letterheads.map(top => "{top}\n{fields}\nDate: 4 May 2026\nPage 1 of 1"))
  sets =
    report.lines().filter(text => not text.starts_with(" ")).filter_map(text => text.cut(':').1)
  expect sets == [" 0001, 0004", " 0002, 0005", " 0003, 0006"]
}
