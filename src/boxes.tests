// Makes up clients' boxes of paper, damages them as a scanner would, and splits them again.
import random { Rng }
import ./notes
import ./picks { pick }
import ./piles

const months: List<Text> = ["January", "February", "March", "April", "May", "June", "July"]
const banks: List<Text> = ["Northgate Bank plc", "HARBOR SAVINGS & LOAN"]
const firms: List<Text> = ["Acme Stationery Ltd", "Bell & Daughters", "CITY WATER COMPANY"]
const address = "Okafor Joinery\n12 Mill Lane\nLeeds LS1 4AB\n"
const prose = "Thank you for your continued custom. We have reviewed the\nterms of your account, and enclose a statement of them.\n"

// How a sender numbers its pages.
type Style = with_total | plain | after_first | unnumbered

fn footer(style: Style, number: Int, total: Int) -> Text {
  match style {
    :with_total => "Page {number} of {total}\n"
    :plain => "Page {number}\n"
    :after_first if number > 1 => "- {number} -\n"
    else => ""
  }
}

fn sum(edit rng: Rng) -> Text {
  "{rng.below(5000).with_commas()}.{rng.below(100).zero_pad(2)}"
}

fn statement(edit rng: Rng, date: Str, total: Int) -> List<Text> {
  (bank, account) = (pick(edit rng, banks), pick(edit rng, ["20417733", "20417734", "9105 2260"]))
  var sheets = List<Text>(), balance = sum(edit rng)
  for number in 1..=total {
    var text = if number == 1 {
      "{bank}\nAccount Statement\n{address}Account number: {account}\nStatement date: {date}\nOpening balance  {balance}\n"
    } else {
      "{bank}    Account {account}\nBalance brought forward  {balance}\n"
    }

    for day in 1..=8 {
      text += "{day} May  Standing order account 5566{day}788  {sum(edit rng)}\n"
    }

    balance = sum(edit rng)
    sheets.push(
      "{text}{if number == total { "Closing balance" } else { "Carried forward" }}  {balance}\n"
    )
  }

  sheets
}

fn invoice(edit rng: Rng, date: Str, total: Int) -> List<Text> {
  (firm, reference) = (pick(edit rng, firms), 1000 + rng.below(9000))
  var sheets = List<Text>()
  for number in 1..=total {
    var text = if number == 1 {
      "{firm}\nINVOICE\nInvoice no: {reference}   Date: {date}\n{address}"
    } else {
      "Invoice {reference} (continued)\n"
    }

    for count in 1..=5 { text += "Oak boards   {count}   {sum(edit rng)}\n" }
    sheets.push(if number == total { "{text}Total due  {sum(edit rng)}\n" } else { text })
  }

  sheets
}

fn letter(edit rng: Rng, date: Str, total: Int) -> List<Text> {
  var sheets = List.filled(total, prose.repeat(4))
  sheets[0] = "{pick(edit rng, firms)}\n{address}{date}\nDear Ms Okafor,\n{sheets[0]}"
  sheets[total - 1] += "Yours sincerely,\nJane Smith\n"
  sheets
}

fn smudge(edit rng: Rng, text: Str, percent: Int) -> Text {
  (originals, misread) = ("0158362loeSgimt.", "OlSB85Z10c5qlnf,")
  var smudged = ""
  for byte in text.bytes {
    if originals.find(byte) is some(at) and rng.below(100) < percent {
      smudged.push(misread[at])
    } else if byte == '\n' or rng.below(1000) >= percent {
      smudged.push(byte)
    }
  }

  smudged
}

data Outcome {
  printed: Int = 0,
  wrong: Int = 0,
  wrong_and_unmarked: Int = 0,
  marked: Int = 0,
  called_incomplete: Int = 0,
}

// Scans 300 documents, misreading characters and losing pages at the given rates.
fn scan_a_box(misread_percent: Int, lost_percent: Int) -> Outcome {
  var rng = random.new(1), texts = List<Text>(), starts = Set<Int>(), outcome = Outcome {}
  for _ in 0..300 {
    date = "{1 + rng.below(28)} {pick(edit rng, months)} 2026"
    (total, style) = (1 + rng.below(4), pick(edit rng, Style.all))
    sheets = match rng.below(3) {
      0 => statement(edit rng, date, total)
      1 => invoice(edit rng, date, total)
      else => letter(edit rng, date, total)
    }

    start = texts.size + 1
    for at, sheet in sheets {
      if rng.below(100) < lost_percent { continue }
      starts.add(start)
      outcome.printed += 1
      texts.push(smudge(edit rng, sheet + footer(style, at + 1, total), misread_percent))
      if rng.below(2) == 0 { texts.push(pick(edit rng, ["", " .\n  ~ l,\n", "ee  1\n"])) }
    }
  }

  var cuts = Set<Int>(), marked = Set<Int>()
  for document in piles.split(texts) {
    cuts.add(document.pages[0].position)
    for note in notes.about(document) {
      if note is :weak_start(decision) | :weak_join(decision) { marked.add(decision.position) }
      if note.is_about_missing_pages() { outcome.called_incomplete += 1 }
    }
  }

  wrong = cuts.difference(starts).union(starts.difference(cuts))
  Outcome {
    ..outcome,
    wrong: wrong.size,
    wrong_and_unmarked: wrong.difference(marked).size,
    marked: marked.size,
  }
}

test "a clean scan is split exactly, with nothing to review" {
  expect scan_a_box(misread_percent: 0, lost_percent: 0)
    is Outcome { wrong: 0, marked: 0, called_incomplete: 0, .. }
}

test "misreads cause few mistakes, and each is marked for review" {
  outcome = scan_a_box(misread_percent: 3, lost_percent: 0)
  expect outcome.wrong * 200 <= outcome.printed and outcome.wrong_and_unmarked == 0
  expect outcome.marked * 50 <= outcome.printed
    and outcome.called_incomplete * 200 <= outcome.printed
}

// A page 2 with no heading, whose page 1 is lost, can look just like part of the document before
// it.
test "lost pages cause few mistakes, and nearly all are marked for review" {
  outcome = scan_a_box(misread_percent: 3, lost_percent: 5)
  expect outcome.wrong * 50 <= outcome.printed and outcome.wrong_and_unmarked <= 1
}
