import ./answers { Answer, Answers }
import ./notes
import ./piles { split }

fn positions(texts: [Text], given: Answers = Map()) -> Text {
  "{split(texts, given).map(document => document.pages.map(page => page.position))}"
}

table Sample | text: Str                                 | account: Int {
  blank      | ""                                        | 0
  specks     | " ,. ~ l"                                 | 0
  prose      | "and so we remain at your service"        | 0
  letter     | "Acme Ltd\n4 May 2026\nDear Sir"          | 0
  first      | "Account 20417733  Page 1 of 3\nc/f 5.00" | 1
  second     | "Page 2 of 3\nb/f 5.00"                   | 0
  masked     | "Account ****7733"                        | 0
  third      | "Account 2O417738  Page 3 of 3"           | 1
  other      | "Account 99227733  Page 3 of 3"           | 2
}

test "the rules hold for any pile" (pile: List<Sample>) {
  found = split(pile.map(sample => "{sample.text}"))
  expect found.flat_map(document => document.pages.map(page => page.bytes))
    == pile.map(sample => copy sample.text.bytes)
  for at, document in found {
    samples = document.pages.map(page => pile[page.position - 1])
    expect document.number == at + 1
    expect at == 0 or samples[0] is not :blank | :specks
    expect found.size == 1 or samples.any(sample => sample is not :blank | :specks)
    expect not (samples.any(sample => sample.account == 1)
      and samples.any(sample => sample.account == 2))
  }
}

test "counters divide a pile, and blank backs stay with their fronts" {
  expect positions(["Page 1 of 2", "", "Page 2 of 2", " . ", "Page 1 of 1", ""])
    == "[[1, 2, 3, 4], [5, 6]]"
}

test "a counter doesn't run on past its total" {
  expect positions(["Acme Ltd\nPage 1 of 1", "Harbor Energy\nPage 2"]) == "[[1], [2]]"
}

test "a statement that lost its page 2 isn't filed under the receipt before it" {
  receipt = "HILL GARAGE\nDiesel 40.00"
  expect positions([receipt, "First Bank\nPage 1 of 3", "First Bank\nPage 3 of 3"])
    == "[[1], [2, 3]]"
}

test "whichever pages a document has lost, it isn't joined to a whole one before it" {
  (size, kept) = (each(1..=4), each(1..32))
  has_first = kept % 2 == 1
  (is_counted, total) = (not has_first or each(true, false), each("", " of 5"))
  var texts = List.filled_by(size, at => {
    if is_counted { "Acme Ltd\nPage {at + 1} of {size}" } else { "Acme Ltd\nOak 5.00" }
  })

  for number in 1..=5 {
    if ((kept >> (number - 1)) & 1) == 1 { texts.push("First Bank\nPage {number}{total}") }
  }

  expect split(texts).map(document => Int(document.pages[0].position)) == [1, size + 1]
}

test "blank pages at the start of the scan join the first document" {
  expect positions(["", "", "Page 1 of 1", "Page 1 of 1"]) == "[[1, 2, 3], [4]]"
  expect positions(["", ""]) == "[[1, 2]]"
}

test "a page that's left blank under a heading starts nothing" {
  expect positions(["Page 1 of 1", "Acme Statement\nPage 1\nintentionally left blank"])
    == "[[1, 2]]"
}

test "a blank page with a counter is counted" {
  [document] = split(["Page 1 of 2", "Intentionally blank\nPage 2 of 2"]) else panic("expected one")
  expect evidence.gather(document.trail, Clues {}, []).has(:count_complete)
}

test "a back that says it's blank in two lines, or in other words, starts nothing" {
  back = each("THIS PAGE INTENTIONALLY\nLEFT BLANK", "This page has been left blank")
  expect positions(["Page 1 of 1", back]) == "[[1, 2]]"
}

test "a letter about a blank page isn't filed as a back" {
  letter = "Bell & Daughters\n9 April 2026\nDear Ms Okafor,\nYour lease has a blank page.\nRegards"
  expect positions(["First Bank\nPage 1 of 1", letter]) == "[[1], [2]]"
}

test "terms on the back of a last page stay with it" {
  expect positions(["Total due 5.00\nPage 1 of 1", "Terms and Conditions\nGoods remain ours."])
    == "[[1, 2]]"
  expect positions(["Total due 5.00\nPage 1 of 1", "Terms and Conditions\nPage 1 of 6"])
    == "[[1], [2]]"
}

test "another account is cut off against all other signs, and that's a weak cut" {
  [first, second] = split(["A/C 1111  Page 1 of 2\nc/f 5.00", "A/C 2222  Page 2 of 2\nb/f 5.00"])
    else panic("expected two documents")
  expect first.end == second.start and second.start is some(cut) and cut.is_weak()
}

test "a reading that fits two accounts doesn't join them" {
  pile: List<Text> = [
    "A/C ****7733  Page 1",
    "A/C 20417733  Page 2",
    "Page 3",
    "A/C 99227733  Page 4",
  ]
  expect positions(pile) == "[[1, 2, 3], [4]]"
}

test "two accounts whose codes start with a name are kept apart" {
  (first, second) = each(("ACME1", "BELL5"), ("OKAFOR-01", "BELLS-42"))
  expect positions(["Account no: {first}\nPage 1 of 2", "Account no: {second}\nPage 2 of 2"])
    == "[[1], [2]]"
}

test "two accounts are kept apart where a date and an amount due share their row" {
  top = "Date   Account No   Amount due\n02/04/2026"
  expect positions(["{top}   OKA001   84.00\nPage 1 of 2", "{top}   BEL442   84.00\nPage 2 of 2"])
    == "[[1], [2]]"
}

test "a statement isn't split by the accounts and invoices in its rows" {
  labels = "A/C 1234\nInvoice No   Date   Amount"
  expect positions([
    "{labels}\n1041   02/03/2026   7.00\n1042   03/03/2026   9.00\nPage 1 of 3",
    "{labels}\n2252   14/03/2026   7.00\n2253   15/03/2026   9.00\nPage 2 of 3",
    "| 24 Mar | Standing order account 99887766 | 50.00 |\nPage 3 of 3",
  ]) == "[[1, 2, 3]]"
}

test "two invoices whose numbers are between bars are kept apart" {
  rest = "| Account No | OKA001 |\nDate: 2 May 2026\nOak 12.00"
  expect positions([
    "Acme Ltd\n| Invoice No | 1041 |\n{rest}",
    "Acme Ltd\n| Invoice No | 2252 |\n{rest}",
  ]) == "[[1], [2]]"
}

// Which of two numbers a page prints, if any.
type Printed = absent | one | other

fn Printed.field(self, label: Str) -> Text {
  match self {
    :absent => ""
    :one => "{label}: 20417733\n"
    :other => "{label}: 55129046\n"
  }
}

fn Printed.differs_from(self, other: Printed) -> Bool {
  self != other and self is not :absent and other is not :absent
}

data Bill { account: Printed, customer: Printed }

fn Bill.clashes(self, other: Bill) -> Bool {
  compares_customers = @account is :absent or other.account is :absent
  @account.differs_from(other.account)
    or (compares_customers and @customer.differs_from(other.customer))
}

test "pages that agree in all else are split just where numbers of one kind clash" (
  pile: List<Bill>,
) {
  label = each("Account no", "Card no", "Policy no", "IBAN")
  var texts = List<Text>(), starts = List<Int>()
  for at, bill in pile {
    texts.push("{bill.customer.field("Customer no")}{bill.account.field(label)}Page {at + 1}")
    so_far = pile[(starts.last() else 1) - 1..at]
    if at == 0 or so_far.any(earlier => earlier.clashes(bill)) { starts.push(at + 1) }
  }

  expect split(texts).map(document => Int(document.pages[0].position)) == starts
}

// Dates are clearly different if their ranks are two or more apart. A 28 may be a 23 or a 29.
table Dated | field: Str                      | rank: Int? {
  undated   | ""                              | none
  march_23  | "Statement date: 23 March 2026" | 1
  march_28  | "Statement date: 28/03/2026"    | 2
  march_29  | "Statement date: 29 Mareh 2O26" | 3
  may       | "Statement date: 15 May 2026"   | 5
  june      | "Statement date\n15 June 2026"  | 7
}

fn Dated.clashes(self, other: Dated) -> Bool {
  @rank is some(a) and other.rank is some(b) and (a - b).abs() >= 2
}

test "pages that agree in all else are split just where statement dates clash, and surely" (
  pile: List<Dated>,
) {
  var texts = List<Text>(), starts = List<Int>(), ranks = List<Int>()
  for at, page in pile {
    texts.push("A/C 20417733\nDate: 1 July 2026\n{page.field}\nPage {at + 1}\nb/f 5.00\nc/f 5.00")
    if at == 0 or (page.rank is some(rank) and ranks.any(other => (other - rank).abs() >= 2)) {
      starts.push(at + 1)
      ranks.clear()
    }

    if page.rank is some(rank) { ranks.push(rank) }
  }

  found = split(texts)
  expect found.map(document => Int(document.pages[0].position)) == starts
  expect not found.any(document => document.start is some(cut) and cut.is_weak())
}

test "another statement date is a sure cut, even with another account or on a page left blank" {
  rest = each("A/C 2222  Page 2 of 2", "intentionally left blank")
  [_, second] = split([
    "A/C 1111  Statement date: 15 May 2026  Page 1 of 2",
    "statement date: 15 June 2026\n{rest}",
  ]) else panic("expected two documents")
  expect second.start is some(cut) and not cut.is_weak()
}

test "periods split pages as statement dates do, and are only compared with periods" (
  pile: List<(Dated, Dated)>,
) {
  var texts = List<Text>(), starts = List<Int>()
  for at, (date, end) in pile {
    period =
      end.field.replace("date: ", "period: 1 March to ").replace("date\n", "period\n1 March to ")
    texts.push(
      "A/C 20417733\nDate: 1 July 2026\n{date.field}\n{period}\nPage {at + 1}\nb/f 5.00\nc/f 5.00"
    )
    so_far = pile[(starts.last() else 1) - 1..at]
    if at == 0 or so_far.any(earlier => earlier.0.clashes(date) or earlier.1.clashes(end)) {
      starts.push(at + 1)
    }
  }

  found = split(texts)
  expect found.map(document => Int(document.pages[0].position)) == starts
  expect not found.any(document => document.start is some(cut) and cut.is_weak())
}

test "a 1 that's read as a bar doesn't split a statement" {
  expect positions([
    "Statement date: 15 June 2026\nPage 1 of 2",
    "Statement date: |5 June 2026\nPage 2 of 2",
  ]) == "[[1, 2]]"
}

fn answer_at(position: Int, answer: Answer) -> Answers { Map.of_pairs([(position, answer)]) }

// The scan pages that review notes name. A cut is named on both sides.
fn reviewed(found: [Document]) -> List<Int> {
  found.flat_map(notes.about).filter_map(note => match note {
    :weak_start(decision) | :weak_join(decision) | :weak_end(decision) => Int(decision.position)
    else => none
  })
}

test "an answer settles a close call either way, even at a stranger or another month" {
  texts: List<Text> = each(
    ["CORNER CAFE\nGoods 4.50", "CORNER CAFE\nGoods 7.20"],
    ["CORNER CAFE\nGoods 4.50", "HILL GARAGE\nDiesel 40.00"],
    ["First Bank\nPage 1 of 2", "HILL GARAGE\nPage 2 of 2"],
    ["Date: 4 May 2026\nPage 1 of 2", "Date: 4 June 2026\nPage 2 of 2"],
  )
  (answer, expected) = each((Answer.split, "[[1], [2]]"), (Answer.join, "[[1, 2]]"))
  expect reviewed(split(texts)).has(2)
  expect positions(texts, answer_at(2, answer)) == expected
  expect reviewed(split(texts, answer_at(2, answer))) == []
}

test "an answer overrules signs that were sure" {
  expect positions(["Page 1 of 2", "Page 2 of 2", ""], answer_at(2, :split)) == "[[1], [2, 3]]"
  expect positions(["Page 1 of 1", "", "Page 1 of 1"], answer_at(3, :join)) == "[[1, 2, 3]]"
}

test "no answer joins clearly different accounts, statement dates or periods" {
  (label, first, second) = each(
    ("Account no:", "20417733", "55129046"),
    ("Customer no:", "20417733", "55129046"),
    ("Statement date:", "15 May 2026", "15 June 2026"),
    ("Statement period: 1 March to", "15 May 2026", "15 June 2026"),
  )
  texts: List<Text> = ["{label} {first}\nPage 1", "Page 2", "{label} {second}\nPage 3"]
  expect positions(texts, answer_at(3, :join)) == "[[1, 2], [3]]"
  expect reviewed(split(texts, answer_at(3, :join))) == reviewed(split(texts))
  expect reviewed(split(texts, answer_at(3, :split))) == []
}

test "an answer at a blank back changes nothing, there or at the next page" {
  texts: List<Text> = ["CORNER CAFE\nGoods 4.50", "", "CORNER CAFE\nGoods 7.20"]
  given = answer_at(2, each(Answer.all))
  expect positions(texts, given) == "[[1, 2, 3]]" and reviewed(split(texts, given)) == [3]
}

test "the first printed page can be split from the blank ones before it" {
  expect positions(["", "", "Page 1 of 1"], answer_at(3, :split)) == "[[1, 2], [3]]"
  expect positions(["", "", "Page 1 of 1"], answer_at(3, :join)) == "[[1, 2, 3]]"
  expect positions(["", "", "Page 1 of 1"], answer_at(2, :split)) == "[[1, 2, 3]]"
}

test "later pages are judged against the document that an answer made" {
  texts: List<Text> = ["A/C 1111  Page 1", "Page 2", "A/C 2222  Page 3"]
  expect positions(texts) == "[[1, 2], [3]]"
  expect positions(texts, answer_at(2, :split)) == "[[1], [2, 3]]"
}

test "answers that confirm what was chosen only take away their own review notes" (
  pile: List<(Sample, Bool)>,
) {
  texts = pile.map(((sample, _)) => "{sample.text}")
  found = split(texts)
  var given: Answers = Map()
  for document in found {
    for at, page in document.pages {
      is_confirmed = pile[page.position - 1].1
      if is_confirmed {
        given[page.position] = if at == 0 { :split } else { :join }
      }
    }
  }

  expect positions(texts, given) == positions(texts)
  expect reviewed(split(texts, given))
    == reviewed(found).filter(position => not given.has(position))
}
