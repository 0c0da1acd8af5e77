import ./piles

// Returns each note, after the number of its document.
fn messages(texts: [Text]) -> List<Text> {
  piles.split(texts)
    .flat_map(document => about(document).map(note => "{document.number}: {note.message()}"))
}

test "complete documents need no notes" {
  expect messages([
    "Page 1 of 2\nb/f 1.00\nc/f 5.00",
    "",
    "Page 2 of 2\nb/f 5.00\nc/f 7.00",
    "Page 1 of 1",
  ]) == []
}

test "a weak cut is marked on both sides, with its reasons" {
  expect messages(["Acme Stationery", "Harbor Energy"]) == [
    "1: scan page 2 may belong to this document (for splitting: the letterhead changes)",
    "2: scan page 2 may belong to the previous document (for splitting: the letterhead changes)",
  ]
}

test "a weak join is marked" {
  expect messages(["Harbor Energy", "Harbor Energy"])
    == ["1: scan page 2 may start another document (for joining: the letterhead is the same)"]
}

test "missing, repeated and shuffled pages" {
  expect messages(["Page 1 of 7", "Page 5 of 7", "Page 6 of 7"]) == ["1: pages 2-4, 7 are missing"]
  expect messages(["Page 1 of 2", "Page 1 of 2", "Page 2 of 2"])
    == ["1: page 1 is here more than once"]
  expect messages(["Invoice 14  Page 2 of 2", "Invoice 14  Page 1 of 2"])
    .has("1: the pages were scanned out of order")
}

test "a list of pages reads back as its numbers" {
  chosen = each(1..256)
  numbers = List.filled_by(8, at => at + 1).filter(number => ((chosen >> (number - 1)) & 1) == 1)
  var listed = List<Int>()
  for word in pages_are(numbers).replace(",", "").words() {
    (from, to) = word.cut('-')
    first = from.to_int() else continue
    for number in first..=(to?.to_int() else first) { listed.push(number) }
  }

  expect listed == numbers
}

test "balances show missing pages where there are no counters" {
  expect messages([
    "A/C 1234  4 May 2026\nb/f 1.00\nc/f 2.00",
    "A/C 1234 (continued)\nb/f 3.00\nc/f 4.00",
  ])
    == [
      "1: it starts partway through, so earlier pages may be missing",
      "1: it stops partway through, so later pages may be missing",
      "1: pages may be missing before scan page 2: 2.00 was carried forward, but 3.00 is brought forward",
    ]
}

test "a word or an amount after the word page doesn't make pages go missing" {
  expect messages(["Page 1 of 1", "THIS PAGE IS INTENTIONALLY LEFT BLANK"]) == []
  expect messages(["Rent 5.00\nTo next page  250.00", "From previous page  250.00"]) == []
  expect messages(["Invoice 17\nPlywood sheet  12  24.00\nPage 1"]) == []
}

test "a printed back doesn't hide a lost page" {
  back = each("Terms and Conditions", "A/C 1234\nintentionally left blank")
  expect messages(["Page 1 of 3", back, "Page 3 of 3", back]) == ["1: page 2 is missing"]
  expect messages(["Rent 1.00\nc/f 5.00", back])
    == ["1: it stops partway through, so later pages may be missing"]
}

type FirstSheet = Int where 1 <= it <= 9000

type Kept = List<Bool> where it.size <= 12

test "just the sheets that were lost between others are missed" (first: FirstSheet, kept: Kept) {
  label = each("Sheet", "SHEET NO.", "Shcet number:")
  var texts = List<Text>(), expected_gaps = List<Note>(), lost = List<Int>(), previous: Int? = none
  for at, is_kept in kept {
    if not is_kept { continue }
    number = first + at
    (brought, carried) = (Amount.units(number * 101), Amount.units((number + 1) * 101))
    texts.push(
      "A/C 1234  Statement date: 4 May 2026\n{label} {number}\nb/f {brought}\nc/f {carried}"
    )
    if previous is some(before) and before + 1 < number {
      for absent in before + 1..number { lost.push(absent) }
      expected_gaps.push(:balance_gap(texts.size, Amount.units((before + 1) * 101), brought))
    }

    previous = number
  }

  missing: List<Note> = if lost.is_empty() { [] } else { [:missing_pages(lost)] }
  expect piles.split(texts).flat_map(about) == missing + expected_gaps
}

test "sheets 88 and 90 don't have different letterheads" {
  top = "A/C 1234  Statement date: 4 May 2026"
  expect messages(["{top}\nSheet 88", "{top}\nSheet 90"]) == ["1: page 89 is missing"]
}

test "pages, and sheets with a total, still count from 1" {
  stops = "1: it stops partway through, so later pages may be missing"
  expect messages(["{each("Page 3", "Sheet 3 of ~")}\nc/f 5.00"])
    == ["1: pages 1-2 are missing", stops]
  expect messages(["Sheet 3", "{each("Page 4", "- 4 -")}\nc/f 5.00"])
    == ["1: pages 1-2 are missing", stops]
  expect messages(["Sheet 3", "Sheet 4 of 5"]) == ["1: pages 1-2, 5 are missing"]
}

test "a last sheet that says it's continued still stops partway" {
  expect messages(["Sheet 41\nContinued overleaf"])
    == ["1: it stops partway through, so later pages may be missing"]
}

test "a sheet whose number was lost or misread isn't counted from 1" {
  top = "A/C 1234  Statement date: 4 May 2026"
  expect messages([top, "{top}\nSheet 42"]) == []
  expect messages(["{top}\nSheet 47", "{top}\n{each("", "Sheet 43")}", "{top}\nSheet 49"])
    == ["1: scan page 2 has no clear counter, and is taken as page 48"]
}

test "account numbers that differ a little are never joined silently" {
  expect messages(["A/C 20417733  Page 1", "A/C 20417738  Page 2"])
    == ["1: the account number was read as 20417733 and as 20417738"]
}

test "customer numbers that differ a little are noted where they're compared" {
  first = "A/C 1234\nCustomer no 7710245  Page 1"
  expect messages([first, "Customer no 7110245  Page 2"])
    == ["1: the account number was read as 7710245 and as 7110245"]
  expect messages([first, "A/C 1234\nCustomer no 7110245  Page 2"]) == []
}

test "a note on a card's readings has its first digits if they differ" {
  expect messages(["Card 4111 **** 7733  Page 1", "Card 4711 **** 7733  Page 2"])
    == ["1: the account number was read as 4111****7733 and as 4711****7733"]
  expect messages([
    "Card 4111 **** 7733  Page 1",
    "Card **** 7733  Page 2",
    "Card 4111 **** 7738  Page 3",
  ]) == ["1: the account number was read as 7733 and as 7738"]
}

test "a masked card whose first digits may be a whole one's is joined with a note" {
  expect messages(["Card 4111 1111 1111 7733  Page 1", "Card 4711 **** 7733  Page 2"])
    == ["1: the account number was read as 4111111111117733 and as 4711****7733"]
  expect piles.split(["Card 4111 1111 1111 7733  Page 1", "Card 5500 **** 7733  Page 2"]).size == 2
}

table Paper | text: Str                               | is_other_senders_start: Bool {
  first     | "First Bank\nA/C 1234\nPage 1 of 2"     | false
  second    | "First Bank\nA/C 1234\nPage 2 of 2"     | false
  uncounted | "First Bank\nb/f 5.00\nc/f 5.00\nContinued overleaf" | false
  blank     | ""                                      | false
  receipt   | "HILL GARAGE\nDiesel 40.00"             | true
  slip      | "Corner Cafe\nA/C 1234\nb/f 5.00"       | true
  bill      | "Harbor Energy\nA/C 1234\nPage 1 of 2"  | true
  leaflet   | "Harbor Energy\nOur prices (continued)" | true
}

test "another sender's page is never filed in a bank's document without a review" (
  pile: List<Paper>,
) {
  for document in piles.split(pile.map(paper => "{paper.text}")) {
    if document.heading().sender != "First Bank" { continue }
    found = about(document)
    for page in document.pages {
      if not pile[page.position - 1].is_other_senders_start { continue }
      expect found.any(note => note is :weak_join(join) and join.position == page.position)
    }
  }
}

test "another letterhead needs no review on a tied page 2, on terms or on a page left blank" {
  rest = each("b/f 5.00\nPage 2 of 3", "Terms and Conditions", "A/C 1234\nintentionally left blank")
  [document] = piles.split([
    "First Bank\nPage 1 of 3\nc/f 5.00",
    "Harbor Group\n{rest}",
    "First Bank\nPage 3 of 3",
  ]) else panic("expected one document")
  expect not about(document).any(note => note.asks_for_review())
}

// What a page with another letterhead may have below it, and whether it's a stranger then.
table Insert    | text: Str                | is_stranger: Bool {
  bare          | "Diesel 40.00"           | true
  other_balance | "b/f 640.00"             | true
  other_invoice | "Invoice no 2252"        | true
  account       | "Account no 2O417738"    | false
  customer      | "Customer no 7110245"    | false
  invoice       | "Invoice no 1047"        | false
  balance       | "b/f 180.00\nc/f 130.00" | false
}

test "a stranger is marked whatever its counter, and with none it fills no gap" {
  (insert, counter) = (each(Insert.all), each("Page 3 of 4", ""))

  // What ties it may be on any earlier page.
  ties = "Account no 20417733\nCustomer no 7710245\nInvoice no 1041\nc/f 130.00"
  (first, second) = each((ties, ""), ("", ties))
  [document] = piles.split([
    "First Bank\nPage 1 of 4\n{first}",
    "First Bank\nPage 2 of 4\n{second}",
    "HILL GARAGE\n{counter}\n{insert.text}",
    "First Bank\nPage 4 of 4",
  ]) else panic("expected one document")
  found = about(document)
  expect found.any(note => note is :weak_join(join) and join.position == 3)
    == (insert.is_stranger or counter == "")
  expect found.has(:missing_pages([3])) == (insert.is_stranger and counter == "")
}

test "strangers make no difference to which pages are missing" (kept: Kept) {
  var own = List<Text>(), mixed = List<Text>()
  for at, is_kept in kept {
    page = "First Bank\nPage {at + 1} of {kept.size}\nContinued overleaf"
    if is_kept { own.push(page) }
    if not own.is_empty() {
      mixed.push(if is_kept { page } else { "HILL GARAGE\nDiesel 40.00" })
    }
  }

  for document in piles.split(mixed) {
    fronts = document.pages.map(page => mixed[page.position - 1]).filter(text => own.has(text))
    if document.heading().sender != "First Bank" { continue }
    expect about(document).filter(note => note.is_about_missing_pages())
      == piles.split(fronts).flat_map(about).filter(note => note.is_about_missing_pages())
  }
}

test "a stranger doesn't hide that a document stops partway" {
  stops = "1: it stops partway through, so later pages may be missing"
  expect messages(["First Bank\nRent 1.00\nContinued overleaf", "HILL GARAGE\nDiesel 40.00"])
    .has(stops)
  expect messages(["First Bank\nRent 1.00", "Rents And Fees\n(continued)\nRent 1.00\nc/f 5.00"])
    .has(stops)
}

// Months are counted from January 2026.
table Sheet | text: Str                                     | month: Int?   | period: Int? {
  undated   | "Statement"                                   | none          | none
  may       | "Statement date: 15/05/2026"                  | 5             | none
  late_may  | "Date: 29 May 2026"                           | 5             | none
  june      | "Statement date: 15/06/2026"                  | 6             | none
  next_may  | "Date: 15 May 2027"                           | 17            | none
  range     | "1 April to 23 April 2026"                    | 4             | none
  april_23  | "Statement period: 1 April to 23 April 2026"  | 4             | 23
  april_28  | "Statement period: 1 April to 28 April 2026"  | 4             | 28
  both      | "Date: 2 May 2026\nStatement period ending 23 April 2026" | 5 | 23
  terms     | "Terms and Conditions\nDate: 1 January 2026"  | 1             | none
  filler    | "Date: 1 July 2026\nintentionally left blank" | 7             | none
}

test "of pages that agree in all else, just those from another month are marked" (
  pile: List<Sheet>,
) {
  texts = List.filled_by(pile.size, at => "{pile[at].text}\nA/C 20417733\nPage {at + 1}")
  for document in piles.split(texts) {
    var month: Int? = none, period: Int? = none, expected = List<Size>()
    var stated: Int? = none
    for page in document.pages {
      sheet = pile[page.position - 1]
      month = month else sheet.month
      is_excepted = sheet is :terms | :filler or (period is not none and sheet.period == period)
      has_statement_date = sheet is :may | :june
      if has_statement_date { stated = stated else sheet.month }
      if sheet.month is some(own)
          and (own != month or (has_statement_date and own != stated))
          and not is_excepted {
        expected.push(page.position)
      }

      period = period else sheet.period
    }

    marked = about(document)
      .filter_map(note => if note is :weak_join(join) { join.position } else { none })
    expect marked == expected
  }
}

test "June isn't filed inside May without a review because both have another date too" {
  label = each("Statement date:", "Statement period: 16/04/2026 to")
  top = "A/C 1234\nPrint date: 01/07/2026\n{label}"
  [note] = messages(["{top} 15/05/2026\nSheet 45", "{top} 15/06/2026\nSheet 46"])
    else panic("expected one note")
  expect note.starts_with("1: scan page 2 may start another document")
}
