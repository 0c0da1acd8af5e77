test "the usual ways to print a counter" {
  text =
    each("Page 2 of 5", "PAGE 2/5", "Acme Ltd   Page: 2 of 5", "2 of 5", "(2/5)", "Sheet 2 of 5")
  expect read(Line(text)) == Counter { number: 2, total: 5 }
  expect read(Line(each("Page 2", "– 2 –", "Pg. 2", "Page 2   4 May 2026")))
    == Counter { number: 2 }
}

test "a misread counter" {
  text = each("Paqe l of S", "Page1of5", "Pagc I 0f 5", "Page 1 ot 5")
  expect read(Line(text)) == Counter { number: 1, total: 5 }
  expect read(Line("Page 2 of ~")) == Counter { number: 2 }
}

test "what isn't this page's counter" {
  text = each(
    "Continued on page 3",
    "see page 2",
    "Page 2 shows your fees",
    "Page is blank",
    "1",
    "- l -",
    "03/04/2026",
    "Page 8 of 3",
    "Page 0",
    "2 of 5 boxes arrived",
    "Balance sheet 2025",
    "03/2026",
  )
  expect read(Line(text)) is none
}

test "any counter reads back" (a: PageNumber, b: PageNumber) {
  (number, total) = (min(a, b), max(a, b))
  expect find([Line("Page 7"), Line("Page {number} of {total}")]) == Counter { number, total }
}

test "10 isn't a misreading of the word no" {
  expect read(Line("Page 10 of 10")) == Counter { number: 10, total: 10 }
}

// # is a number.
const other_uses: List<Text> = [
  "THIS PAGE IS LEFT BLANK",
  "Page Is Blank",
  "this page is",
  "Balance carried to next page  #.00",
  "From previous page #,210.00",
  "Total this page #",
  "Page  #.50",
  "Continued on next page   #",
  "Plywood sheet  #.00",
  "Plywood sheet   #   24.00",
  "Plywood sheet # £24.00",
  "Time sheet 03/04/2026",
  "Mr J Page   # High Street",
]

test "other uses of a counter's label neither give a counter nor hide one" (number: PageNumber) {
  line = Line(each(other_uses).replace("#", "{number}"))
  expect find([line]) is none
  for own in ["Page 2", "Acme Ltd Page 2 Invoice 17", "Statement page   2   Balance 5.00"] {
    expect find([line, Line(own)]) == Counter { number: 2 }
  }
}

test "other fields may run into a counter" {
  expect read(Line("Page 1 of 2/Ref 7")) == Counter { number: 1, total: 2 }
  expect read(Line("Statement Page   2 Account 5566")) == Counter { number: 2 }
}
