import ./printings { date_in }

test "the usual ways to print a date, misread or not" {
  text = each(
    "2026-03-31",
    "31/03/2026",
    "3/31/26",
    "31.03.2026",
    "31st March 2026",
    "Mar. 31, 2026",
    "31-MAR-26",
    "3l Mareh 2O26",
  )
  expect date_in(text) == "2026-03-31"
  expect date_in("Statement date: {text} Page 1") == "2026-03-31"
}

test "every month, in full and in short" {
  month = each(1..=12)
  name = month_names[month - 1]
  expect date_in("5 {name.first_bytes(each(3, 9))} 2026") == "2026-{month.zero_pad(2)}-05"
}

test "a date that's valid both ways follows the order given" {
  expect date_in("03/04/2026") == "2026-04-03"
  expect date_in("03/04/2026", :month_first) == "2026-03-04"
}

test "a range's start may leave out what its end says" {
  range = each(
    "1 March to 31 March 2026",
    "1 Mar.-31 Mar. 26",
    "l Mareh t0 3l Mareh 2O26",
    "1st April to 31st March 2026",
    "03/01-03/31/2026",
    "1 to 31 March 2026",
    "1-31 March 2026",
    "March 1 - 31, 2026",
    "01-Mar-26 - 31-Mar-26",
    "Mar-01-26 - Mar-31-26",
  )
  expect date_in("{each("", "Period: ")}{range}") == "2026-03-31"
}
