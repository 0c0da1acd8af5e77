import random
import ./headings { Heading }
import ./picks { pick }
import ./printings { DayForm, any_day, both_ends, heading }

fn differ(a: Str, b: Str) -> Bool {
  (some(first), some(second)) = (read(a, :day_first), read(b, :day_first)) else panic("unreadable")
  are_clearly_different(first, second)
}

test "the same day, or one lookalike digit, is no clear difference" {
  (a, b) = each(
    ("15 May 2026", "2026-05-15"),
    ("23 March 2026", "2B March 2026"),
    ("3 May to 2 June 2026", "8 May to 2 June 2026"),
    ("1st May 2026", "07 May 26"),
    ("15 May 2026", "15 May 2028"),
    ("15/05/2026", "15/06/2026"),
    ("15 May 2026", "15/06/2026"),
    ("03/10/2026", "03/16/2026"),  // The misread also swaps the day and the month.
    ("31/03/16", "31/03/76"),      // And here it changes the century.
  )
  expect not differ(a, b) and not differ(b, a)
}

test "any other difference is clear" {
  (a, b) = each(
    ("15 May 2026", "15 June 2026"),
    ("15 Sep 2026", "15 Aug 2026"),
    ("23 March 2026", "24 March 2026"),
    ("23 March 2026", "29 March 2026"),
    ("1 March 2026", "11 March 2026"),
    ("13/05/2026", "18/06/2026"),
    ("15 May 2026", "15 May 2027"),
  )
  expect differ(a, b) and differ(b, a)
}

test "no misread digit explains another month's name" {
  months = "Jan Feb Mar Apr May Jun Jul Aug Sep Oct Nov Dec".words().list()
  layout = each("8 % 2026", "% 28, 2026", "15-%-26")
  for a in months {
    for b in months {
      expect differ(layout.replace("%", a), layout.replace("%", b)) == (a != b)
    }
  }
}

test "the ways to print a statement date" {
  page = each(
    "Staternent Datc: 3l Mareh 2O26",
    "Date: 2 April 2026\nStatementDate 31/03/26",
    "Previous statement date: 28 February 2026\nStatement date | 31 March 2026",
    "Due date   Statement date\n25 April 2026   31 March 2026",
    "Period   Statement date\n1 Mar 2026 to 30 Mar 2026   31 March 2026",
    "Due Date Account Number Statement Date\n25 April 2026 20417733 31 March 2026",
    "Dear Ms Okafor,\nStatement date: 31 March 2026",
  )
  expect heading(page).statement_date?.day == Date.of(2026, 3, 31)
}

test "other dates aren't the statement date" {
  label =
    each("Date:", "Invoice date:", "Statement\nDate:", "Next statement date:", "Statement dated")
  expect heading("{label} 31 March 2026").statement_date is none
  expect heading("Statement date\n03 March 2026  Fee  5.00").statement_date is none
  expect heading("Statement date:\nDue date: 25 April 2026").statement_date is none
}

// Each way to print a statement period. # is its range, and % an earlier one.
const period_layouts: List<Text> = [
  "Statement period: #",
  "Staternent Peri0d from # Page 1 of 2",
  "Previous statement period: %\nStatementPeriod | #",
  "Statement period\n#",
  "Last statement period   Statement period\n%   #",
  "Previous Period Account Number Statement Period Due Date\n% 20417733 # 5 May 2026",
  "| Statement period | Balance |\n| # | 1,200.00 |",
  "Statement period   Balance\n#   1,200.00",
]

test "a heading gives the last day of its statement period" (seed: u64) {
  var rng = random.new(seed)
  start = any_day(edit rng)
  end = Date.from_day_number(start.day_number() + rng.below(365))
  form = pick(edit rng, DayForm.all)
  first = if rng.below(2) == 0 { form.in_full(start) } else { form.without_year(start) }
  range = "{first}{pick(edit rng, [" to ", " - ", " through "])}{form.in_full(end)}"
  found = heading(each(period_layouts).replace("#", range).replace("%", "1 May to 31 May 2015"))
  expect found.period_end?.day == end and found.statement_date is none
  expect found.period == Range { first: start, last: end }
}

test "a period's last day is read without a whole range" {
  value = each(
    " ending 31 March 2026 - Page 1",
    " ended\n31 March 2026",
    ": 31 March 2026   Due 25 April 2026",
    " to 31 March 2026",
    ": 81 January 2026 to 31 March 2026",
    ": 1 March 2026 fo 31 March 2026",
    ": 1 March 2026   31 March 2026",
    ": 1 March 2026 until 31 March 2026",
    "   From: 1 March 2026   To: 31 March 2026",
    ": 1 March 2026\nto 31 March 2026",
  )
  expect heading("Statement period{value}").period_end?.day == Date.of(2026, 3, 31)
}

test "other periods, and a period's first day, aren't the statement period's end" {
  label = each("Period:", "Interest period:", "Next statement period:", "Prior statement period\n")
  expect heading("{label} 1 March to 31 March 2026").period_end is none
  value = each(
    "from 1 March 2026",
    "1 March 2026 to 81 March 2026",
    "1 March - 81 March 2026",
    "March 1 - 81, 2026",
    "changes to 31 March 2026",
  )
  expect heading("Statement period {value}").period_end is none
  expect heading("Statement period\n03 March 2026  Fee  5.00").period_end is none
}

test "a statement for a range of days has the heading of one with that period" (seed: u64) {
  var rng = random.new(seed)
  start = any_day(edit rng)
  end = Date.from_day_number(start.day_number() + rng.below(365))
  form = pick(edit rng, DayForm.all)
  first = each(form.in_full(start), form.without_year(start), "81 May")
  range = "{first}{pick(edit rng, [" to ", " - ", " through "])}{form.in_full(end)}"
  for layout in ["@ #", "@: #   Page 1", "@\n#", "| @ | # |", "@ #\n4 May 2026"] {
    page = "First Bank\nStatement\n{layout.replace("#", range)}"
    found = heading(page.replace("@", "Statement for"))
    expect found.period_end?.day == end and found == heading(page.replace("@", "Statement period"))
  }
}

test "only a range in a title gives a period" {
  title = each(
    "Statement of account for 1 March 2026\nto 31 March 2026",
    "Statement for l March to 3l March 2026 Page 1 of 2",
    "Your statement for 1 to 31 March 2026",
  )
  expect heading(title).period_end?.day == Date.of(2026, 3, 31)
  other = each(
    "We have enclosed the statement for 1 March to 31 March 2026",
    "Statement for 1 March to 31 March 2026 was sent to you",
    "Previous statement for 1 March to 31 March 2026",
    "Statement for 31 March 2026",
    "Statement for 20417733 - 31 March 2026",
    "Statement for Okafor - 31 March 2026",
  )
  expect heading(other) is Heading { date: none, period_end: none, .. }
}

test "a period's first day is read, however it's linked to the last" {
  value = each(
    ": 1 November 2025 fo 31 January 2026",
    ": 1 November 2025   31 January 2026",
    "   From: 1 November 2025   To: 31 January 2026",
    ": 1 November 2025\nto 31 January 2026",
    ": 11/01/2025 - 01/31/2026",
    ": 11/01/2025 until 01/31/2026",
    ": 2025-11-01 to 2026-01-31",
    ": November to January 2026",
    "\nNov 2025 - Jan 2026",
  )
  found = heading("Statement date: 2 February 2026\nStatement period{value}")
  expect both_ends(found.period) == "2025-11-01 2026-01-31" and found.date_range is none
  march = each("1 to 31 March 2026", "March 1 - 31, 2026", "March 2026")
  expect both_ends(heading("Statement period: {march}").period) == "2026-03-01 2026-03-31"
}

test "a period whose start is lost has no range" {
  start = each("81 January 2026 to", "31 February to", "to", "ending")
  expect heading("Statement period {start} 31 March 2026").period is none
}
