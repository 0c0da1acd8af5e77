import random
import ./headings { Heading }
import ./picks { pick }
import ./printings { DayForm, any_day, both_ends, date_in, heading, months }

// # is the statement date, and % another day.
const statement_date_layouts: List<Text> = [
  "Statement date: #",
  "StaternentDate #",
  "Statement date\n#",
  "Print date: %   Statement date: #",
  "Print date Statement date\n% #",
  "Name Account no Statement date\nOkafor 20417733 #",
  "| Issued | Statement date |\n| % | # |",
]

test "no other date changes how a page with a statement date is dated" (seed: u64) {
  var rng = random.new(seed)
  (day, form) = (any_day(edit rng), pick(edit rng, DayForm.all))
  (own, other) = (form.in_full(day), form.in_full(any_day(edit rng)))
  field = each(statement_date_layouts).replace("#", own).replace("%", other)
  event = List.filled_by(1 + rng.below(8), _ => "{Char(u8('a' + rng.below(26)))}").join("")
  for label in ["{event} date: ", "Date\n", "Issued on ", "As at ", "Period: ", ""] {
    value = if rng.below(2) == 0 { other } else { "{other} to {own}" }
    for page in ["{label}{value}\n{field}", "{field}\n{label}{value}"] {
      found = heading(page)
      expect found.date == day and found.date_range is none
    }
  }
}

test "a letter isn't dated by the statement in its subject line" {
  expect heading("Dear Ms Okafor,\nStatement date: 31 March 2026").date is none
}

test "a letter keeps its own date beside a statement date" {
  expect heading("Date: 4 May 2026\nStatement date: 31 March 2026\nDear Ms Okafor,").date
    == Date.of(2026, 5, 4)
}

test "with no statement date, a closing, review or print date still dates a page" {
  label =
    each("Closing date:", "Review date:", "Print date:", "Next   Closing date", "Open Books  ")
  expect heading("{label} 4 May 2026").date == Date.of(2026, 5, 4)
}

test "each label of a document's date" {
  label = each("Date", "Date of issue", "Date issued", "Issued on", "Issued", "As of", "As at")
  expect date_in("{label} 4 May 2026") == "2026-05-04"
}

test "each label of another event's date" {
  event = each(
    "Due",
    "Payment",
    "Delivery",
    "Ship",
    "Order",
    "Start",
    "Opening",
    "Expiry",
    "Renewal",
    "Birth",
    "Value",
    "Balance",
  )
  expect date_in("{event} date: 1 June 2026\nDate: 4 May 2026") == "2026-05-04"
}

test "the document's own date is chosen" {
  expect date_in("Due date: 1 June 2026   Invoice date: 2 May 2026") == "2026-05-02"
  expect date_in("Period: 1 May 2026 to 31 May 2026") == "2026-05-31"
  expect date_in("Acme   05/01/2026 - 05/31/2026") == "2026-05-31"
}

test "what isn't the document's date" {
  expect date_in(
    each("We met on 4 May 2026", "Due date:   1 June 2026", "31/02/2026", "20-11-05", "12 10 2026")
  ) == "none"
}

const other_date_labels: List<Text> = [
  "Due date",
  "Date due",
  "Payment due date",
  "Delivery date",
  "Date of birth",
  "Previous statement date",
  "Next statement date",
  "Last invoice date",
  "Prior statement period",
  "Previous period",
  "Next closing date",
  "Previous closing date",
  "Maturity date",
  "Next review date",
  "NextRevlew Date",
  "Account open date",
]

test "another date neither dates a page nor hides its own, in any layout" {
  layout = each(
    "@: #",
    "@ #",
    "@   #",
    "@\n#",
    "@:\n#",
    "Branch   @\nLeeds   #",
    "Branch @\nLeeds   #",
    "Branch   @\n#",
    "| @ | # |",
    "Branch | @\nLeeds | #",
  )
  other = layout.replace("@", each(other_date_labels)).replace("#", "1 June 2026")
  expect heading(other).date is none
  for own in ["Date: ", "Statement period: 1 May to ", ""] {
    expect heading("{other}\n{own}31 May 2026").date == Date.of(2026, 5, 31)
  }
}

test "a title above a date isn't another date's label" {
  expect heading("{each("Payment Advice", "Next plc")}\n31 May 2026").date == Date.of(2026, 5, 31)
}

test "a label that only has another event's word in it still dates the page" {
  label = each("Statement period to", "Invoice Date Due Date", "Date Order No")
  expect heading("{label}\n31 May 2026").date == Date.of(2026, 5, 31)
}

test "a misread 1 never gives another day" {
  (label, one, day) =
    (each("Date: ", "Statement date: ", "Statement date | "), each("l", "I", "|", "!"), each(0..=9))
  found = heading("{label}{one}{day} June 2026")
  expect found.date is none or found.date == Date.of(2026, 6, 10 + day)
  expect heading("Date |1{day} June 2026").date == Date.of(2026, 6, 10 + day)
}

const range_labels: List<Text> = [
  "",
  "Period: ",
  "Period from ",
  "Statement period: ",
  "Statement period\n",
  "Date: ",
  "Statement date: ",
  "Statement of account ",
  "Invoice ",
]

test "a range gives the same heading whether or not its start has a year" (seed: u64) {
  var rng = random.new(seed)
  start = any_day(edit rng)
  end = Date.from_day_number(start.day_number() + rng.below(365))
  (form, label) = (each(DayForm.all), pick(edit rng, range_labels))
  rest = "{pick(edit rng, [" to ", " - ", " – ", " through "])}{form.in_full(end)}"
  short = heading("{label}{form.without_year(start)}{rest}")
  long = heading("{label}{form.in_full(start)}{rest}")

  if long.date is not none { expect long.date_range == Range { first: start, last: end } }

  // A year that isn't printed can't be misread, so the lookalikes differ.
  expect short.statement_date?.day == long.statement_date?.day
  expect Heading { ..short, statement_date: none } == Heading { ..long, statement_date: none }
}

test "a range that's no statement period is only kept if it dates the page" {
  range = each("1 January to 31 March 2026", "Period: 1/1/26 - 31/3/26", "Period Jan - Mar 2026")
  expect both_ends(heading(range).date_range) == "2026-01-01 2026-03-31"
  expect heading("{range}\nDate: 2 April 2026") is Heading { date_range: none, period: none, .. }
}

test "a period of whole months dates a page by its last day" (seed: u64) {
  var rng = random.new(seed)
  day = any_day(edit rng)
  (label, start) = (
    each("Period ", "Statement period: ", "Statement period\n", "| Period | "),
    each("", "January to ", "Jan 2019 - "),
  )
  found = heading("{label}{start}{months[day.month - 1]} {day.year}")
  expect found.date == day.year_month().last_day() and found.period_end is none
}

test "a period whose end was lost isn't dated by its first month" {
  expect heading("Period: {each("March 2026 to", "from March 2026", "March 20")}").date is none
}

test "a statement for a month has the heading of one with that period" (seed: u64) {
  var rng = random.new(seed)
  day = any_day(edit rng)
  month = "{each("", "Jan 2019 to ")}{months[day.month - 1]} {day.year}"
  for layout in ["@ #", "@: #   Page 1", "@\n#", "| @ | # |", "Previous @ #", "@ #\n4 May 2026"] {
    page = "First Bank\n{layout.replace("#", month)}"
    for title in ["Statement for", "STATEMENT FOR", "Staternent f0r"] {
      expect heading(page.replace("@", title)) == heading(page.replace("@", "Statement period"))
    }
  }
}

test "a month's statement dates a page in a title, but not in a sentence" {
  title = each("Your statement", "First Bank Business Account Statement", "Statement of account")
  expect heading("{title} for {each("", "the month of ")}March 2026").date == Date.of(2026, 3, 31)
  sentence = each(
    "We have enclosed the statement for March 2026",
    "your statement for March 2026.",
    "Statement for March 2026 was sent to you",
  )
  expect heading(sentence).date is none
}
