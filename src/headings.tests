import random
import ./picks { pick }
import ./printings { DayForm, any_day, heading, months, ruled, rulings }

test "a statement's heading" {
  page = each(
    "Northgate Bank\nStatement of account\nStatement date: 31 March 2026\nAccount no 20417733",
    "Page 1\nNorthgate Bank Statement\nAccount number   Date\n20417733   31/03/2026",
  )
  found = heading(page)
  expect found.statement_date?.day
    == if page.contains("Statement date") { found.date } else { none }
  expect Heading { ..found, statement_date: none } == Heading {
    sender: "Northgate Bank",
    kind: :statement,
    date: Date.of(2026, 3, 31),
    account: Identifier { characters: "20417733" },
  }
}

test "a letter's subject line is in its heading, and its body isn't" {
  top = "Müller & Söhne\n4 May 2026\nDear Ms Okafor,\n"
  expect heading("{top}Re: account 55501234").account == Identifier { characters: "55501234" }
  expect heading("{top}Thanks for writing.\nInvoice 17 was paid by account 55501234.")
    == Heading { sender: "Müller & Söhne", kind: :letter, date: Date.of(2026, 5, 4) }
}

test "a letter isn't dated by the statement in its subject line" {
  expect heading("Dear Ms Okafor,\nStatement date: 31 March 2026").date is none
}

test "a continuation page has no heading" {
  page = each(
    "Date   Description   Amount\n04 May  Standing order account 99887766  50.00",
    "and we enclose a statement of what is owed.\nThe invoice will follow next week.\nYours sincerely,",
    "Terms and Conditions\nGoods remain ours until they are paid for.",
    "Yours sincerely,\nJane Smith",
    "Copy Paper   12.00",
  )
  expect heading(page) == Heading {}
}

test "an address beside a balance doesn't end the heading" {
  expect heading("12 High Street   Opening balance 100.00\nAccount 20417733").account is not none
}

test "bank details at the foot of a short invoice aren't in its heading" {
  page = "Customer no 4410\nOak boards 70.00\nTotal 70.00\nSort code 20-11-05  Account 99887766"
  expect heading(page).account is none
  expect heading(page).customer == Identifier { characters: "4410" }
}

test "the ways to print a statement date" {
  page = each(
    "Staternent Datc: 3l Mareh 2O26",
    "Date: 2 April 2026\nStatementDate 31/03/26",
    "Previous statement date: 28 February 2026\nStatement date | 31 March 2026",
    "Due date   Statement date\n25 April 2026   31 March 2026",
    "Period   Statement date\n1 Mar 2026 to 30 Mar 2026   31 March 2026",
    "Due Date Account Number Statement Date\n25 April 2026 20417733 31 March 2026",
    "Dear Ms Okafor,\nStatement date: 31 March 2026",
  )
  expect heading(page).statement_date?.day == Date.of(2026, 3, 31)
}

test "other dates aren't the statement date" {
  label =
    each("Date:", "Invoice date:", "Statement\nDate:", "Next statement date:", "Statement dated")
  expect heading("{label} 31 March 2026").statement_date is none
  expect heading("Statement date\n03 March 2026  Fee  5.00").statement_date is none
  expect heading("Statement date:\nDue date: 25 April 2026").statement_date is none
}

test "a summary that starts with the statement date isn't a transaction" {
  found = heading("Statement date Account number Balance\n31 March 2026 20417733 1,200.00")
  expect found.statement_date?.day == Date.of(2026, 3, 31)
  expect found.account == Identifier { characters: "20417733" }
}

const range_labels: List<Text> = [
  "",
  "Period: ",
  "Period from ",
  "Statement period: ",
  "Statement period\n",
  "Date: ",
  "Statement date: ",
  "Statement of account ",
  "Invoice ",
]

test "a range gives the same heading whether or not its start has a year" (seed: u64) {
  var rng = random.new(seed)
  start = any_day(edit rng)
  end = Date.from_day_number(start.day_number() + rng.below(365))
  (form, label) = (each(DayForm.all), pick(edit rng, range_labels))
  rest = "{pick(edit rng, [" to ", " - ", " – ", " through "])}{form.in_full(end)}"
  short = heading("{label}{form.without_year(start)}{rest}")
  long = heading("{label}{form.in_full(start)}{rest}")

  if long.date is not none { expect long.date_range == Range { first: start, last: end } }

  // A year that isn't printed can't be misread, so the lookalikes differ.
  expect short.statement_date?.day == long.statement_date?.day
  expect Heading { ..short, statement_date: none } == Heading { ..long, statement_date: none }
}

test "a range with points isn't a transaction" {
  expect heading("{each("01.03", "01.03.")} - 31.03.2026").date == Date.of(2026, 3, 31)
}

// Each way to print a statement period. # is its range, and % an earlier one.
const period_layouts: List<Text> = [
  "Statement period: #",
  "Staternent Peri0d from # Page 1 of 2",
  "Previous statement period: %\nStatementPeriod | #",
  "Statement period\n#",
  "Last statement period   Statement period\n%   #",
  "Previous Period Account Number Statement Period Due Date\n% 20417733 # 5 May 2026",
  "| Statement period | Balance |\n| # | 1,200.00 |",
  "Statement period   Balance\n#   1,200.00",
]

test "a heading gives the last day of its statement period" (seed: u64) {
  var rng = random.new(seed)
  start = any_day(edit rng)
  end = Date.from_day_number(start.day_number() + rng.below(365))
  form = pick(edit rng, DayForm.all)
  first = if rng.below(2) == 0 { form.in_full(start) } else { form.without_year(start) }
  range = "{first}{pick(edit rng, [" to ", " - ", " through "])}{form.in_full(end)}"
  found = heading(each(period_layouts).replace("#", range).replace("%", "1 May to 31 May 2015"))
  expect found.period_end?.day == end and found.statement_date is none
  expect found.period == Range { first: start, last: end }
}

test "a period's last day is read without a whole range" {
  value = each(
    " ending 31 March 2026 - Page 1",
    " ended\n31 March 2026",
    ": 31 March 2026   Due 25 April 2026",
    " to 31 March 2026",
    ": 81 January 2026 to 31 March 2026",
    ": 1 March 2026 fo 31 March 2026",
    ": 1 March 2026   31 March 2026",
    ": 1 March 2026 until 31 March 2026",
    "   From: 1 March 2026   To: 31 March 2026",
    ": 1 March 2026\nto 31 March 2026",
  )
  expect heading("Statement period{value}").period_end?.day == Date.of(2026, 3, 31)
}

test "other periods, and a period's first day, aren't the statement period's end" {
  label = each("Period:", "Interest period:", "Next statement period:", "Prior statement period\n")
  expect heading("{label} 1 March to 31 March 2026").period_end is none
  value = each(
    "from 1 March 2026",
    "1 March 2026 to 81 March 2026",
    "1 March - 81 March 2026",
    "March 1 - 81, 2026",
    "changes to 31 March 2026",
  )
  expect heading("Statement period {value}").period_end is none
  expect heading("Statement period\n03 March 2026  Fee  5.00").period_end is none
}

test "a sheet's number isn't a letterhead" {
  expect heading("A/C 1234\n{each("Sheet 88", "SHEET NO. 90", "Sheet 2 of 3")}").sender is none
  name = each("Sheet Metal Works", "Acme Sheet Glass")
  expect heading("Sheet 88\n{name}").sender == name
}

const other_date_labels: List<Text> = [
  "Due date",
  "Date due",
  "Payment due date",
  "Delivery date",
  "Date of birth",
  "Previous statement date",
  "Next statement date",
  "Last invoice date",
  "Prior statement period",
  "Previous period",
  "Next closing date",
  "Previous closing date",
  "Maturity date",
  "Next review date",
  "NextRevlew Date",
  "Account open date",
]

test "another date neither dates a page nor hides its own, in any layout" {
  layout = each(
    "@: #",
    "@ #",
    "@   #",
    "@\n#",
    "@:\n#",
    "Branch   @\nLeeds   #",
    "Branch @\nLeeds   #",
    "Branch   @\n#",
    "| @ | # |",
    "Branch | @\nLeeds | #",
  )
  other = layout.replace("@", each(other_date_labels)).replace("#", "1 June 2026")
  expect heading(other).date is none
  for own in ["Date: ", "Statement period: 1 May to ", ""] {
    expect heading("{other}\n{own}31 May 2026").date == Date.of(2026, 5, 31)
  }
}

test "a title above a date isn't another date's label" {
  expect heading("{each("Payment Advice", "Next plc")}\n31 May 2026").date == Date.of(2026, 5, 31)
}

// Each has a row of labels and a row of values. # is a day, and _ a gap between columns.
const tables: List<Text> = [
  "Date_Details_Amount\n# Mar_Standing order account 99887766_5.00",
  "Date_Details_Amount\n#MAR26_Standing order account 99887766_5.00",
  "Date_Details_Account no_Balance\n#/03/2026_Rent_99887766_5.00",
  "Date_Account no_Amount\n#/03/2026_99887766_5.00",
  "Invoice No_Date_Amount\n10#_#/03/2026_5.00",
  "Type_Invoice date_Details_Amount\nSale_# March 2026_Invoice 10#_5.00",
]

test "a table of transactions gives no account, invoice number or date" {
  (labels, some(row)) = each(tables).cut('\n') else panic("no row")
  found = heading(ruled([labels, row.replace("#", "12"), row.replace("#", "24")], each(rulings)))
  expect found is Heading { account: none, reference: none, date: none, .. }
}

test "a summary's account is read, whatever its date and its sum are called" {
  date = each("Date", "Invoice date", "Statement date", "Due date")
  labels = "{date}_Account no_{each("Amount due", "Total", "Closing balance")}"
  expect heading(ruled([labels, "02/04/2026_OKA001_84.00"], each(rulings))).account
    == Identifier { characters: "OKA001" }
}

test "a period of whole months dates a page by its last day" (seed: u64) {
  var rng = random.new(seed)
  day = any_day(edit rng)
  (label, start) = (
    each("Period ", "Statement period: ", "Statement period\n", "| Period | "),
    each("", "January to ", "Jan 2019 - "),
  )
  found = heading("{label}{start}{months[day.month - 1]} {day.year}")
  expect found.date == day.year_month().last_day() and found.period_end is none
}

test "a period whose end was lost isn't dated by its first month" {
  expect heading("Period: {each("March 2026 to", "from March 2026", "March 20")}").date is none
}

test "a summary doesn't hide the account in it or below it" {
  rows = each(
    "Date_Invoice No_Total\n02/04/2026_1041_84.00\nAccount no: OKA001",
    "Payment due date_New balance\n02/04/2026_84.00\nAccount no: OKA001",
    "Date_Account no_Amount\n02/04/2026_OKA001_84.00",
    "Account no_Date_Balance\nOKA001_02/04/2026_84.00\nOKA002_02/04/2026_5.00",
  )
  expect heading(ruled(rows.lines().map(row => "{row}"), each(rulings))).account
    == Identifier { characters: "OKA001" }
}

test "a label that only has another event's word in it still dates the page" {
  label = each("Statement period to", "Invoice Date Due Date", "Date Order No")
  expect heading("{label}\n31 May 2026").date == Date.of(2026, 5, 31)
}

test "a misread 1 never gives another day" {
  (label, one, day) =
    (each("Date: ", "Statement date: ", "Statement date | "), each("l", "I", "|", "!"), each(0..=9))
  found = heading("{label}{one}{day} June 2026")
  expect found.date is none or found.date == Date.of(2026, 6, 10 + day)
  expect heading("Date |1{day} June 2026").date == Date.of(2026, 6, 10 + day)
}

test "a statement for a month has the heading of one with that period" (seed: u64) {
  var rng = random.new(seed)
  day = any_day(edit rng)
  month = "{each("", "Jan 2019 to ")}{months[day.month - 1]} {day.year}"
  for layout in ["@ #", "@: #   Page 1", "@\n#", "| @ | # |", "Previous @ #", "@ #\n4 May 2026"] {
    page = "First Bank\n{layout.replace("#", month)}"
    for title in ["Statement for", "STATEMENT FOR", "Staternent f0r"] {
      expect heading(page.replace("@", title)) == heading(page.replace("@", "Statement period"))
    }
  }
}

test "a month's statement dates a page in a title, but not in a sentence" {
  title = each("Your statement", "First Bank Business Account Statement", "Statement of account")
  expect heading("{title} for {each("", "the month of ")}March 2026").date == Date.of(2026, 3, 31)
  sentence = each(
    "We have enclosed the statement for March 2026",
    "your statement for March 2026.",
    "Statement for March 2026 was sent to you",
  )
  expect heading(sentence).date is none
}

test "a statement for a range of days has the heading of one with that period" (seed: u64) {
  var rng = random.new(seed)
  start = any_day(edit rng)
  end = Date.from_day_number(start.day_number() + rng.below(365))
  form = pick(edit rng, DayForm.all)
  first = each(form.in_full(start), form.without_year(start), "81 May")
  range = "{first}{pick(edit rng, [" to ", " - ", " through "])}{form.in_full(end)}"
  for layout in ["@ #", "@: #   Page 1", "@\n#", "| @ | # |", "@ #\n4 May 2026"] {
    page = "First Bank\nStatement\n{layout.replace("#", range)}"
    found = heading(page.replace("@", "Statement for"))
    expect found.period_end?.day == end and found == heading(page.replace("@", "Statement period"))
  }
}

test "only a range in a title gives a period" {
  title = each(
    "Statement of account for 1 March 2026\nto 31 March 2026",
    "Statement for l March to 3l March 2026 Page 1 of 2",
    "Your statement for 1 to 31 March 2026",
  )
  expect heading(title).period_end?.day == Date.of(2026, 3, 31)
  other = each(
    "We have enclosed the statement for 1 March to 31 March 2026",
    "Statement for 1 March to 31 March 2026 was sent to you",
    "Previous statement for 1 March to 31 March 2026",
    "Statement for 31 March 2026",
    "Statement for 20417733 - 31 March 2026",
    "Statement for Okafor - 31 March 2026",
  )
  expect heading(other) is Heading { date: none, period_end: none, .. }
}

fn ends(range: Range?) -> Text { range.map(days => "{days.first} {days.last}") else "none" }

test "a period's first day is read, however it's linked to the last" {
  value = each(
    ": 1 November 2025 fo 31 January 2026",
    ": 1 November 2025   31 January 2026",
    "   From: 1 November 2025   To: 31 January 2026",
    ": 1 November 2025\nto 31 January 2026",
    ": 11/01/2025 - 01/31/2026",
    ": 11/01/2025 until 01/31/2026",
    ": 2025-11-01 to 2026-01-31",
    ": November to January 2026",
    "\nNov 2025 - Jan 2026",
  )
  found = heading("Statement date: 2 February 2026\nStatement period{value}")
  expect ends(found.period) == "2025-11-01 2026-01-31" and found.date_range is none
  march = each("1 to 31 March 2026", "March 1 - 31, 2026", "March 2026")
  expect ends(heading("Statement period: {march}").period) == "2026-03-01 2026-03-31"
}

test "a period whose start is lost has no range" {
  start = each("81 January 2026 to", "31 February to", "to", "ending")
  expect heading("Statement period {start} 31 March 2026").period is none
}

test "a range that's no statement period is only kept if it dates the page" {
  range = each("1 January to 31 March 2026", "Period: 1/1/26 - 31/3/26", "Period Jan - Mar 2026")
  expect ends(heading(range).date_range) == "2026-01-01 2026-03-31"
  expect heading("{range}\nDate: 2 April 2026") is Heading { date_range: none, period: none, .. }
}

// # is the statement date, and % another day.
const statement_date_layouts: List<Text> = [
  "Statement date: #",
  "StaternentDate #",
  "Statement date\n#",
  "Print date: %   Statement date: #",
  "Print date Statement date\n% #",
  "Name Account no Statement date\nOkafor 20417733 #",
  "| Issued | Statement date |\n| % | # |",
]

test "no other date changes how a page with a statement date is dated" (seed: u64) {
  var rng = random.new(seed)
  (day, form) = (any_day(edit rng), pick(edit rng, DayForm.all))
  (own, other) = (form.in_full(day), form.in_full(any_day(edit rng)))
  field = each(statement_date_layouts).replace("#", own).replace("%", other)
  event = List.filled_by(1 + rng.below(8), _ => "{Char(u8('a' + rng.below(26)))}").join("")
  for label in ["{event} date: ", "Date\n", "Issued on ", "As at ", "Period: ", ""] {
    value = if rng.below(2) == 0 { other } else { "{other} to {own}" }
    for page in ["{label}{value}\n{field}", "{field}\n{label}{value}"] {
      found = heading(page)
      expect found.date == day and found.date_range is none
    }
  }
}

test "a letter keeps its own date beside a statement date" {
  expect heading("Date: 4 May 2026\nStatement date: 31 March 2026\nDear Ms Okafor,").date
    == Date.of(2026, 5, 4)
}

test "with no statement date, a closing, review or print date still dates a page" {
  label =
    each("Closing date:", "Review date:", "Print date:", "Next   Closing date", "Open Books  ")
  expect heading("{label} 4 May 2026").date == Date.of(2026, 5, 4)
}
