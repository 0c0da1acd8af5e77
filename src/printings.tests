// The ways that a heading prints its fields, for the tests that read headings.
import random
import time { Date }
import ./dates { Range }
import ./headings { Heading }
import ./identifiers { Identifier }
import ./lines

pub fn heading(page: Str) -> Heading { headings.read(lines.read(page), :day_first) }

pub fn account_of(page: Str) -> Identifier? { heading(page).account }

pub table AccountForm | text: Str        | characters: Str | is_masked: Bool {
  unbroken            | "20417733"       | "20417733"      | false
  in_groups           | "2041 7733"      | "20417733"      | false
  long_group          | "2041 773301"    | "2041773301"    | false
  misread             | "2O4l-7733"      | "20417733"      | false
  misread_groups      | "2O4l 7733"      | "20417733"      | false
  bracketed           | "(20417733)"     | "20417733"      | false
  code                | "OKA001"         | "OKA001"        | false
  name_code           | "ACME1"          | "ACME1"         | false
  long_name           | "OKAFOR-01"      | "OKAFOR01"      | false
  hyphenated          | "KT-4410-A"      | "KT4410A"       | false
  prefixed            | "KT 441099"      | "KT441099"      | false
  product             | "ISA 20417733"   | "20417733"      | false
  starred             | "****7733"       | "7733"          | true
  crossed             | "XXXX7733"       | "7733"          | true
  crossed_group       | "XXXX 417733"    | "417733"        | true
  ending              | "ending in 7733" | "7733"          | true
}

pub fn AccountForm.identifier(self) -> Identifier {
  Identifier { characters: @characters, is_masked: @is_masked }
}

// A product's name is only left out below a label, or after a bare "Account:".
pub const labeled_forms: List<AccountForm> = AccountForm.all.filter(form => form is not :product)

pub type EightDigits = Int where 10_000_000 <= it <= 99_999_999

// What may be printed beside an account.
pub table OtherField | label: Str         | value: Str {
  routing            | "Routing number"   | "021000021"
  branch             | "Sortcode"         | "401122"
  sort_code          | "Sort code"        | "40-11-22"
  iban               | "IBAN"             | "GB29 NWBK 6016 1399 8877 66"
  card               | "Card number"      | "****1234"
  customer           | "Customer no"      | "556677"
  phone              | "Phone"            | "03457404404"
  tax                | "VAT no"           | "123456789"
  order              | "Order no"         | "PO-8841"
  holder             | "Account name"     | "Okafor Joinery"
  currency           | "Currency"         | "GBP"
  balance            | "Balance"          | "123456.00"
  sheet              | "Sheet"            | "41"
  invoice            | "Invoice No"       | "100245"
  date               | "Date"             | "31/03/2026"
  statement_date     | "Statement date"   | "31 March 2026"
  period             | "Statement period" | "1 March to 31 March 2026"
}

// None of these is an account or stands in for one.
pub type Neighbor = OtherField
  where it is :routing | :invoice | :branch | :sort_code | :holder | :date

pub type Neighbors = List<Neighbor> where it.size <= 3

// The edge of a row, and the gap between its columns.
pub const rulings: List<(Text, Text)> = [("", "   "), ("", "\t"), ("", " | "), ("| ", " | ")]

pub fn ruled(rows: [Text], ruling: (Text, Text)) -> Text {
  rows.map(row => "{ruling.0}{row.replace("_", ruling.1)} {ruling.0}").join("\n")
}

// Each way to print a day, and what its year adds. @ is the day, % the month's name, & its short
// name, and # its number.
pub table DayForm | layout: Str | before_year: Str {
  spelled         | "@ %"       | " "
  month_first     | "&. @"      | ", "
  hyphenated      | "@-&"       | "-"
  numeric         | "@/#"       | "/"
}

pub const months: List<Text> = [
  "January", "February", "March", "April", "May", "June", "July", "August", "September", "October",
  "November", "December",
]

pub fn DayForm.without_year(self, date: Date) -> Text {
  month = months[date.month - 1]
  @layout
    .replace("@", "{date.day}")
    .replace("%", month)
    .replace("&", month.first_bytes(3))
    .replace("#", "{date.month}")
}

pub fn DayForm.in_full(self, date: Date) -> Text {
  "{@without_year(date)}{@before_year}{date.year}"
}

// From 2019 to 2027.
pub fn any_day(edit rng: random.Rng) -> Date { Date.from_day_number(18_000 + rng.below(3000)) }

pub fn both_ends(range: Range?) -> Text {
  range.map(days => "{days.first} {days.last}") else "none"
}

pub fn date_in(page: Str, order: dates.Order = :day_first) -> Text {
  headings.read(lines.read(page), order).date.map(day => "{day}") else "none"
}
