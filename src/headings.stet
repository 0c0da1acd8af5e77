// What the top of a page says about its document.
import time { Date }
import unicode
import ./account_forms
import ./account_numbers
import ./account_rows
import ./amounts
import ./columns
import ./counters
import ./dates { Range }
import ./identifiers { Identifier }
import ./label_rows
import ./lines { Line, is_prose }
import ./number_labels
import ./page_dates
import ./references
import ./stacked_fields
import ./statement_dates { StatementDate }

pub table Kind | title: Str {
  statement    | "statement"
  invoice      | "invoice"
  credit_note  | "credit note"
  receipt      | "receipt"
  letter       | "letter"
}

pub data Heading {
  sender: Text? = none,
  kind: Kind? = none,
  date: Date? = none,
  date_range: Range? = none,  // the range that gives it that date
  statement_date: StatementDate? = none,
  period_end: StatementDate? = none,  // the last day of its statement period
  period: Range? = none,              // all of that period, or one of whole months
  account: Identifier? = none,
  customer: Identifier? = none,
  has_customer_first: Bool = false,  // it's named for that, and not for an IBAN, card or policy
  reference: Identifier? = none,     // such as an invoice number
}

// The number that a document is filed under.
pub fn Heading.filing_number(self) -> Identifier? {
  if @has_customer_first { @customer } else { @account else @customer }
}

// Fills in what this heading lacks from a later page's.
pub fn Heading.completed_by(take self, later: Heading) -> Heading {
  Heading {
    sender: @sender else later.sender,
    kind: @kind else later.kind,
    date: @date else later.date,
    date_range: if @date is none { later.date_range } else { @date_range },
    statement_date: @statement_date else later.statement_date,
    period_end: @period_end else later.period_end,
    period: @period else later.period,
    has_customer_first: if @account is none {
      later.has_customer_first
    } else {
      @has_customer_first
    },
    account: @account else later.account,
    customer: @customer else later.customer,
    reference: @reference else later.reference,
  }
}

// This leaves room for a letterhead and two addresses.
const max_heading_lines = 25
const max_letterhead_lines = 3

pub fn read(page: [Line], order: dates.Order) -> Heading {
  top = page.first_items(max_heading_lines)
  heading = top[..heading_size(top)]
  greeting = heading.find_where(is_greeting)

  // A letter's subject line comes just below its greeting. The rest is its body.
  above_body = heading.first_items(greeting.map(at => at + 2) else heading.size)
  above_greeting = heading[..(greeting else heading.size)]
  fields =
    stacked_fields.lines_of(stacked_fields.list(above_greeting, columns.at_gaps_and_clear_bars))
  numbers = account_numbers.choose(above_body, fields, greeting: above_body[above_greeting.size..])
  dated = page_dates.choose(above_body, fields, is_letter: greeting is not none, order)
  Heading {
    sender: find_letterhead(above_greeting),
    kind: above_greeting.filter_map(read_title).first() else greeting.map(_ => Kind.letter),
    date: dated.date,
    date_range: dated.date_range,
    statement_date: dated.statement_date,
    period_end: dated.period_end,
    period: dated.period,
    account: numbers.account,
    customer: numbers.customer,
    has_customer_first: numbers.has_customer_first,
    reference: references.find(fields),
  }
}

const total_labels: List<Text> = ["total", "subtotal"]

// Below an invoice's items and total, an account is the one to pay into.
fn heading_size(top: [Line]) -> Size {
  var has_items = false
  for at, line in top {
    if not has_amount(top, at) { continue }
    is_total = has_items and line.starts_with(total_labels)
    if is_total or is_transaction(top, at) { return at }
    has_items = true
  }

  top.size
}

// The account under its label may only look like one.
fn has_amount(top: [Line], at: Size) -> Bool {
  sums = top[at].plain.words().filter(word => amounts.read_prefix(word) is not none)
  [only] = sums else return not sums.is_empty()
  account = account_rows.find(top, at) else return true
  not account_forms.is_dotted_form(only, account_numbers.find_in_row(account))
}

// A row of a statement has a date, and may name other people's accounts and invoices.
fn is_transaction(top: [Line], at: Size) -> Bool {
  row = top[at].without_edge()
  if top.get(at - 1) is some(above) and not label_rows.has_number(above) {
    (labels, next) = (above.without_edge(), top.get(at + 1)?.without_edge() else Line(""))
    is_list = has_dated_row(labels, row) and has_dated_row(labels, next)
    if is_list and not labels.has(number_labels.account_number) { return true }
    if is_summary(labels, next) { return false }
  }

  // The start of "01.03 - 31.03.2026" only looks like an amount.
  dates.starts_with_day(row.plain) and not dates.is_range(row.plain)
}

// Whether the row has a date under a label that asks for one, after its first column.
fn has_dated_row(labels: Line, row: Line) -> Bool {
  cells = label_rows.cells(labels, row)
  cells.find_where(cell => cell.label.has(["date"])) is some(at)
    and at > 0
    and dates.starts_with_day(cells[at].value.plain)
    and amounts.first_in(cells[at].value.plain) is none
}

// The values below "Statement date  Balance" or "Date  Account no  Amount due" only look like a
// transaction. `next` is the line below the values.
fn is_summary(labels: Line, next: Line) -> Bool {
  if labels.starts_with(statement_dates.labels) { return labels.has(["account", "balance"]) }
  if not labels.has(["date"]) or labels.has(transaction_labels) { return false }
  (has_account, has_total) =
    (labels.has(number_labels.account_number), labels.has(["total", "due"]))
  if dates.starts_with_day(next.plain) {
    has_account and has_total
  } else {
    has_account or has_total
  }
}

const transaction_labels: List<Text> = [
  "description", "details", "particulars", "payee", "transaction",
]

const greetings: List<Text> = ["dear", "to whom it may concern"]

pub fn is_greeting(line: Line) -> Bool { line.starts_with(greetings) }

const sign_offs: List<Text> = [
  "yours sincerely", "yours faithfully", "yours truly", "sincerely", "regards", "kind regards",
  "best regards", "best wishes",
]

pub fn is_sign_off(line: Line) -> Bool {
  lines.strip_label(line.plain, sign_offs) is some(rest) and not is_prose(rest)
}

fn read_title(line: Line) -> Kind? {
  for column in columns.at_gaps(line) {
    for kind in Kind.all {
      found = column.find([kind.title]).first() else continue
      words = found.before.words().list()
      is_capitalized = column.plain[found.before.size] is not 'a'..='z' or not words.is_empty()
      is_short = words.size <= 2 and words.all(word => word[0] is 'A'..='Z')
      if is_capitalized and is_short and not is_prose(found.after) { return kind }
    }
  }

  none
}

// Words that begin a field, a title or a table's header. A name ends where one of them starts.
const field_words: List<Text> = [
  "account", "acct", "a/c", "iban", "sort code", "statement", "tax invoice", "invoice",
  "credit note", "receipt", "page", "date", "period", "description", "details", "item", "qty",
  "amount", "balance", "opening", "closing", "previous", "brought", "carried", "total", "subtotal",
  "continued", "terms", "important", "transactions", "summary", "bill to", "customer", "your",
  "thank you",
] + number_labels.account_number

// Below one of these, a name is the account's and not the sender's.
const name_labels: List<Text> = ["name", "holder", "type"]

fn find_letterhead(heading: [Line]) -> Text? {
  for at, line in heading.first_items(max_letterhead_lines) {
    if amounts.first_in(line.plain) is not none or is_sign_off(line) { break }
    if account_rows.find(heading, at) is not none and heading[at - 1].has(name_labels) { continue }
    if read_letterhead(line) is some(name) { return name }
    if is_prose(line.plain) { break }
  }

  read_short_letterhead(try heading.first())
}

// Reads "B&Q", "O2" or "eBay". It may be a speck, so it's only used if there's no other letterhead.
fn read_short_letterhead(line: Line) -> Text? {
  characters = line.text.char_list()
  is_name = 2 <= characters.size <= 4
    and characters.all(character => unicode.is_letter(character) or character is '0'..='9' | '&')
    and characters.any(unicode.is_upper)
  if is_name { line.text } else { none }
}

// A letterhead is a short name in capitals or title case, in a line's first column.
fn read_letterhead(line: Line) -> Text? {
  column = try columns.at_gaps(line).first()
  if counters.starts_with_sheet_number(column) { return none }
  size = column.find(field_words).first()?.before.size else column.plain.size
  if column.plain.get(size) is some('a'..='z') { return none }
  var printed = ""
  for character in column.text.char_list()[..size] { printed.push_char(character) }

  name = unicode.trim_where(
    printed,
    character => not unicode.is_letter(character) and not character.is_digit(),
  )
  words = name.words().list()
  characters = name.char_list()
  letters = characters.count(unicode.is_letter)
  is_name = letters >= 3
    and letters > 2 * characters.count(unicode.is_digit)
    and words.size <= 8
    and not starts_in_lower_case(name)
    and words.count(starts_in_lower_case) * 2 <= words.size
    and not name.has(':')
    and not dates.is_range(Line(name).plain)
  if is_name { name } else { none }
}

fn starts_in_lower_case(word: Str) -> Bool {
  word.decode_char(0) is some((first, _)) and unicode.is_lower(first)
}
