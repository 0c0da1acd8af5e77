// Accounts that money is paid to or from. A heading may print one, but it isn't the page's own.
import ./account_numbers
import ./columns
import ./identifiers { Identifier }
import ./label_rows
import ./lines { Found, Line }
import ./number_labels
import ./sort_codes
import ./stacked_fields

const payee_words: List<Text> = ["payee", "beneficiary"]

// After one of these, or in a column about a payment, the account is somebody else's.
const other_party_words: List<Text> = ["to", "from", "into", "our"] + payee_words

const payment_phrases: List<Text> = [
  "transfer to", "transfer from", "payment to", "pay to", "payable to", "remit to",
]

// Where a number is some way from its label, these show a payment too.
const all_payment_phrases: List<Text> =
  payment_phrases + ["paid to", "paid into", "paid from", "pay into", "pay from", "payment from"]

// Whether the words right before a label make its number somebody else's.
pub fn is_paid_to_or_from(found: Found) -> Bool { is_other_party(found) or is_debited(found) }

fn is_other_party(found: Found) -> Bool { ends_with_other_party(found.before.trim_suffix(" ")) }

pub fn ends_with_other_party(text: Str) -> Bool {
  lines.ends_with_word(text, other_party_words) and not ends_with_addressee_label(text)
}

const addressee_labels: List<Text> = ["invoice to", "bill to"]

// "Invoice to" is just the label of an address, unless it's part of a sentence.
fn ends_with_addressee_label(text: Str) -> Bool {
  row = columns.at_gaps_and_clear_bars(Line(text.last_bytes(number_labels.max_context_bytes)))
  column = row.last() else return false
  column.is_label(addressee_labels) and column.plain[0] is not 'i' | 'b'
}

const direct_debit: List<Text> = ["direct debit"]

const payment_methods: List<Text> = [
  "by direct debit",
  "method: direct debit",
  "payment: direct debit",
  "terms: direct debit",
]

// As "Direct Debit account" is. In "Paid by Direct Debit Account no", two fields ran together.
pub fn is_debited(found: Found) -> Bool {
  found.follows_phrase(direct_debit)
    and not (found.follows_phrase(payment_methods)
      and found.label[0] == 'A'
      and number_labels.is_full(found))
}

// As in "Transfer to savings account", where the phrase is earlier in the label's column.
pub fn is_about_a_payment(found: Found) -> Bool {
  Line(columns.before_label(found, number_labels.max_context_bytes)).has(payment_phrases)
}

// Whether a row of labels, or the values below it, speak of a payee or a payment.
pub fn is_payment_row(labels: Line, values: Line) -> Bool {
  labels.has(all_payment_phrases + payee_words)
    or names_other_account(labels)
    or values.has(all_payment_phrases)
    or names_other_account(values)
}

// As "Paid to Bell" does, where a product's name might be.
pub fn describes_a_payment(words: Line) -> Bool {
  words.has(all_payment_phrases)
    or words.starts_with(other_party_words)
    or lines.ends_with_word(words.plain, other_party_words)
    or names_other_account(words)
}

fn names_other_account(line: Line) -> Bool { line.find(number_labels.account).any(is_other_party) }

pub fn names_debited_account(line: Line) -> Bool {
  line.find(number_labels.account).any(is_debited)
}

// As "Please make payment to:" does, above a table of bank details.
pub fn introduces_a_payee(line: Line) -> Bool {
  line.find(all_payment_phrases + payee_words).any(found => found.value().is_empty())
}

const requests_to_pay: List<Text> = ["pay to", "pay into", "payment to", "payable to", "remit to"]

// The same, where a name or another column may follow. With a number, it's a payment that was made.
pub fn asks_for_payment(line: Line) -> Bool {
  introduces_a_payee(line)
    or columns.at_gaps_and_clear_bars(line)
      .any(column => column.has(requests_to_pay) and not label_rows.has_number(column))
}

const max_payee_lines = 3

// Empties the lines that have a payee's account. That's the one nearest to a sort code, where both
// are just below a request to pay. It may be printed again further down, as an IBAN.
pub fn without_bank_details(heading: [Line]) -> List<Line> {
  places = List.filled_by(heading.size, at => at)
  codes = places.filter(at => sort_codes.has_sort_code(heading[at]))
  requests = places.filter(at => {
    codes.any(code => at < code <= at + max_payee_lines) and asks_for_payment(heading[at])
  })

  var kept = copy heading
  if requests.is_empty() { return kept }
  accounts = List.filled_by(heading.size, at => bank_account_at(heading, at))
  for request in requests {
    start = request + 1
    details = accounts[start..].first_items(max_payee_lines)
    payees = codes
      .filter(code => start <= code < start + details.size)
      .flat_map(code => nearest(details, code - start))
    for at in start..heading.size {
      account = accounts[at] else continue
      if payees.any(payee => identifiers.compare(payee, account) is not :clearly_different) {
        kept[at] = Line("")
      }
    }
  }

  kept
}

// The account whose number is on this line, unless it's called the client's.
fn bank_account_at(heading: [Line], at: Size) -> Identifier? {
  // The line above may have its label, unless that's the request or has an account of its own.
  has_label_above = at > 0
    and not asks_for_payment(heading[at - 1])
    and account_numbers.find_bank_account([:line(heading[at - 1])]) is none
  place = heading[if has_label_above { at - 1 } else { at }..at + 1]
  if place.any(line => line.has(["your account"])) { return none }
  account_numbers.find_bank_account(stacked_fields.list(place, columns.at_gaps))
}

// There may be one on each side.
fn nearest(accounts: [Identifier?], at: Size) -> List<Identifier> {
  for distance in 0..accounts.size {
    found = [at - distance, at + distance].filter_map(other => try accounts.get(other))
    if not found.is_empty() { return found }
  }

  []
}
