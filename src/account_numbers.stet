// Which of a heading's numbers is its page's account.
import ./account_forms
import ./account_rows { RowAccount }
import ./candidates { Candidate }
import ./columns
import ./identifiers { Identifier }
import ./lines { Found, Line }
import ./number_labels
import ./payees
import ./printed_numbers
import ./stacked_fields

pub data Numbers {
  account: Identifier?,
  customer: Identifier?,
  has_customer_first: Bool = false,  // the account is only a stand-in, below the customer number
}

// A page's account is the first of these that it has:
// 1. A number with an account's label, the best by `candidates.Standing`.
// 2. A stand-in, which is an IBAN or a card or policy number.
// 3. A card or policy number that's only in `fields`.
// 4. What's likely a house number, unless there's a customer number to go by.
//
// `fields` has the lines above any greeting, with their stacked fields, and `greeting` has the rest
// of the heading.
pub fn choose(heading: [Line], fields: [Line], greeting: [Line]) -> Numbers {
  own_fields = stacked_fields.list(payees.without_bank_details(heading), columns.at_gaps)
  customer = find_customer(fields) else find_customer(greeting)
  labeled = find_labeled(own_fields)
  if unless_house_number(labeled) is some(account) { return Numbers { account, customer } }

  own_lines = stacked_fields.lines_of(own_fields)
  if find_stand_in(own_lines, number_labels.stand_in) is some(account) {
    has_customer_first = customer is not none
      and find_stand_in(own_lines, number_labels.stand_in + number_labels.customer) != account
    return Numbers { account, customer, has_customer_first }
  }

  // `own_fields` pairs no columns between bars, since a payee's row may be ruled that way, and
  // lacks the lines with a payee's account. So a card in such a row or line is still to be found.
  if find_stand_in(fields, number_labels.card) is some(account) {
    return Numbers { account, customer }
  }

  Numbers { account: if customer is none { labeled?.number } else { none }, customer }
}

// The same order for an account that money may be paid into, which no card or policy number is.
pub fn find_bank_account(take fields: List<stacked_fields.Field>) -> Identifier? {
  labeled = find_labeled(fields)
  unless_house_number(labeled)
    else find_stand_in(stacked_fields.lines_of(fields), ["iban"])
    else labeled?.number
}

// The first two steps of that order, for a row's account by itself.
pub fn find_in_row(row: RowAccount) -> Identifier? {
  unless_house_number(row.candidate) else find_stand_in([row.field], number_labels.stand_in)
}

fn find_labeled(fields: [stacked_fields.Field]) -> Candidate? {
  candidates.best(fields, field => match field {
    :line(line) => candidates.account_in(line)
    :row_account(row) => row.candidate
  })
}

fn unless_house_number(labeled: Candidate?) -> Identifier? {
  if labeled?.standing == :likely_house_number { none } else { labeled?.number }
}

fn find_stand_in(fields: [Line], labels: [Text]) -> Identifier? {
  candidates.find(fields, labels, found => candidates.weigh_own(found, read_stand_in))
}

fn read_stand_in(found: Found) -> Identifier? {
  printed_numbers.read(number_labels.skip_number_word(found.value()))
}

fn find_customer(fields: [Line]) -> Identifier? {
  candidates.find(
    fields,
    number_labels.customer,
    found => candidates.weigh_own(found, read_customer),
  )
}

fn read_customer(found: Found) -> Identifier? {
  printed_numbers.read(account_forms.value_of(found))
}
