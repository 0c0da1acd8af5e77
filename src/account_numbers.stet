// Which of a heading's numbers is its page's account.
import ./account_forms
import ./candidates
import ./house_numbers
import ./identifiers { Identifier }
import ./lines { Found, Line }
import ./misreads
import ./number_labels
import ./payees
import ./printed_numbers

// A page belongs to the first account in its heading.
pub fn find_account(heading: [Line]) -> Identifier? {
  find_labeled_account(heading) else find_fallback(heading, number_labels.stand_in)
}

// Finds an account that may be a house number, as in "Current Account 120 High Street".
pub fn find_doubtful_account(heading: [Line]) -> Identifier? {
  find_own(heading, ["account"], found => {
    if house_numbers.is_title_before_address(found) { account_forms.read(found) } else { none }
  })
}

// Finds any account but a card or policy number.
pub fn find_bank_account(heading: [Line]) -> Identifier? {
  find_labeled_account(heading)
    else find_fallback(heading, ["iban"])
    else find_doubtful_account(heading)
}

pub fn find_card_or_policy(heading: [Line]) -> Identifier? {
  find_fallback(heading, number_labels.card)
}

fn find_labeled_account(heading: [Line]) -> Identifier? {
  find_own(heading, number_labels.account, read_sure_account)
    else find_own(heading, number_labels.account, read_unless_address)
}

fn read_unless_address(found: Found) -> Identifier? {
  if house_numbers.is_title_before_address(found) { none } else { account_forms.read(found) }
}

fn find_fallback(heading: [Line], labels: [Text]) -> Identifier? {
  find_own(
    heading,
    labels,
    found => printed_numbers.read(number_labels.skip_number_word(found.value())),
  )
}

pub fn find_customer(heading: [Line]) -> Identifier? {
  find_own(heading, number_labels.customer, found => {
    printed_numbers.read(
      account_forms.after_bar(found) else number_labels.skip_number_word(found.value())
    )
  })
}

// Whether the account is just an IBAN, or a card or policy number, below a customer number.
pub fn has_customer_first(heading: [Line]) -> Bool {
  fallback = find_fallback(heading, number_labels.stand_in) else return false
  find_labeled_account(heading) is none
    and find_fallback(heading, number_labels.stand_in + number_labels.customer) != fallback
}

fn find_own(heading: [Line], labels: [Text], read_value: fn(Found) -> Identifier?) -> Identifier? {
  candidates.find(heading, labels, payees.is_paid_to_or_from, account_forms.min_size, read_value)
}

// A title such as "Business Account" may be followed by a year or the bank's phone number.
fn read_sure_account(found: Found) -> Identifier? {
  account = try read_unless_address(found)
  first_word = found.after.trim_start().cut(' ').0
  is_after_title = found.follows_a_word()
    and not found.follows(["your", "for"])
    and misreads.read_number(first_word) is not none
  is_doubtful =
    printed_numbers.is_phone_number(account, first_word) or printed_numbers.is_year(account)
  if is_after_title and is_doubtful { none } else { account }
}
