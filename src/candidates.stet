// The numbers that follow a heading's labels, and how sure it is that each is its label's value.
import ./account_forms
import ./house_numbers
import ./identifiers { Identifier }
import ./lines { Found, Line }
import ./misreads
import ./number_labels
import ./payees
import ./printed_numbers

// These go from best to worst. A number is only taken if the heading has none that stands better.
pub type Standing =
  | sure
  | maybe_house_number   // as in "Account   4410 Okafor" and "Invoice 14 Mill Lane"
  | maybe_year_or_phone  // as in "Business Account 0345 740 4404"
  | likely_house_number  // as in "Current Account 120 High Street"

pub data Candidate { number: Identifier, standing: Standing }

// Of the candidates in these places, gives the first with the best standing.
pub fn best<T>(places: [T], read: fn(T) -> Candidate?) -> Candidate? {
  var leader: Candidate? = none
  for place in places {
    candidate = read(place) else continue
    if candidate.standing is :sure { return candidate }
    if leader is some(earlier) and Int(earlier.standing) <= Int(candidate.standing) { continue }
    leader = candidate
  }

  leader
}

// The best number after one of these labels, anywhere in a heading.
pub fn find(heading: [Line], labels: [Text], read: fn(Found) -> Candidate?) -> Identifier? {
  best(heading, line => best(line.find(labels), read))?.number
}

// Reads a label's number of any kind, and weighs it by the words around the label. It's none if
// there's no number, or one that's never taken.
pub fn weigh(found: Found, read: fn(Found) -> Identifier?) -> Candidate? {
  if is_part_of_a_number(found.label) or payees.is_about_a_payment(found) { return none }
  number = try read(found)
  if is_year_in_title(found, number) { return none }
  Candidate { number, standing: try house_numbers.standing(found) }
}

// The same for a number that has to be the client's own, such as a card or customer number.
pub fn weigh_own(found: Found, read: fn(Found) -> Identifier?) -> Candidate? {
  if payees.is_paid_to_or_from(found) { return none }
  candidate = try weigh(found, read)
  if candidate.number.characters.size < account_forms.min_size { none } else { candidate }
}

// The same for a number after an account's label, which may also be the end of a title.
pub fn weigh_account(found: Found, read: fn(Found) -> Identifier?) -> Candidate? {
  var candidate = try weigh_own(found, read)
  if candidate.standing is :sure and may_be_year_or_phone(found, candidate.number) {
    candidate.standing = :maybe_year_or_phone
  }

  candidate
}

// The best number after an account's label in a line.
pub fn account_in(line: Line) -> Candidate? {
  best(line.find(number_labels.account), found => weigh_account(found, account_forms.read))
}

// "8111" has the shape of "Bill".
fn is_part_of_a_number(label: Str) -> Bool {
  label.bytes.count(byte => byte.is_digit()) * 2 > label.size
}

// As in "Statement of Account 2026".
fn is_year_in_title(found: Found, identifier: Identifier) -> Bool {
  found.follows(["of", "privacy"]) and printed_numbers.is_year(identifier)
}

// A title such as "Business Account" may be followed by a year or the bank's phone number.
fn may_be_year_or_phone(found: Found, number: Identifier) -> Bool {
  first_word = found.after.trim_start().cut(' ').0
  found.follows_a_word()
    and not found.follows(["your", "for"])
    and misreads.read_number(first_word) is not none
    and (printed_numbers.is_phone_number(number, first_word) or printed_numbers.is_year(number))
}
