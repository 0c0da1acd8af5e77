// Account numbers and invoice numbers: finding them in a heading, and comparing two readings.
import ./account_forms
import ./house_numbers
import ./label_rows { Cell }
import ./lines { Found, Line }
import ./misreads
import ./number_labels
import ./payees
import ./printed_numbers
import ./sort_codes

pub data Identifier {
  characters: Text,         // digits and capitals, with ? for one that couldn't be read
  is_masked: Bool = false,  // only its end was printed, as in "****4417"
  before_mask: Text = "",   // but for these first digits, as in "5500 **** 4417"
}

pub fn Identifier.in_full(self) -> Text {
  if @before_mask.is_empty() { @characters } else { "{@before_mask}****{@characters}" }
}

// It's the same for two readings if they differ only by letters for digits, and by zeros in front.
pub fn Identifier.as_digits(self) -> List<u8> {
  digits = shapes(@characters)
  digits[digits.skip(0, "0")..]
}

pub type Likeness = same | maybe_misread | clearly_different

// An IBAN or a number with its branch code ends in an account number at least this long.
pub const min_local_number_size = 7

// Two readings are clearly different unless a misread explains the difference: one lost character,
// or one unreadable or lookalike digit, or two of those in a number of eight or more. The digits
// before a mask are compared in the same way, by themselves.
pub fn compare(a: Identifier, b: Identifier) -> Likeness {
  claim (result is :clearly_different)
    == not ((may_be_reading_of(a, b) or may_be_reading_of(b, a)) and may_start_alike(a, b))

  // One digit that no smudge explains keeps two accounts apart, such as 20417733 and 20417734.
  claim every at, digit in a.characters.bytes {
    if a.characters.size == b.characters.size and are_unlike_digits(digit, b.characters[at]) {
      result is :clearly_different
    }
  }

  // So does one that both print before a mask.
  claim every at, digit in a.before_mask.bytes {
    if at < b.before_mask.size and are_unlike_digits(digit, b.before_mask[at]) {
      result is :clearly_different
    }
  }

  // And one before a mask that a whole card's number doesn't start with.
  claim every at, digit in a.before_mask.bytes {
    if is_whole_card(b) and at < b.characters.size and are_unlike_digits(digit, b.characters[at]) {
      result is :clearly_different
    }
  }

  // A statement is never split over a number that was read the same way twice, even if only one
  // page prints its first digits. A whole card's number has no more to print.
  claim if a.characters == b.characters and a.before_mask.bytes.is_prefix_of(b.before_mask.bytes) {
    result is :same or (is_whole_card(a) and b.before_mask != "")
  }

  by_end = if a.characters.size <= b.characters.size {
    compare_with_longer(a, b)
  } else {
    compare_with_longer(b, a)
  }

  match (compare_starts(a, b), by_end) {
    (:clearly_different, _) | (_, :clearly_different) => :clearly_different
    (:same, :same) => :same
    else => :maybe_misread
  }
}

// Compares the digits before a mask with as many first digits as the other number shows.
pub fn compare_starts(a: Identifier, b: Identifier) -> Likeness {
  if a.before_mask.is_empty() and b.before_mask.is_empty() { return :same }
  (first, second) = (a.first_digits(), b.first_digits())
  size = min(first.size, second.size)
  compare_shapes(shapes(first)[..size], shapes(second)[..size])
}

// An unmasked number of another length than a card's may be just the end of a longer one.
fn Identifier.first_digits(self) -> Str {
  is_card = not @is_masked
    and @characters.size is 15 | 16
    and @characters.bytes.all(byte => misreads.is_digit_like(byte) or byte == '?')
  if is_card and @before_mask.is_empty() { @characters } else { @before_mask }
}

spec fn may_start_alike(a: Identifier, b: Identifier) -> Bool {
  start_alike(a.before_mask, b.before_mask)
    and (not is_whole_card(a) or start_alike(a.characters, b.before_mask))
    and (not is_whole_card(b) or start_alike(a.before_mask, b.characters))
}

spec fn start_alike(a: Str, b: Str) -> Bool {
  size = min(a.size, b.size)
  is_smudged(shapes_of(a)[..size], shapes_of(b)[..size])
}

spec fn is_whole_card(number: Identifier) -> Bool {
  not number.is_masked
    and number.before_mask == ""
    and 15 <= number.characters.size <= 16
    and every byte in number.characters.bytes { misreads.as_digit(byte) is not none or byte == '?' }
}

spec fn may_be_reading_of(part: Identifier, whole: Identifier) -> Bool {
  (short, long) = (shapes_of(part.characters), shapes_of(whole.characters))
  extra = long.size - short.size
  if extra < 0 { return false }
  may_be_end = part.is_masked
    or (short.size >= 7 and extra >= 6)
    or every at in 0..extra { long[at] == '0' }
  (may_be_end and is_smudged(short, long[extra..]))
    or (not part.is_masked and has_lost_one(short, long))
}

spec fn shapes_of(characters: Str) -> [u8] {
  characters.bytes.map(character => misreads.as_digit(character) else character)
}

spec fn is_smudged(a: [u8], b: [u8]) -> Bool {
  a.size == b.size
    and (every at in 0..a.size { may_be_one_character(a[at], b[at]) })
    and differences(a, b, a.size) <= if a.size >= 8 { 2 } else { 1 }
}

spec fn may_be_one_character(a: u8, b: u8) -> Bool {
  a == b or a == '?' or b == '?' or misreads.are_confusable_digits(a, b)
}

spec fn differences(a: [u8], b: [u8], end: Int) -> Int {
  range_list(0, end).count(at => a.get(at) != b.get(at))
}

spec fn has_lost_one(short: [u8], long: [u8]) -> Bool {
  any at in 0..long.size { long.without(at) == short }
}

spec fn are_unlike_digits(a: u8, b: u8) -> Bool {
  a.is_digit() and b.is_digit() and a != b and not misreads.are_confusable_digits(a, b)
}

fn compare_with_longer(shorter: Identifier, longer: Identifier) -> Likeness {
  (short, long) = (shapes(shorter.characters), shapes(longer.characters))
  extra = long.size - short.size
  is_ending = shorter.is_masked
    or long[..extra].all(digit => digit == '0')
    or (short.size >= min_local_number_size and extra >= 6)
  by_end: Likeness = if is_ending {
    compare_shapes(short, long[extra..])
  } else {
    :clearly_different
  }

  if by_end is not :clearly_different or shorter.is_masked { return by_end }
  if lacks_one(short, long) { :maybe_misread } else { :clearly_different }
}

fn compare_shapes(a: [u8], b: [u8]) -> Likeness {
  require a.size == b.size
  claim (result is :clearly_different) == not is_smudged(a, b)
  claim (result is :same) == (a == b)

  var misread_count = 0
  for at, one in a {
    // Each difference so far has been counted, and may be a misread.
    invariant misread_count == differences(a, b, at)
    invariant every before in 0..at { may_be_one_character(a[before], b[before]) }

    other = b[at]
    if one == other { continue }
    if one != '?' and other != '?' and not misreads.are_confusable_digits(one, other) {
      return :clearly_different
    }

    misread_count += 1
  }

  allowed = if a.size >= 8 { 2 } else { 1 }
  if misread_count == 0 {
    :same
  } else if misread_count <= allowed {
    :maybe_misread
  } else {
    :clearly_different
  }
}

fn lacks_one(short: [u8], long: [u8]) -> Bool {
  claim result == has_lost_one(short, long)

  if long.size != short.size + 1 { return false }
  at = misreads.common_prefix_size(short, long)
  short[at..] == long[at + 1..]
}

pub fn shapes(characters: Str) -> List<u8> {
  characters.bytes.map(character => misreads.as_digit(character) else character)
}

// A page belongs to the first account in its heading.
pub fn find_account(heading: [Line]) -> Identifier? {
  find_labeled_account(heading) else find_fallback(heading, number_labels.stand_in)
}

// Finds an account that may be a house number, as in "Current Account 120 High Street".
pub fn find_doubtful_account(heading: [Line]) -> Identifier? {
  find_own(heading, ["account"], found => {
    if house_numbers.is_title_before_address(found) { account_forms.read(found) } else { none }
  })
}

// Finds any account but a card or policy number.
pub fn find_bank_account(heading: [Line]) -> Identifier? {
  find_labeled_account(heading)
    else find_fallback(heading, ["iban"])
    else find_doubtful_account(heading)
}

pub fn find_card_or_policy(heading: [Line]) -> Identifier? {
  find_fallback(heading, number_labels.card)
}

fn find_labeled_account(heading: [Line]) -> Identifier? {
  find_own(heading, number_labels.account, read_sure_account)
    else find_own(heading, number_labels.account, read_unless_address)
}

fn read_unless_address(found: Found) -> Identifier? {
  if house_numbers.is_title_before_address(found) { none } else { account_forms.read(found) }
}

fn find_fallback(heading: [Line], labels: [Text]) -> Identifier? {
  find_own(
    heading,
    labels,
    found => printed_numbers.read(number_labels.skip_number_word(found.value())),
  )
}

pub fn find_customer(heading: [Line]) -> Identifier? {
  find_own(heading, number_labels.customer, found => {
    printed_numbers.read(
      account_forms.after_bar(found) else number_labels.skip_number_word(found.value())
    )
  })
}

// Whether the account is just an IBAN, or a card or policy number, below a customer number.
pub fn has_customer_first(heading: [Line]) -> Bool {
  fallback = find_fallback(heading, number_labels.stand_in) else return false
  find_labeled_account(heading) is none
    and find_fallback(heading, number_labels.stand_in + number_labels.customer) != fallback
}

fn find_own(heading: [Line], labels: [Text], read_value: fn(Found) -> Identifier?) -> Identifier? {
  find(heading, labels, payees.is_paid_to_or_from, account_forms.min_size, read_value)
}

// A title such as "Business Account" may be followed by a year or the bank's phone number.
fn read_sure_account(found: Found) -> Identifier? {
  account = try read_unless_address(found)
  first_word = found.after.trim_start().cut(' ').0
  is_after_title = found.follows_a_word()
    and not found.follows(["your", "for"])
    and misreads.read_number(first_word) is not none
  is_doubtful =
    printed_numbers.is_phone_number(account, first_word) or printed_numbers.is_year(account)
  if is_after_title and is_doubtful { none } else { account }
}

// Rewrites the account below a row of labels as a line "label: value". It's the number under its
// own label, or else the only unbroken number.
pub fn account_field_below(labels: Line, values: Line) -> Line? {
  if not printed_numbers.has_digit(values.plain) { return none }
  places = labels.find(number_labels.full_account)
  first = try places.first_where(found => not payees.is_debited(found))
  has_own_value = account_forms.read(first) is some(own)
    and (not printed_numbers.is_misread_word(own.characters)
      or account_forms.read_name_code(first, own.characters) is not none)
  if has_own_value or payees.is_payment_row(labels, values) { return none }

  // A line that may be a form's blank field only gives what's right under its label.
  is_row = label_rows.find(labels, number_labels.account_number) is not none
  if not is_row and label_rows.has_number(labels) { return none }
  unbroken = if is_row and not payees.names_debited_account(values) {
    printed_numbers.only_unbroken(values)
  } else {
    none
  }

  cells = label_rows.cells(labels, values)
  for cell in cells {
    // With other words before it, the label may be a linked account's, or two that ran together.
    // Then its value is only better than a number from a column that's no account's.
    is_better = places.size == 1
      and unbroken is not none
      and printed_numbers.only_unbroken(cell.value) is none
    is_own =
      cell.label.starts_with(number_labels.full_account) or sort_codes.is_shared_label(cell.label)
    if (is_own or is_better) and account_field_in(cell) is some(field) { return field }
  }

  number = try unbroken
  is_other_field = cells.any(cell => {
    (is_reference_label(cell.label) or payees.names_debited_account(cell.label))
      and printed_numbers.only_unbroken(cell.value) == number
  })

  if is_other_field { none } else { Line("Account: {number.characters}") }
}

// As "Invoice No" is, unless the account's label ran into it.
fn is_reference_label(label: Line) -> Bool {
  label.find(number_labels.reference + ["inv"])
      .any(found => number_labels.skip_number_word(found.value()).is_empty())
    and not label.has(number_labels.full_account)
}

fn account_field_in(cell: Cell) -> Line? {
  found = try cell.label.find(number_labels.full_account).first()
  is_shared = sort_codes.is_shared_label(cell.label)
  if not is_shared and not found.value().is_empty() { return none }

  // A bare "Account:" allows a product's name, but only a full label allows a code like "ACME1".
  value = cell.value.plain
  has_product = value.words().list() is [name, number]
    and not printed_numbers.has_digit(name)
    and printed_numbers.read_unbroken(number) is not none
  is_loose = not has_product and account_forms.read_loose_form(found, value) is not none
  needs_label = is_shared or is_loose or account_forms.read_name_code(found, value) is not none
  field = Line("{if needs_label { cell.label.text } else { "Account" }}: {cell.value.text}")
  account = try account_forms.read(try field.find(number_labels.account).first())

  // Values may have run together, and left as many columns as there are labels by chance.
  if printed_numbers.only_unbroken(cell.value) is some(number)
      and sort_codes.adds_a_sort_code(account, number) {
    if not value.contains(" - ") { return none }
  }

  is_too_short = account.characters.size < account_forms.min_size
  if is_too_short or house_numbers.is_address(value, account) { none } else { field }
}

const mentioning_words: List<Text> = [
  "our", "your", "the", "of", "for", "to", "on", "previous", "original",
]

// Finds the number of the invoice, credit note or receipt that a page is part of.
pub fn find_reference(heading: [Line]) -> Identifier? {
  find(heading, number_labels.reference, is_mentioned, min_size: 1, read_reference)
}

fn is_mentioned(found: Found) -> Bool { found.follows(mentioning_words) }

// After a bare "Invoice", a bar may just divide a letterhead.
fn read_reference(found: Found) -> Identifier? {
  value = number_labels.skip_number_word(found.value())
  is_bare = found.after.trim_start().starts_with("|")
  printed_numbers.read(if is_bare { value } else { value.trim_prefix("| ").trim_start() })
}

fn find(
  heading: [Line],
  labels: [Text],
  is_excluded: fn(Found) -> Bool,
  min_size: Int,
  read_value: fn(Found) -> Identifier?,
) -> Identifier? {
  var doubtful: Identifier? = none
  for line in heading {
    for found in line.find(labels) {
      if is_part_of_a_number(found.label) { continue }
      if is_excluded(found) or payees.is_about_a_payment(found) { continue }
      identifier = read_value(found) else continue
      if identifier.characters.size < min_size or is_year_in_title(found, identifier) { continue }
      match house_numbers.standing(found) {
        :own => return identifier
        :doubtful => doubtful = doubtful else identifier
        :house_number => {}
      }
    }
  }

  doubtful
}

// "8111" has the shape of "Bill".
fn is_part_of_a_number(label: Str) -> Bool {
  label.bytes.count(byte => byte.is_digit()) * 2 > label.size
}

// As in "Statement of Account 2026".
fn is_year_in_title(found: Found, identifier: Identifier) -> Bool {
  found.follows(["of", "privacy"]) and printed_numbers.is_year(identifier)
}
