// Finds an account that's printed below a row of labels, such as "Sort code   Account number".
import ./account_forms
import ./house_numbers
import ./label_rows { Cell }
import ./lines { Line }
import ./number_labels
import ./payees
import ./printed_numbers
import ./sort_codes

// Rewrites the account below a row of labels as a line "label: value". It's the number under its
// own label, or else the only unbroken number.
pub fn account_field_below(labels: Line, values: Line) -> Line? {
  if not printed_numbers.has_digit(values.plain) { return none }
  places = labels.find(number_labels.full_account)
  first = try places.first_where(found => not payees.is_debited(found))
  has_own_value = account_forms.read(first) is some(own)
    and (not printed_numbers.is_misread_word(own.characters)
      or account_forms.read_name_code(first, own.characters) is not none)
  if has_own_value or payees.is_payment_row(labels, values) { return none }

  // A line that may be a form's blank field only gives what's right under its label.
  is_row = label_rows.find(labels, number_labels.account_number) is not none
  if not is_row and label_rows.has_number(labels) { return none }
  unbroken = if is_row and not payees.names_debited_account(values) {
    printed_numbers.only_unbroken(values)
  } else {
    none
  }

  cells = label_rows.cells(labels, values)
  for cell in cells {
    // With other words before it, the label may be a linked account's, or two that ran together.
    // Then its value is only better than a number from a column that's no account's.
    is_better = places.size == 1
      and unbroken is not none
      and printed_numbers.only_unbroken(cell.value) is none
    is_own =
      cell.label.starts_with(number_labels.full_account) or sort_codes.is_shared_label(cell.label)
    if (is_own or is_better) and account_field_in(cell) is some(field) { return field }
  }

  number = try unbroken
  is_other_field = cells.any(cell => {
    (is_reference_label(cell.label) or payees.names_debited_account(cell.label))
      and printed_numbers.only_unbroken(cell.value) == number
  })

  if is_other_field { none } else { Line("Account: {number.characters}") }
}

// As "Invoice No" is, unless the account's label ran into it.
fn is_reference_label(label: Line) -> Bool {
  label.find(number_labels.reference + ["inv"])
      .any(found => number_labels.skip_number_word(found.value()).is_empty())
    and not label.has(number_labels.full_account)
}

fn account_field_in(cell: Cell) -> Line? {
  found = try cell.label.find(number_labels.full_account).first()
  is_shared = sort_codes.is_shared_label(cell.label)
  if not is_shared and not found.value().is_empty() { return none }

  // A bare "Account:" allows a product's name, but only a full label allows a code like "ACME1".
  value = cell.value.plain
  has_product = value.words().list() is [name, number]
    and not printed_numbers.has_digit(name)
    and printed_numbers.read_unbroken(number) is not none
  is_loose = not has_product and account_forms.read_loose_form(found, value) is not none
  needs_label = is_shared or is_loose or account_forms.read_name_code(found, value) is not none
  field = Line("{if needs_label { cell.label.text } else { "Account" }}: {cell.value.text}")
  account = try account_forms.read(try field.find(number_labels.account).first())

  // Values may have run together, and left as many columns as there are labels by chance.
  if printed_numbers.only_unbroken(cell.value) is some(number)
      and sort_codes.adds_a_sort_code(account, number) {
    if not value.contains(" - ") { return none }
  }

  is_too_short = account.characters.size < account_forms.min_size
  if is_too_short or house_numbers.is_address(value, account) { none } else { field }
}

// The account on one of a heading's lines, if the line above is a row of labels that asks for it.
pub fn find(heading: [Line], at: Size) -> Line? {
  field = try account_field_below(try heading.get(at - 1), try heading.get(at))
  if at >= 2 and payees.introduces_a_payee(heading[at - 2]) { none } else { field }
}
