// Finds an account that's printed below a row of labels, such as "Sort code   Account number".
import ./account_forms
import ./candidates { Candidate }
import ./house_numbers
import ./identifiers { Identifier }
import ./label_rows { Cell }
import ./lines { Found, Line }
import ./number_labels
import ./payees
import ./printed_numbers
import ./sort_codes

pub data RowAccount {
  candidate: Candidate?,
  field: Line,  // its label and its value, which another field may have run into
}

// The account on one of a heading's lines, if the line above is a row of labels that asks for it.
// It's the number under its own label, or else the line's only unbroken number.
pub fn find(heading: [Line], at: Size) -> RowAccount? {
  row = try read_row(labels: try heading.get(at - 1), values: try heading.get(at))
  account = try (row.account_under_label() else row.unbroken_account())
  if at >= 2 and payees.introduces_a_payee(heading[at - 2]) { none } else { account }
}

data Row {
  cells: List<Cell>,      // empty unless both lines have as many columns
  unbroken: Identifier?,  // the only unbroken number among the values, if it may be the account
  has_one_account_label: Bool,
}

// It's none unless the labels ask for the client's account.
fn read_row(labels: Line, values: Line) -> Row? {
  if not printed_numbers.has_digit(values.plain) { return none }
  places = labels.find(number_labels.full_account)
  label = try places.first_where(found => not payees.is_debited(found))
  if has_own_value(label) or payees.is_payment_row(labels, values) { return none }

  // A line that may be a form's blank field only gives what's right under its label.
  may_be_blank_field = label_rows.find(labels, number_labels.account_number) is none
  if may_be_blank_field and label_rows.has_number(labels) { return none }
  allows_unbroken = not may_be_blank_field and not payees.names_debited_account(values)
  Row {
    cells: label_rows.cells(labels, values),
    unbroken: if allows_unbroken { printed_numbers.only_unbroken(values) } else { none },
    has_one_account_label: places.size == 1,
  }
}

// What follows a label on its own line may just be the next label, misread.
fn has_own_value(label: Found) -> Bool {
  own = account_forms.read(label) else return false
  not printed_numbers.is_misread_word(own.characters)
    or account_forms.read_name_code(label, own.characters) is not none
}

fn Row.account_under_label(self) -> RowAccount? {
  for cell in @cells {
    if @may_hold_account(cell) and read_cell(cell) is some(account) { return account }
  }

  none
}

// With other words before it, a label may be a linked account's, or two that ran together. Then its
// value is only better than a number from a column that's no account's.
fn Row.may_hold_account(self, cell: Cell) -> Bool {
  cell.label.starts_with(number_labels.full_account)
    or sort_codes.is_shared_label(cell.label)
    or (@has_one_account_label
      and @unbroken is not none
      and printed_numbers.only_unbroken(cell.value) is none)
}

fn read_cell(cell: Cell) -> RowAccount? {
  field = label_rows.on_one_line(try label_to_read_by(cell), cell.value.text)
  label = try field.find(number_labels.account).first()
  number = try account_forms.read(label)
  if number.characters.size < account_forms.min_size
      or ran_into_sort_code(cell.value, number)
      or house_numbers.is_address(cell.value.plain, number) {
    return none
  }

  // A title and its address may have run into the cell, ahead of the account's own label.
  first = candidates.weigh_account(label, _ => number)
  candidate = if first?.standing == :sure { first } else { candidates.account_in(field) }
  RowAccount { candidate, field }
}

// A value may have a product's name, as it may after a bare "Account:". Only the forms that need a
// full label are read by the cell's own. It's none if the cell's label doesn't end in an account's.
fn label_to_read_by(cell: Cell) -> Str? {
  found = try cell.label.find(number_labels.full_account).first()
  if sort_codes.is_shared_label(cell.label) { return cell.label.text }
  if not found.value().is_empty() { return none }
  if account_forms.needs_full_label(found, cell.value.plain) { cell.label.text } else { "Account" }
}

// Values may have run together, and left as many columns as there are labels by chance. A dash
// shows that they're one, as in "40112 - 20417733".
fn ran_into_sort_code(value: Line, number: Identifier) -> Bool {
  printed_numbers.only_unbroken(value) is some(unbroken)
    and sort_codes.adds_a_sort_code(number, unbroken)
    and not value.plain.contains(" - ")
}

fn Row.unbroken_account(self) -> RowAccount? {
  unbroken = try @unbroken
  is_other_field = @cells.any(cell => {
    (is_reference_label(cell.label) or payees.names_debited_account(cell.label))
      and printed_numbers.only_unbroken(cell.value) == unbroken
  })

  if is_other_field { return none }

  // Reading it cuts it to the length that any number is cut to.
  candidate =
    printed_numbers.read(unbroken.characters).map(number => Candidate { number, standing: :sure })
  RowAccount { candidate, field: label_rows.on_one_line("Account", unbroken.characters) }
}

// As "Invoice No" is, unless the account's label ran into it.
fn is_reference_label(label: Line) -> Bool {
  label.find(number_labels.reference + ["inv"])
      .any(found => number_labels.skip_number_word(found.value()).is_empty())
    and not label.has(number_labels.full_account)
}
