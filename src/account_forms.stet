// Reads the number after an account's label, in each form that it may have.
part loose_forms, product_names

import ./amounts
import ./columns
import ./dates
import ./identifiers { Identifier }
import ./lines { Found, Line }
import ./misreads
import ./number_labels
import ./payees
import ./printed_numbers
import ./sort_codes

// This goes for any number that stands in for an account too.
pub const min_size = 3

// A table's bar, a sort code or a product's name may stand between the label and the number.
pub fn read(found: Found) -> Identifier? {
  value = value_of(found)
  before = Line(found.before.last_bytes(number_labels.max_context_bytes))
  if before.find(number_labels.sort_code).last() is some(sort_code)
      and sort_codes.joins_labels(sort_code.after.trim(), value) {
    if payees.is_paid_to_or_from(sort_code) or payees.is_about_a_payment(sort_code) { return none }
    return read_value(found, sort_codes.account_after(value) else value)
  }

  if sort_codes.after_shared_label(found) is some(numbers) {
    return read_value(found, sort_codes.account_before(numbers))
  }

  as_printed = sort_codes.read_with_account(value)
    else read_value(found, value)
    else read_name_code(found, value)
  if as_printed?.is_masked == true { as_printed } else { read_after_product(found) else as_printed }
}

fn read_value(found: Found, value: Str) -> Identifier? {
  read_loose_form(found, value) else printed_numbers.read(value) else read_bracketed(value)
}

// Whether a value is in a form that's only read after more than a bare "Account", as "ACME1" and
// "MAR 001" are. "ISA 20417733" looks like one, but starts with a product's name.
pub fn needs_full_label(found: Found, value: Str) -> Bool {
  has_product = value.words().list() is [name, number]
    and not printed_numbers.has_digit(name)
    and printed_numbers.read_unbroken(number) is not none
  (not has_product and read_loose_form(found, value) is not none)
    or read_name_code(found, value) is not none
}

const capitals = ascii_set_where(byte => byte is 'A'..='Z')

// These look like codes if their last letter is misread.
const column_titles: List<Text> = [
  "address", "charges", "details", "payments", "savings", "status", "terms", "total",
]

// Reads a code such as "ACME1" or "OKAFOR-01". After a bare "Account", it may be a misread word.
pub fn read_name_code(found: Found, value: Str) -> Identifier? {
  if not number_labels.starts_one_of(found, number_labels.full_account) { return none }
  code = value.first_bytes(number_labels.max_context_bytes)
    .cut(' ').0
    .trim_chars(printed_numbers.word_edges)
  name = code[..code.skip(0, capitals)]
  digits = code[name.size..].trim_prefix("-").trim_prefix("/")
  if name.is_empty() or digits.parse_digits(10) is none { return none }
  if name is "PAGE" | "SHEET" or lines.strip_label(code, column_titles) == "" { return none }
  Identifier { characters: name + digits }
}

// What follows a label, its "No." and a table's bar.
pub fn value_of(found: Found) -> Str {
  after_bar(found) else number_labels.skip_number_word(found.value())
}

const cell_edges = ascii_set(" |")

// Bars also divide a letterhead, as in "Business Account | 0345 740 4404".
fn after_bar(found: Found) -> Str? {
  cell = lines.skip_punctuation(try number_labels.skip_number_word(found.value()).strip_prefix("|"))
  if payees.ends_with_other_party(found.before.trim_chars(cell_edges)) { return none }
  is_named = Line(found.label + found.after.cut('|').0).starts_with(number_labels.full_account)
  if is_named or printed_numbers.read_unbroken(cell.cut(' ').0) is not none { cell } else { none }
}
