// Tells house numbers from a heading's own numbers. An address may be printed beside a title, as in
// "Statement of Account   120 High Street", where the title's last word looks like a label. It may
// also run into a number, or be printed below a form's blank field.
import ./candidates { Standing }
import ./columns
import ./identifiers { Identifier }
import ./lines { Found }
import ./misreads
import ./number_labels
import ./printed_numbers

// How sure it is that the number after a label is no house number. It's none if it surely is one.
pub fn standing(found: Found) -> Standing? {
  if not may_lead_to_address(found) { return :sure }
  standing_of_short_number(lead(found), is_in_next_column: columns.ends_at_label(found))
}

// What the words before a number are.
type Lead = label | invoice_title | account_title

table standing_of_short_number(after: Lead, is_in_next_column: Bool) -> Standing? {
  :label                           | false => :sure
  :label                           | true  => :maybe_house_number
  :invoice_title                   | false => :maybe_house_number
  :account_title                   | false => :likely_house_number
  :invoice_title or :account_title | true  => none
}

// By itself or in a sentence, "Account" is likelier a label than the end of a title.
fn lead(found: Found) -> Lead {
  if found.is_one_of(["invoice"]) { return :invoice_title }
  is_in_sentence = found.follows(["for"]) or (found.follows(["your"]) and found.label[0] == 'a')
  is_title = found.is_one_of(["account"]) and found.follows_a_word() and not is_in_sentence
  if is_title { :account_title } else { :label }
}

const title_endings: List<Text> = number_labels.card + number_labels.reference + ["account"]
const title_gaps = ascii_set(" -")

// Whether a short number comes next, with a word after it in its column. A colon or "no" before the
// number shows that it's a label's value.
fn may_lead_to_address(found: Found) -> Bool {
  rest = found.after[found.after.skip(0, title_gaps)..].first_bytes(number_labels.max_context_bytes)
  (number, some(street)) = columns.first(rest).cut(' ') else return false
  found.is_one_of(title_endings) and is_short_number(number) and starts_with_word(street)
}

const max_house_number_size = 4

// As "120", "14A" and "12-14" are.
fn is_short_number(word: Str) -> Bool {
  printed_numbers.read_groups(word) is some(number)
    and number.size <= max_house_number_size
    and number.bytes[..number.size - 1].all(misreads.is_digit_like)
}

// A lone letter is a number's suffix, as in "4410 A".
fn starts_with_word(text: Str) -> Bool {
  word = text.cut(' ').0
  text.size > 1
    and word.bytes.any(byte => byte.is_letter())
    and (not printed_numbers.has_digit(word) or printed_numbers.is_misread_word(word))
}

// Whether the group between these two texts starts an address, as in "20417733 12 High Street".
pub fn is_run_on_group(before: Str, after: Str) -> Bool {
  is_word_next =
    after.size > 2 and after[0] == ' ' and after[1].is_letter() and after[2].is_letter()
  is_word_next and before.size >= identifiers.min_local_number_size and not before.has(' ')
}

// Whether a value below a label is like "123 High Street". `number` is what was read from it.
pub fn is_address(value: Str, number: Identifier) -> Bool {
  number.characters.size < printed_numbers.min_unbroken_size
    and value.cut_last(' ').1 is some(word)
    and word.size > 1
    and not printed_numbers.has_digit(word)
}
