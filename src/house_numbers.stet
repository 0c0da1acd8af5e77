// Tells house numbers from a heading's own numbers. An address may be printed beside a title, as in
// "Statement of Account   120 High Street", where the title's last word looks like a label. It may
// also run into a number, or be printed below a form's blank field.
import ./identifiers { Identifier }
import ./lines { Found }
import ./misreads
import ./number_labels
import ./printed_numbers

// A doubtful number is only taken if the heading has no other.
pub type Standing = own | doubtful | house_number

pub fn standing(found: Found) -> Standing {
  if not may_lead_to_address(found) { return :own }
  match (ends_a_title(found), found.after.starts_with("  ")) {
    (true, true) => :house_number
    (true, false) | (false, true) => :doubtful
    (false, false) => :own
  }
}

pub fn is_title_before_address(found: Found) -> Bool {
  ends_a_title(found) and may_lead_to_address(found)
}

// Whether it's the "Account" or "Invoice" of a title. By itself, "Account" is likelier a label.
fn ends_a_title(found: Found) -> Bool {
  is_in_sentence = found.follows(["for"]) or (found.follows(["your"]) and found.label[0] == 'a')
  found.is_one_of(["invoice"])
    or (found.is_one_of(["account"]) and found.follows_a_word() and not is_in_sentence)
}

const title_endings: List<Text> = number_labels.card + number_labels.reference + ["account"]
const title_gaps = ascii_set(" -")

// Whether a short number comes next, with a word after it in its column. A colon or "no" before the
// number shows that it's a label's value.
fn may_lead_to_address(found: Found) -> Bool {
  rest = found.after[found.after.skip(0, title_gaps)..].first_bytes(number_labels.max_context_bytes)
  (number, some(street)) = rest.cut_text("  ").0.cut(' ') else return false
  found.is_one_of(title_endings) and is_short_number(number) and starts_with_word(street)
}

const max_house_number_size = 4

// As "120", "14A" and "12-14" are.
fn is_short_number(word: Str) -> Bool {
  printed_numbers.read_groups(word) is some(number)
    and number.size <= max_house_number_size
    and number.bytes[..number.size - 1].all(misreads.is_digit_like)
}

// A lone letter is a number's suffix, as in "4410 A".
fn starts_with_word(text: Str) -> Bool {
  word = text.cut(' ').0
  text.size > 1
    and word.bytes.any(byte => byte.is_letter())
    and (not printed_numbers.has_digit(word) or printed_numbers.is_misread_word(word))
}

// Whether the group between these two texts starts an address, as in "20417733 12 High Street".
pub fn is_run_on_group(before: Str, after: Str) -> Bool {
  is_word_next =
    after.size > 2 and after[0] == ' ' and after[1].is_letter() and after[2].is_letter()
  is_word_next and before.size >= identifiers.min_local_number_size and not before.has(' ')
}

// Whether a value below a label is like "123 High Street". `number` is what was read from it.
pub fn is_address(value: Str, number: Identifier) -> Bool {
  number.characters.size < printed_numbers.min_unbroken_size
    and value.cut_last(' ').1 is some(word)
    and word.size > 1
    and not printed_numbers.has_digit(word)
}
