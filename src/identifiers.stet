// Account numbers and invoice numbers: finding them in a heading, and comparing two readings.
import ./amounts
import ./dates
import ./lines { Line }
import ./misreads

pub data Identifier {
  characters: Text,         // digits and capitals, with ? for one that couldn't be read
  is_masked: Bool = false,  // only its end was printed, as in "****4417"
}

pub type Likeness = same | maybe_misread | clearly_different

// An IBAN or a number with its branch code ends in an account number at least this long.
const min_local_number_size = 7

// Two readings are clearly different unless a misread explains the difference: one lost character,
// or one unreadable or lookalike digit, or two of those in a number of eight or more.
pub fn compare(a: Identifier, b: Identifier) -> Likeness {
  if a.characters.size <= b.characters.size {
    compare_with_longer(a, b)
  } else {
    compare_with_longer(b, a)
  }
}

fn compare_with_longer(shorter: Identifier, longer: Identifier) -> Likeness {
  (short, long) = (shorter.shapes(), longer.shapes())
  extra = long.size - short.size
  is_ending = shorter.is_masked
    or long[..extra].all(digit => digit == '0')
    or (short.size >= min_local_number_size and extra >= 6)
  if extra > 0 and not is_ending {
    at = misreads.common_prefix_size(short, long)
    return if short[at..] == long[at + 1..] { :maybe_misread } else { :clearly_different }
  }

  var misread_count = 0
  for at, one in short {
    other = long[at + extra]
    if one == other { continue }
    if one != '?' and other != '?' and not misreads.are_confusable_digits(one, other) {
      return :clearly_different
    }

    misread_count += 1
  }

  allowed = if short.size >= 8 { 2 } else { 1 }
  if misread_count == 0 {
    :same
  } else if misread_count <= allowed {
    :maybe_misread
  } else {
    :clearly_different
  }
}

fn Identifier.shapes(self) -> List<u8> {
  @characters.bytes.map(character => misreads.as_digit(character) else character)
}

const account_labels: List<Text> = ["account", "acct", "acc", "a/c"]
const fallback_labels: List<Text> = ["iban", "card", "customer", "policy"]

// After one of these, or in a column about a payment, the account is somebody else's.
const other_party_words: List<Text> = ["to", "from", "into", "our", "payee", "beneficiary"]

const payment_phrases: List<Text> = [
  "transfer to", "transfer from", "payment to", "pay to", "payable to", "remit to",
]

// A page belongs to the first account in its heading.
pub fn find_account(heading: [Line]) -> Identifier? {
  find(heading, account_labels, other_party_words, min_size: 3)
    else find(heading, fallback_labels, other_party_words, min_size: 3)
}

const reference_labels: List<Text> = ["invoice", "credit note", "receipt", "bill"]

const mentioning_words: List<Text> = [
  "our", "your", "the", "of", "for", "to", "on", "previous", "original",
]

// Finds the number of the invoice, credit note or receipt that a page is part of.
pub fn find_reference(heading: [Line]) -> Identifier? {
  find(heading, reference_labels, mentioning_words, min_size: 1)
}

fn find(heading: [Line], labels: [Text], excluded_after: [Text], min_size: Int) -> Identifier? {
  for line in heading {
    for found in line.find(labels) {
      if found.follows(excluded_after) or is_about_a_payment(found) { continue }
      identifier = read(found.value()) else continue
      if identifier.characters.size >= min_size and not is_year_in_title(found, identifier) {
        return identifier
      }
    }
  }

  none
}

// As in "Statement of Account 2026".
fn is_year_in_title(found: lines.Found, identifier: Identifier) -> Bool {
  found.follows(["of", "privacy"]) and identifier.characters.to_int() is some(1900..=2099)
}

fn is_about_a_payment(found: lines.Found) -> Bool {
  columns = found.before.last_bytes(40).split_text("  ")
  Line(columns[columns.size - 1]).has(payment_phrases)
}

const number_words: List<Text> = [
  "number is", "number", "num", "no", "nr", "id", "reference", "ref",
]

const ending_words: List<Text> = ["ending in", "ending with", "ending", "ends in"]
const mask = ascii_set("*xX")
const masked_number_bytes = ascii_set("*xX -0123456789")
const group_bytes = ascii_set_where(byte => lines.is_alphanumeric(byte) or byte is '?' | '~' | '|')

// Reads what follows a label, such as "No. 2041 7733" or "ending in 7733".
fn read(value: Str) -> Identifier? {
  text = lines.skip_punctuation(lines.strip_label(value, number_words) else value)
  if lines.strip_label(text, ending_words) is some(ending) {
    return Identifier {
      characters: try read_groups(lines.skip_punctuation(ending)),
      is_masked: true,
    }
  }

  if after_mask(text) is some(ending) {
    return Identifier { characters: try read_groups(ending), is_masked: true }
  }

  Identifier { characters: try read_groups(text) }
}

// Returns the text from the last digits of "****7733" or "4111 XXXX XXXX 7733" on.
fn after_mask(text: Str) -> Str? {
  (number, _) = text[..text.skip(0, masked_number_bytes)].cut_text("  ")
  last = try number.bytes.find_last_where(byte => mask.has(byte))
  if number[last] != '*' and number.bytes.count(byte => mask.has(byte)) < 2 { return none }
  start = number.skip(last + 1, ascii_set(" -"))
  if start < number.size { text[start..] } else { none }
}

// Reads groups of characters that are joined by single spaces, hyphens, dots or slashes.
fn read_groups(text: Str) -> Text? {
  var characters = "", at = 0
  while at < text.size {
    end = text.skip(at, group_bytes)
    group = text[at..end].trim_chars("|")
    is_spaced = at > 0 and text[at - 1] == ' '
    if (at == 0 or is_spaced) and begins_other_field(text[at..]) { break }
    if is_spaced and is_house_number(before: text[..at - 1], after: text[end..]) { break }

    // After a space, only an IBAN has letters. Others are words, as in "7733 PAGE 2".
    is_bank_code = characters.size == 4 and characters[0].is_letter() and characters[3].is_digit()
    if has_digit(group) and not is_misread_word(group) {
      characters.add(restore_digits(group))
    } else if is_letter_code(group) and (not is_spaced or is_bank_code) {
      characters.add(group)
    } else {
      break
    }

    if text.get(end) is not some(' ' | '-' | '.' | '/') { break }
    at = end + 1
  }

  if has_digit(characters) { characters } else { none }
}

fn has_digit(text: Str) -> Bool { text.bytes.any(byte => byte.is_digit()) }

// As in "Account 5tatement": it has real letters, and only lone digits that look like letters.
fn is_misread_word(group: Str) -> Bool {
  runs = group.bytes.split_where(byte => not byte.is_digit())
  group.bytes.any(byte => byte.is_letter() and not misreads.is_digit_like(byte))
    and runs.all(run => run is [] | ['0' | '1' | '5' | '8' | '9'])
}

fn is_letter_code(group: Str) -> Bool {
  is_word = group is "TO" | "OF" | "FOR" | "PAGE" | "DATE" | "TYPE"
  1 <= group.size <= 4 and group == group.upper_ascii() and not is_word
}

fn begins_other_field(text: Str) -> Bool {
  dates.read_prefix(text, :day_first) is not none
    or dates.starts_with_month(text)
    or amounts.read_prefix(text) is not none
}

// Columns often run together, as in "20417733 12 High Street".
fn is_house_number(before: Str, after: Str) -> Bool {
  is_word_next =
    after.size > 2 and after[0] == ' ' and after[1].is_letter() and after[2].is_letter()
  is_word_next and before.size >= min_local_number_size and not before.has(' ')
}

// B, G, S and Z are kept, since they may be real. They're compared by their shapes.
fn restore_digits(group: Str) -> Text {
  var restored = ""
  for byte in group.bytes {
    restored.push_char(Char(match byte {
      'B' | 'G' | 'S' | 'Z' => byte
      '~' => '?'
      'I' | 'O' | 'Q' if not group.bytes.all(misreads.is_digit_like) => byte
      else => misreads.as_digit(byte) else byte.upper_ascii()
    }))
  }

  restored
}
