// Reads a number as it may be printed: in groups, with letters, behind a mask or unbroken. Whose
// number it is, and which label it has, is decided elsewhere.
import ./amounts
import ./columns
import ./dates
import ./house_numbers
import ./identifiers { Identifier }
import ./lines { Line }
import ./misreads

// This is over twice an IBAN in groups. It keeps the work for each label in a long line small.
const max_number_bytes = 100

const ending_words: List<Text> = ["ending in", "ending with", "ending", "ends in"]

// Reads the number that a text begins with, such as "2041 7733" or "ending in 7733".
pub fn read(value: Str) -> Identifier? {
  text = close_groups(value.first_bytes(max_number_bytes))
  if lines.strip_label(text, ending_words) is some(ending) {
    return Identifier {
      characters: try read_groups(lines.skip_punctuation(ending)),
      is_masked: true,
    }
  }

  if split_at_mask(text) is some((start, ending)) {
    before_mask = restore_digits(start.replace(" ", "").replace("-", ""))
    return Identifier { characters: try read_groups(ending), is_masked: true, before_mask }
  }

  Identifier { characters: try read_groups(text) }
}

pub const mask = ascii_set("*xX")
const masked_number_bytes = ascii_set("*xX -0123456789")

const unmasked_bytes = ascii_set_where(byte => {
  (misreads.is_digit_like(byte) and byte != '|') or byte is ' ' | '-' | '?' | '~'
})

// Returns what's before the mask in "4111 XXXX XXXX 7733", and the text from the last digits on.
fn split_at_mask(text: Str) -> (Str, Str)? {
  lead = text[..text.skip(0, unmasked_bytes)]
  if not lead.words().all(word => has_digit(word) or word == "-") { return none }
  number = columns.first(text[..text.skip(lead.size, masked_number_bytes)])
  last = try number.bytes.find_last_where(byte => mask.has(byte))
  if number[last] != '*' and number.bytes.count(byte => mask.has(byte)) < 2 { return none }
  start = number.skip(last + 1, ascii_set(" -"))
  if start < number.size { (lead, text[start..]) } else { none }
}

pub const group_bytes =
  ascii_set_where(byte => lines.is_alphanumeric(byte) or byte is '?' | '~' | '|')

// Reads groups of characters that are joined by single spaces, hyphens, dots or slashes.
pub fn read_groups(text: Str) -> Text? {
  var characters = "", at = 0
  while at < text.size {
    end = text.skip(at, group_bytes)
    group = text[at..end].trim_chars("|")
    is_spaced = at > 0 and text[at - 1] == ' '
    if (at == 0 or is_spaced) and begins_other_field(text[at..]) { break }
    if is_spaced and house_numbers.is_run_on_group(before: text[..at - 1], after: text[end..]) {
      break
    }

    // After a space, only an IBAN has letters. Others are words, as in "7733 PAGE 2".
    is_bank_code = characters.size == 4 and characters[0].is_letter() and characters[3].is_digit()
    if has_digit(group) and not is_misread_word(group) {
      characters.add(restore_digits(group))
    } else if is_letter_code(group) and (not is_spaced or is_bank_code) {
      characters.add(group)
    } else {
      break
    }

    if text.get(end) is not some(' ' | '-' | '.' | '/') { break }
    at = end + 1
  }

  if has_digit(characters) { characters } else { none }
}

pub fn has_digit(text: Str) -> Bool { text.bytes.any(byte => byte.is_digit()) }

// As in "Account 5tatement": it has real letters, and only lone digits that look like letters.
pub fn is_misread_word(group: Str) -> Bool {
  runs = group.bytes.split_where(byte => not byte.is_digit())
  group.bytes.any(byte => byte.is_letter() and not misreads.is_digit_like(byte))
    and runs.all(run => run is [] | ['0' | '1' | '5' | '8' | '9'])
}

pub fn is_letter_code(group: Str) -> Bool {
  is_word = group is "TO" | "OF" | "FOR" | "PAGE" | "DATE" | "TYPE"
  1 <= group.size <= 4 and group == group.upper_ascii() and not is_word
}

pub fn begins_other_field(text: Str) -> Bool {
  dates.read_prefix(text, :day_first) is not none
    or dates.starts_with_month(text)
    or amounts.read_prefix(text) is not none
}

// B, G, S and Z are kept, since they may be real. They're compared by their shapes.
pub fn restore_digits(group: Str) -> Text {
  var restored = ""
  for byte in group.bytes {
    restored.push_char(Char(match byte {
      'B' | 'G' | 'S' | 'Z' => byte
      '~' => '?'
      'I' | 'O' | 'Q' if not group.bytes.all(misreads.is_digit_like) => byte
      else => misreads.as_digit(byte) else byte.upper_ascii()
    }))
  }

  restored
}

pub const closing_marks = ascii_set(".,;| ")

const spaced_group_size = 4
const spaced_group_bytes = ascii_set_where(byte => group_bytes.has(byte) or mask.has(byte))

// Rewrites "2041  7733" with single spaces, if it fills the text up to any wider gap or bar.
pub fn close_groups(text: Str) -> Text {
  if text.get(spaced_group_size + 1) != ' ' { return text }
  number = columns.first_with_groups(text).trim_end_chars(closing_marks)
  groups = number.split_text(columns.gap)
  for at, group in groups {
    fits =
      group.size == spaced_group_size or (group.size < spaced_group_size and at == groups.size - 1)
    if not fits or group.skip(0, spaced_group_bytes) < group.size { return text }
  }

  groups.join(" ") + text[number.size..]
}

// The groups of "2041  7733" only look like columns. It's none if the line has no such groups.
pub fn with_closed_groups(line: Line) -> Line? {
  parts = line.plain.split_text(columns.wide_gap).map(text => text.trim())
  if parts.all(text => close_groups(text) == text) { return none }
  Line(parts.map(close_groups).join(columns.wide_gap))
}

pub const min_unbroken_size = 6
pub const word_edges = ascii_set(".,;:#*|()")

// Reads a word that's a number of six digits or more, with no hyphen, point or slash in it.
pub fn read_unbroken(word: Str) -> Identifier? {
  digits = word.trim_chars(word_edges)

  // One real digit may be a misread letter, as in "Gi1lis".
  is_number = digits.bytes.count(byte => byte.is_digit()) >= 2
    and digits.bytes.all(byte => misreads.is_digit_like(byte) or byte is '?' | '~')
  if not is_number or digits.size < min_unbroken_size { return none }
  Identifier { characters: restore_digits(digits) }
}

pub fn only_unbroken(values: Line) -> Identifier? {
  words = values.plain.words().list()
  parts = words.flat_map(word => if read_unbroken(word) is none {
    word.split('|').list()
  } else {
    [word]
  })

  if parts.filter_map(read_unbroken) is [number] { number } else { none }
}

pub fn is_phone_number(number: Identifier, first_word: Str) -> Bool {
  digits = number.characters
  digits.starts_with("0") and digits.size >= 10 and first_word.size < digits.size
}

pub fn is_year(number: Identifier) -> Bool { number.characters.to_int() is some(1900..=2099) }
