// Which characters text recognition mixes up, and how to match text in spite of that.

// The digit that a character is, or may have been before it was misread.
pub table as_digit(character: u8) -> u8? {
  '0' or 'O' or 'o' or 'Q'               => '0'
  '1' or 'l' or 'I' or 'i' or '|' or '!' => '1'
  '2' or 'Z' or 'z'                      => '2'
  '3'                                    => '3'
  '4'                                    => '4'
  '5' or 'S' or 's'                      => '5'
  '6' or 'G' or 'b'                      => '6'
  '7'                                    => '7'
  '8' or 'B'                             => '8'
  '9' or 'g' or 'q'                      => '9'
  else                                   => none
}

// No digit is ever taken for another one here.
claim every character: u8 {
  if character.is_digit() { as_digit(character) == character }
}

pub fn is_digit_like(character: u8) -> Bool { as_digit(character) is not none }

// Reads a whole number, such as "l2" for 12.
pub fn read_number(text: [u8]) -> Int? {
  if not text.all(is_digit_like) { return none }
  text.filter_map(as_digit).parse_digits(10)
}

table is_confusable_pair(low: u8, high: u8) -> Bool {
  '0'        | '6' or '8' or '9' => true
  '1'        | '7'               => true
  '3' or '6' | '8'               => true
  '5'        | '6' or '8'        => true
  '8'        | '9'               => true
  _          | _                 => false
}

// Whether a smudge or a faint stroke can turn one of these digits into the other.
pub fn are_confusable_digits(a: u8, b: u8) -> Bool {
  // Each pair lets more accounts and dates be joined, so there are just those in NOTES.md.
  claim result == match a {
    '0' => b is '6' | '8' | '9'
    '1' => b is '7'
    '3' => b is '8'
    '5' => b is '6' | '8'
    '6' => b is '0' | '5' | '8'
    '7' => b is '1'
    '8' => b is '0' | '3' | '5' | '6' | '9'
    '9' => b is '0' | '8'
    else => false
  }

  is_confusable_pair(min(a, b), max(a, b))
}

pub spec fn may_be_misread(character: u8, printed: u8) -> Bool {
  as_digit(character) is some(digit) and are_confusable_digits(digit, printed)
}

// The other digits that may have been printed where this character was read.
pub fn lookalike_digits(character: u8) -> List<u8> {
  claim every digit: u8 { result.has(digit) == may_be_misread(character, digit) }

  digit = as_digit(character) else return []
  "0123456789".bytes.filter(other => are_confusable_digits(digit, other))
}

// Whether two texts differ in just one digit, which could have been misread.
pub fn differ_by_a_misread_digit(a: [u8], b: [u8]) -> Bool {
  claim result
    == (a.size == b.size and any at in 0..a.size {
      are_confusable_digits(a[at], b[at]) and a.with_item_at(at, b[at]) == b
    })

  if a.size != b.size { return false }
  at = common_prefix_size(a, b)
  at < a.size and are_confusable_digits(a[at], b[at]) and a[at + 1..] == b[at + 1..]
}

pub fn common_prefix_size(a: [u8], b: [u8]) -> Size {
  claim result <= a.size and result <= b.size and a[..result] == b[..result]
  claim result == a.size or result == b.size or a[result] != b[result]

  var size = 0
  while size < a.size and size < b.size and a[size] == b[size] { size += 1 }
  size
}

// Characters that look alike inside a word have the same shape.
fn shape(character: u8) -> u8 {
  match character.lower_ascii() {
    '0' => 'o'
    '1' | 'i' | '|' | '!' => 'l'
    '5' | '$' => 's'
    '8' => 'b'
    '9' | 'q' => 'g'
    'c' => 'e'
    else => character.lower_ascii()
  }
}

// In a short word, one wrong letter too often makes another word, as "Page 10" does of "page no".
pub const long_word_size = 6

fn is_in_long_word(phrase: [u8], at: Size) -> Bool {
  var start = at
  while start > 0 and phrase[start - 1] != ' ' { start -= 1 }
  phrase.size - start >= long_word_size
    and phrase[start..start + long_word_size].all(byte => byte != ' ')
}

// Returns where `phrase` ends, if the text begins with it and no letter follows. It ignores case,
// lookalikes and lost spaces, and in a long word one letter that's wrong, lost or added.
pub fn match_phrase(text: [u8], phrase: [u8]) -> Size? {
  match_from(text, 0, phrase, allows_typo: true)
}

const word_gap = ascii_set(" .-")

fn match_from(text: [u8], start: Size, phrase: [u8], allows_typo: Bool) -> Size? {
  var at = start
  for index, wanted in phrase {
    if wanted == ' ' {
      at = text.skip(at, word_gap)
    } else if at < text.size and shape(text[at]) == shape(wanted) {
      at += 1
    } else if wanted == 'm' and text[at..].starts_with("rn") {
      at += 2
    } else if allows_typo and is_in_long_word(phrase, index) {
      return match_past_typo(text, at, phrase[index..])
    } else {
      return none
    }
  }

  if at < text.size and text[at].is_letter() { none } else { at }
}

// Tries the character at `at` as a wrong one and as an added one, and then a letter as lost.
fn match_past_typo(text: [u8], at: Size, phrase: [u8]) -> Size? {
  if at < text.size {
    if match_from(text, at + 1, phrase[1..], allows_typo: false) is some(end) { return end }
    if match_from(text, at + 1, phrase, allows_typo: false) is some(end) { return end }
  }

  match_from(text, at, phrase[1..], allows_typo: false)
}

pub fn shapes(name: Str) -> List<u8> { name.replace("rn", "m").bytes.map(shape) }

// The shapes of each two neighboring letters in a name.
pub fn letter_pairs(name: Str) -> Set<(u8, u8)> {
  letters = shapes(name).filter(byte => byte.is_letter() or byte > 127)
  var pairs = Set<(u8, u8)>()
  for at in 1..letters.size { pairs.add((letters[at - 1], letters[at])) }
  pairs
}
