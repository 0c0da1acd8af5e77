// An account, customer or invoice number as it was read, and whether two readings may be one
// number.
import ./misreads

pub data Identifier {
  characters: Text,         // digits and capitals, with ? for one that couldn't be read
  is_masked: Bool = false,  // only its end was printed, as in "****4417"
  before_mask: Text = "",   // but for these first digits, as in "5500 **** 4417"
}

pub fn Identifier.in_full(self) -> Text {
  if @before_mask.is_empty() { @characters } else { "{@before_mask}****{@characters}" }
}

// It's the same for two readings if they differ only by letters for digits, and by zeros in front.
pub fn Identifier.as_digits(self) -> List<u8> {
  digits = shapes(@characters)
  digits[digits.skip(0, "0")..]
}

pub type Likeness = same | maybe_misread | clearly_different

// An IBAN or a number with its branch code ends in an account number at least this long.
pub const min_local_number_size = 7

// Two readings are clearly different unless a misread explains the difference: one lost character,
// or one unreadable or lookalike digit, or two of those in a number of eight or more. The digits
// before a mask are compared in the same way, by themselves.
pub fn compare(a: Identifier, b: Identifier) -> Likeness {
  claim (result is :clearly_different)
    == not ((may_be_reading_of(a, b) or may_be_reading_of(b, a)) and may_start_alike(a, b))

  // One digit that no smudge explains keeps two accounts apart, such as 20417733 and 20417734.
  claim every at, digit in a.characters.bytes {
    if a.characters.size == b.characters.size and are_unlike_digits(digit, b.characters[at]) {
      result is :clearly_different
    }
  }

  // So does one that both print before a mask.
  claim every at, digit in a.before_mask.bytes {
    if at < b.before_mask.size and are_unlike_digits(digit, b.before_mask[at]) {
      result is :clearly_different
    }
  }

  // And one before a mask that a whole card's number doesn't start with.
  claim every at, digit in a.before_mask.bytes {
    if is_whole_card(b) and at < b.characters.size and are_unlike_digits(digit, b.characters[at]) {
      result is :clearly_different
    }
  }

  // A statement is never split over a number that was read the same way twice, even if only one
  // page prints its first digits. A whole card's number has no more to print.
  claim if a.characters == b.characters and a.before_mask.bytes.is_prefix_of(b.before_mask.bytes) {
    result is :same or (is_whole_card(a) and b.before_mask != "")
  }

  by_end = if a.characters.size <= b.characters.size {
    compare_with_longer(a, b)
  } else {
    compare_with_longer(b, a)
  }

  match (compare_starts(a, b), by_end) {
    (:clearly_different, _) | (_, :clearly_different) => :clearly_different
    (:same, :same) => :same
    else => :maybe_misread
  }
}

// Compares the digits before a mask with as many first digits as the other number shows.
pub fn compare_starts(a: Identifier, b: Identifier) -> Likeness {
  if a.before_mask.is_empty() and b.before_mask.is_empty() { return :same }
  (first, second) = (a.first_digits(), b.first_digits())
  size = min(first.size, second.size)
  compare_shapes(shapes(first)[..size], shapes(second)[..size])
}

// An unmasked number of another length than a card's may be just the end of a longer one.
fn Identifier.first_digits(self) -> Str {
  is_card = not @is_masked
    and @characters.size is 15 | 16
    and @characters.bytes.all(byte => misreads.is_digit_like(byte) or byte == '?')
  if is_card and @before_mask.is_empty() { @characters } else { @before_mask }
}

spec fn may_start_alike(a: Identifier, b: Identifier) -> Bool {
  start_alike(a.before_mask, b.before_mask)
    and (not is_whole_card(a) or start_alike(a.characters, b.before_mask))
    and (not is_whole_card(b) or start_alike(a.before_mask, b.characters))
}

spec fn start_alike(a: Str, b: Str) -> Bool {
  size = min(a.size, b.size)
  is_smudged(shapes_of(a)[..size], shapes_of(b)[..size])
}

spec fn is_whole_card(number: Identifier) -> Bool {
  not number.is_masked
    and number.before_mask == ""
    and 15 <= number.characters.size <= 16
    and every byte in number.characters.bytes { misreads.as_digit(byte) is not none or byte == '?' }
}

spec fn may_be_reading_of(part: Identifier, whole: Identifier) -> Bool {
  (short, long) = (shapes_of(part.characters), shapes_of(whole.characters))
  extra = long.size - short.size
  if extra < 0 { return false }
  may_be_end = part.is_masked
    or (short.size >= 7 and extra >= 6)
    or every at in 0..extra { long[at] == '0' }
  (may_be_end and is_smudged(short, long[extra..]))
    or (not part.is_masked and has_lost_one(short, long))
}

spec fn shapes_of(characters: Str) -> [u8] {
  characters.bytes.map(character => misreads.as_digit(character) else character)
}

spec fn is_smudged(a: [u8], b: [u8]) -> Bool {
  a.size == b.size
    and (every at in 0..a.size { may_be_one_character(a[at], b[at]) })
    and differences(a, b, a.size) <= if a.size >= 8 { 2 } else { 1 }
}

spec fn may_be_one_character(a: u8, b: u8) -> Bool {
  a == b or a == '?' or b == '?' or misreads.are_confusable_digits(a, b)
}

spec fn differences(a: [u8], b: [u8], end: Int) -> Int {
  range_list(0, end).count(at => a.get(at) != b.get(at))
}

spec fn has_lost_one(short: [u8], long: [u8]) -> Bool {
  any at in 0..long.size { long.without(at) == short }
}

spec fn are_unlike_digits(a: u8, b: u8) -> Bool {
  a.is_digit() and b.is_digit() and a != b and not misreads.are_confusable_digits(a, b)
}

fn compare_with_longer(shorter: Identifier, longer: Identifier) -> Likeness {
  (short, long) = (shapes(shorter.characters), shapes(longer.characters))
  extra = long.size - short.size
  is_ending = shorter.is_masked
    or long[..extra].all(digit => digit == '0')
    or (short.size >= min_local_number_size and extra >= 6)
  by_end: Likeness = if is_ending {
    compare_shapes(short, long[extra..])
  } else {
    :clearly_different
  }

  if by_end is not :clearly_different or shorter.is_masked { return by_end }
  if lacks_one(short, long) { :maybe_misread } else { :clearly_different }
}

fn compare_shapes(a: [u8], b: [u8]) -> Likeness {
  require a.size == b.size
  claim (result is :clearly_different) == not is_smudged(a, b)
  claim (result is :same) == (a == b)

  var misread_count = 0
  for at, one in a {
    // Each difference so far has been counted, and may be a misread.
    invariant misread_count == differences(a, b, at)
    invariant every before in 0..at { may_be_one_character(a[before], b[before]) }

    other = b[at]
    if one == other { continue }
    if one != '?' and other != '?' and not misreads.are_confusable_digits(one, other) {
      return :clearly_different
    }

    misread_count += 1
  }

  allowed = if a.size >= 8 { 2 } else { 1 }
  if misread_count == 0 {
    :same
  } else if misread_count <= allowed {
    :maybe_misread
  } else {
    :clearly_different
  }
}

fn lacks_one(short: [u8], long: [u8]) -> Bool {
  claim result == has_lost_one(short, long)

  if long.size != short.size + 1 { return false }
  at = misreads.common_prefix_size(short, long)
  short[at..] == long[at + 1..]
}

pub fn shapes(characters: Str) -> List<u8> {
  characters.bytes.map(character => misreads.as_digit(character) else character)
}
