import ./printed_numbers
import ./printings { EightDigits }

fn likeness(a: Str, b: Str) -> Likeness {
  compare(
    printed_numbers.read(a) else panic("unreadable"),
    printed_numbers.read(b) else panic("unreadable"),
  )
}

test "which readings may be of one number" {
  expect likeness(
    "20417733",
    each("2O4l7733", "0020417733", "****7733", "GB29 NWBK 6016 1320 4177 33"),
  ) == :same
  expect likeness("20417733", each("20417738", "28417738", "2041733", "204?7733", "**7738"))
    == :maybe_misread
  expect likeness(
    "20417733",
    each("20417734", "20147733", "28477738", "7733", "****7744", "99887766"),
  ) == :clearly_different
}

test "one lost character is a misread, even in a number that starts with 0" {
  expect likeness("01234567", each("0123467", "0123456")) == :maybe_misread
  expect likeness("01234567", each("012347", "0123469", "**0123456")) == :clearly_different
}

test "a comparison is the same both ways round" (a: Identifier, b: Identifier) {
  expect compare(a, b) == compare(b, a)
  expect compare(a, a) == :same
}

type Place = Int where 0 <= it < 8
type Digit = Int where 0 <= it <= 9

test "a digit that two cards both print counts the same before the mask as after it" (
  number: EightDigits,
  at: Place,
  digit: Digit,
) {
  digits = "{number}"
  other = "{digits[..at]}{digit}{digits[at + 1..]}"
  for stars in [" **** ", "-XXXX-", "** "] {
    for size in 1..=8 {
      expect likeness("{digits}{stars}7733", "{other[..size]}{stars}7733")
        == likeness("****{digits[..size]}", "****{other[..size]}")
    }
  }
}

test "a card's first digits may be misread, or not be printed" {
  card = "4100 **** **** 7733"
  expect likeness(card, each("4l0O **** **** 7733", "**** 7733", "ending 7733", "4100 12** 733"))
    == :same
  expect likeness(card, each("4700 **** 7733", "41?0 **** 7733", "4700 **** 7738"))
    == :maybe_misread
  expect likeness(card, each("4780 **** 7733", "55OO **** 7733", "4100 **** 7734"))
    == :clearly_different
}

test "digits before a mask are compared with the start of a number of 15 or 16 digits" {
  card = each("4111 1111 1111 7733", "4111 111111 17733", "4l11 11?1 11S1 7733")
  expect likeness(card, each("4111 **** **** 7733", "4111 11** 7733", "**** 7733")) == :same
  expect likeness(card, "4711 **** **** 7733") == :maybe_misread
  expect likeness(card, each("5500 **** **** 7733", "4771 **** 7733")) == :clearly_different
  expect likeness("5500 **** **** 7733", card) == :clearly_different
}

test "no other unmasked number is compared by its start" {
  other = each("20417733", "4111 1111 11 7733", "4111 1111 1111 1 7733", "BE68 5390 0754 7733")
  expect likeness("5500 **** **** 7733", other) == :same
  expect likeness("4929 1234 5678 7733", "929 1234 5678 7733") == :maybe_misread
}
