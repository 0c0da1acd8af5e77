// The labels that a heading's numbers are printed after, or below.
import ./lines { Found, Line }
import ./printed_numbers

// These show that a line is a row of labels.
pub const account_number: List<Text> = [
  "account number", "account no", "account #", "acct number", "acct no", "acct #", "acc number",
  "acc no", "a/c number", "a/c no",
]

// Each label that says more than just "Account".
pub const full_account: List<Text> = account_number + [
  "acc #", "a/c #", "account id", "acct id", "acc id", "a/c id", "account ref", "acct ref",
  "acc ref", "a/c ref", "account reference",
]

// Those of two words match where the space is lost. They come before "acc", which also matches the
// start of "Acc0untNumber".
pub const account: List<Text> = [
  "account", "acct", "a/c", "account number", "account no", "acct number", "acct no", "a/c no",
  "acc",
]

// These numbers stand in for an account on a page that has none.
pub const stand_in: List<Text> = ["iban"] + card

pub const card: List<Text> = ["card", "policy"]
pub const customer: List<Text> = ["customer"]
pub const reference: List<Text> = ["invoice", "credit note", "receipt", "bill"]
pub const sort_code: List<Text> = ["sort code"]

// Words that are further than this from a label don't change its meaning.
pub const max_context_bytes = 40

// Whether what was found is the start of one of these labels, as "Account" is of "Account no".
pub fn starts_one_of(found: Found, labels: [Text]) -> Bool {
  Line(found.label + found.after.first_bytes(max_context_bytes)).starts_with(labels)
}

// As in "Account #MAR 001", a letter may come right after a number sign.
pub fn is_full(found: Found) -> Bool {
  starts_one_of(found, full_account) or found.after.trim_start().starts_with("#")
}

const number_words: List<Text> = [
  "number is", "number", "num", "no", "nr", "id", "reference", "ref",
]

// A comma there is a misread point.
const number_word_punctuation = ascii_set(" .,:=")

// Skips the "No." that a label's value may start with, and an aside, as in "number (GBP):".
pub fn skip_number_word(value: Str) -> Str {
  var rest = lines.strip_label(value, number_words) else return lines.skip_punctuation(value)
  if rest.trim_start().starts_with("(")
      and rest.first_bytes(max_context_bytes).find(')') is some(end) {
    if not printed_numbers.has_digit(rest[..end]) { rest = rest[end + 1..] }
  }

  lines.skip_punctuation(rest[rest.skip(0, number_word_punctuation)..])
}
