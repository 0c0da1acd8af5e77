// Sums of money, and the balances that one page hands on to the next.
import ./dates
import ./lines { Found, Line }
import ./misreads

// The size of a sum. Its sign is dropped, since a minus or a "DR" is easily lost in scanning.
pub type Amount = Decimal(2)

const leaders = ascii_set(" $(-+")

const amount_bytes =
  ascii_set_where(byte => misreads.is_digit_like(byte) or byte is ',' | '.' | '\'')

// Reads 1,234.50 or 1.234,50. Since points and commas get mixed up, either can come before the
// cents.
pub fn read_prefix(text: Str) -> Amount? {
  written = take_figures(text)
  if written.size < 4 or written[written.size - 3] is not '.' | ',' { return none }

  // This rules out a date such as 31.03.26, and a word such as "is.so".
  if written.get(written.size - 6) is some('.' | ',') { return none }
  if not written.bytes.any(byte => byte.is_digit()) { return none }

  Amount.units(try written.bytes.filter_map(misreads.as_digit).parse_digits(10))
}

fn take_figures(text: Str) -> Str {
  start = text.skip(0, leaders)
  text[start..text.skip(start, amount_bytes)].trim_chars(ascii_set(".,|"))
}

// Whether a word is an amount with two real digits. With one, it may be a speck such as "l.0o".
pub fn is_legible(word: Str) -> Bool {
  read_prefix(word) is not none and take_figures(word).bytes.count(byte => byte.is_digit()) >= 2
}

const currency_signs: List<Text> = ["£", "$", "€"]

// Whether a line has a sum such as "£15". With no cents, only its sign shows that it's money.
pub fn has_whole_sum(line: Line) -> Bool {
  currency_signs.any(sign => {
    line.text.split_text(sign)[1..].any(after => is_figures(after.trim_start().cut(' ').0))
  })
}

fn is_figures(word: Str) -> Bool {
  end = word.skip(0, amount_bytes)
  word[..end].bytes.any(byte => byte.is_digit())
    and (end == word.size or not word[end].is_letter())
    and dates.read_prefix(word, :day_first) is none
}

pub fn first_in(text: Str) -> Amount? {
  for word in text.words() {
    if read_prefix(word) is some(amount) { return amount }
  }

  none
}

pub fn may_be_same(a: Amount, b: Amount) -> Bool {
  a == b or misreads.differ_by_a_misread_digit(a.text(), b.text())
}

pub const opening_labels: List<Text> = ["opening balance", "previous balance", "beginning balance"]
pub const closing_labels: List<Text> = ["closing balance", "ending balance"]

const other_closing_words: List<Text> = ["previous", "prev", "prior", "average", "avg"]

// Whether a closing balance's label is only the end of another, as in "Average closing balance".
pub fn is_other_closing(found: Found) -> Bool {
  found.follows(other_closing_words) and found.is_one_of(closing_labels)
}

pub data Balances { brought_forward: Amount? = none, carried_forward: Amount? = none }

// A closing balance isn't one of these. It matches the opening balance of the next month's
// statement, which is another document.
const brought_labels: List<Text> = [
  "brought forward", "brought fwd", "b/fwd", "b/f", "from previous page",
]

const carried_labels: List<Text> = [
  "carried forward", "carried fwd", "c/fwd", "c/f", "to next page",
]

const two_way_labels: List<Text> = ["balance forward", "carried over"]

pub fn find_balances(page: [Line]) -> Balances {
  var balances = Balances {}, has_seen_amount = false
  for line in page {
    if first_in(line.plain) is none { continue }
    two_way = amount_after(line, two_way_labels)
    brought = amount_after(line, brought_labels) else if has_seen_amount { none } else { two_way }
    carried = amount_after(line, carried_labels) else if has_seen_amount { two_way } else { none }
    balances.brought_forward = balances.brought_forward else brought
    balances.carried_forward = carried else balances.carried_forward
    has_seen_amount = true
  }

  balances
}

fn amount_after(line: Line, labels: [Text]) -> Amount? {
  first_in((try line.find(labels).first()).after)
}
