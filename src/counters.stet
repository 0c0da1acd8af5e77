// Page counters, such as "Page 2 of 5".
import ./amounts
import ./columns
import ./lines { Line }
import ./misreads

// A longer number after "Page" is a reference or a misread.
pub type PageNumber = Int where 1 <= it <= 9999

pub data Counter {
  number: PageNumber,
  total: PageNumber? = none,
  is_running: Bool = false,  // it may go on from one statement to the next, as "Sheet 41" does
}

pub fn Counter.promises_more(self) -> Bool { @total is some(total) and @number < total }

// Whether both counters could have been printed with the same total.
pub fn Counter.may_share_total(self, other: Counter) -> Bool {
  match (@total, other.total) {
    (some(a), some(b)) => a == b or misreads.differ_by_a_misread_digit("{a}", "{b}")
    (some(total), none) => other.number <= total
    (none, some(total)) => @number <= total
    (none, none) => true
  }
}

// Whether this is the counter to expect `distance` pages after an earlier one.
pub fn Counter.follows(self, earlier: Counter, distance: Int) -> Bool {
  @number - earlier.number == distance and @may_share_total(earlier)
}

// Finds a page's own counter among the lines at its top and bottom. One with a total is preferred.
pub fn find(margins: [Line]) -> Counter? {
  counters = margins.filter_map(read)
  counters.first_where(counter => counter.total is not none) else counters.first()
}

const sheet_labels: List<Text> = ["sheet number", "sheet no", "sheet"]
const labels: List<Text> = ["page no", "page", "pg"] + sheet_labels

pub fn starts_with_sheet_number(line: Line) -> Bool {
  line.starts_with(sheet_labels) and read(line) is not none
}

// After one of these, "page 3" is some other page, and "sheet 2025" no page at all.
const referring_words: List<Text> = ["on", "see", "from", "to", "at", "in", "of", "and", "balance"]

fn read(line: Line) -> Counter? {
  for found in line.find(labels) {
    if found.follows(referring_words) { continue }
    (counter, rest) = read_prefix(found.value()) else continue
    if counter.total is not none { return counter }
    if not is_mention(found, rest) {
      return Counter { ..counter, is_running: is_running_sheet(found) }
    }
  }

  // With no label, it has to stand alone as "2 of 5", "2/5" or "- 2 -". A lone "1" may be a speck.
  (counter, rest) = try read_prefix(line.plain.trim_chars(ascii_set(" -()[]")))
  is_framed = line.plain.starts_with("-") and line.plain.ends_with("-")
  has_digit = line.plain.bytes.any(byte => byte.is_digit())
  is_month = line.plain.starts_with("0") or (counter.total is some(year) and year >= 1900)
  if not rest.is_empty() or not has_digit or is_month { return none }
  if counter.total is not none or is_framed { counter } else { none }
}

const pointing_words: List<Text> = ["this", "next", "previous"]

// Whether a label and a number with no total are just part of other text. `rest` follows the
// number.
fn is_mention(found: lines.Found, rest: Str) -> Bool {
  is_word = found.value().cut(' ').0.equals_no_case_ascii("is")  // It has the shape of 15.
  next = if rest.starts_with(" ") { rest.get(1) } else { none }
  if is_word or found.follows(pointing_words) or next is some('a'..='z') { return true }

  // As in "Plywood sheet 2 24.00" and "Mr J Page   12 High Street".
  ends_a_name = found.follows_a_word() and not found.follows(["statement", "invoice"])
  is_quantity = amounts.read_prefix(rest) is not none
  is_address = columns.ends_at_label(found) and next is some('A'..='Z')
  ends_a_name and (is_quantity or is_address)
}

// "Sheet 2 of ~" has a total, though it can't be read.
fn is_running_sheet(found: lines.Found) -> Bool {
  next_word = found.value().words().get(1) else ""
  lines.strip_label(found.label, sheet_labels) is not none
    and lines.strip_label(next_word, ["of"]) is none
}

// Reads "2", "2 of 5" or "2/5", and returns the rest of the text too.
fn read_prefix(text: Str) -> (Counter, Str)? {
  (number, rest) = try read_page_number(text)
  spaced = rest.trim_start()
  is_of = spaced.size >= 2 and spaced[0] is 'o' | 'O' | '0' and spaced[1] is 'f' | 'F' | 't'
  if not is_of and not spaced.starts_with("/") { return (Counter { number }, rest) }

  (total, tail) = read_page_number(spaced[if is_of { 2 } else { 1 }..].trim_start())
    else return (Counter { number }, "")

  if not is_of and tail.starts_with("/") { return none }  // It's a date.

  // In "8 of 3", there's no telling which number was misread.
  if number <= total { (Counter { number, total }, tail) } else { none }
}

fn read_page_number(text: Str) -> (PageNumber, Str)? {
  if amounts.read_prefix(text) is not none { return none }
  var end = 0
  while end < text.size and misreads.is_digit_like(text[end]) { end += 1 }
  if end > 0 and text.get(end) is some('f' | 'F') {
    end -= 1  // That was the o of "2of5".
  } else if end < text.size and text[end].is_letter() {
    return none
  }

  (try PageNumber.of(try misreads.read_number(text[..end])), text[end..])
}
