// Sort codes, which may share a label with an account, as in "Sort code / Account no".
import ./identifiers { Identifier }
import ./lines { Found, Line }
import ./misreads
import ./number_labels
import ./printed_numbers

// A sort code has six digits, and a misread may lose one or add one.
const min_size = 5
const max_size = 7
const separators = ascii_set(" -./")

// This leaves room for an IBAN in groups, and a sort code.
pub const max_shared_value_bytes = 60

pub fn is_sort_code(word: Str) -> Bool {
  pairs = word.split('-').list()
  pairs.size == 3 and pairs.all(pair => pair.size == 2) and printed_numbers.has_digit(word)
}

pub fn has_sort_code(line: Line) -> Bool {
  line.has(number_labels.sort_code) or line.plain.words().any(is_sort_code)
}

// Whether `whole` may be `part` run together with a sort code.
pub fn adds_a_sort_code(whole: Identifier, part: Identifier) -> Bool {
  extra = whole.characters.size - part.characters.size
  whole.characters.contains(part.characters) and min_size <= extra <= max_size
}

// Whether it's just "Sort code / Account no", in either order.
pub fn is_shared_label(label: Line) -> Bool {
  is_label_pair(label, number_labels.sort_code, number_labels.full_account)
    or is_label_pair(label, number_labels.full_account, number_labels.sort_code)
}

fn is_label_pair(label: Line, first: [Text], second: [Text]) -> Bool {
  rest = lines.skip_punctuation(lines.strip_label(label.plain, first) else return false)
  is_slash(rest.first_bytes(1)) and Line(rest[1..]).is_label(second)
}

// Whether two labels share a value, as "Sort code / Account no" do. Their slash may have been lost.
pub fn joins_labels(gap: Str, value: Str) -> Bool {
  is_slash(gap) or (gap.is_empty() and value.has('/'))
}

fn is_slash(word: Str) -> Bool {
  word == "/" or (word.size == 1 and misreads.as_digit(word[0]) == '1')
}

// Returns the value of "Account no / Sort code". In "Current Account / Sort code: 20-41-77", the
// first half is no label.
pub fn after_shared_label(found: Found) -> Str? {
  rest = number_labels.skip_number_word(found.value())
  gap = if is_slash(rest.first_bytes(1)) { rest.first_bytes(1) } else { "" }
  value = lines.skip_punctuation(
    try lines.strip_label(rest[gap.size..].trim_start(), number_labels.sort_code)
  )
  own = Line(found.label + found.after[..found.after.size - rest.size])
  is_label = own.starts_with(number_labels.full_account) or (found.before.is_empty() and gap == "/")
  if not is_label or own.plain.has(':') or not joins_labels(gap, value) { return none }
  value.trim_prefix("|").trim_start()
}

// Returns the text from the second number of "20-41-77 / 20417733" on.
pub fn account_after(text: Str) -> Str? {
  var end = 0, size = 0
  while size < min_size {
    start = text.skip(end, separators)
    end = text.skip(start, printed_numbers.group_bytes)
    if end == start { return none }
    size += end - start
  }

  if size > max_size or end == text.size { return none }
  rest = text[text.skip(end, separators)..]
  if rest.cut(' ') is (word, some(tail)) and is_slash(word) { tail.trim_start() } else { rest }
}

// Returns the first number of "20417733 / 20-41-77". The slash may be misread or lost, and the
// account may have one of its own.
pub fn account_before(value: Str) -> Text {
  words = value.first_bytes(max_shared_value_bytes).split(' ').list()
  text = words.map(word => if is_slash(word) { "/" } else { word }).join(" ")
  for gap in "/ ".bytes {
    for at, byte in text.bytes {
      if byte == gap and starts_with_sort_code(text[at + 1..]) { return text[..at] }
    }
  }

  text.cut('/').0
}

fn starts_with_sort_code(text: Str) -> Bool {
  printed_numbers.read_groups(text.trim_start().cut('/').0) is some(code)
    and min_size <= code.size <= max_size
}

// Where the label doesn't mention a sort code, all of "20-41-77 / 20417733" is the account.
pub fn read_with_account(value: Str) -> Identifier? {
  (code, rest) = value.first_bytes(max_shared_value_bytes).cut(' ')
  if not is_sort_code(code) { return none }
  number = try printed_numbers.read_unbroken((try rest).trim_chars(separators).cut(' ').0)
  Identifier {
    characters: printed_numbers.restore_digits(code.replace("-", "")) + number.characters,
  }
}
