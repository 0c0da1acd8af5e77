// Rows of labels, such as "Account Name Sortcode Account Number", whose values are on the next
// line. Recognition often closes the gaps between columns, so a row is told by its words.
import ./columns
import ./lines { Found, Line }

// Finds one of the labels in a line, if the line is such a row.
pub fn find(line: Line, labels: [Text]) -> Found? {
  found = try line.find(labels).first()
  row = columns.at_gaps(line)

  // An address or a counter may be printed beside the row, but a blank field in a form is no row.
  has_value = if found.after.trim_start().starts_with(":") {
    has_number(line) or not line.plain.ends_with(":")
  } else {
    row.any(column => column.has(labels) and has_number(column))
  }

  if has_value or row.any(is_sentence) { none } else { found }
}

pub data Cell { label: Line, value: Line }

// Pairs each label with the value under it, provided that both lines have as many columns. Below a
// row with no bars, a bar is likelier a misread 1 than the edge of a column.
pub fn cells(labels: Line, values: Line) -> List<Cell> {
  (above, below) = if labels.plain.has('|') {
    (columns.at_gaps_and_all_bars(labels), columns.at_gaps_and_all_bars(values))
  } else {
    (columns.at_gaps(labels), columns.at_gaps(values))
  }

  if above.size != below.size { return [] }
  List.filled_by(above.size, at => Cell { label: above[at], value: below[at] })
}

// Sets a value after its label, for the rules that read a field on one line.
pub fn on_one_line(label: Str, value: Str) -> Line { Line("{label}: {value}") }

// A lone digit may be a misread letter.
pub fn has_number(line: Line) -> Bool {
  line.plain.bytes.split_where(byte => not byte.is_digit()).any(digits => digits.size >= 2)
}

const request_words: List<Text> = ["please", "quote", "call", "enquiries", "you", "we"]

const label_words: List<Text> = [
  "account", "number", "no", "name", "holder", "type", "sort code", "sort", "code", "branch",
  "statement", "date", "period", "balance", "sheet", "page", "your", "of",
]

// A label starts with a capital, and has few other words than the usual ones after it.
fn is_sentence(column: Line) -> Bool {
  words = column.plain.words().list()
  column.has(request_words)
    or words
      .split_where(word => word[0] is not 'a'..='z')
      .any(
        run => run.size >= 3
          and run.count(word => lines.strip_label(word, label_words) is none) >= 2
      )
}
