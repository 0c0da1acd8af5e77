// A stacked field has its value below its label. These are listed along with a heading's lines, so
// that one search finds a field in either layout.
import ./account_rows { RowAccount }
import ./columns
import ./label_rows
import ./lines { Line }
import ./printed_numbers

pub type Field = line(Line) | row_account(RowAccount)

// Lists a heading's lines, and then a line "label: value" for each stacked field. `split` gives a
// line's columns.
pub fn list(heading: [Line], split: fn(Line) -> List<Line>) -> List<Field> {
  var fields = List<Field>()
  for at, line in heading {
    // It goes ahead of its labels, since a page belongs to the first account in its heading.
    if account_rows.find(heading, at + 1) is some(account) { fields.push(:row_account(account)) }
    fields.push(:line(line))
  }

  for at in 1..heading.size {
    for line in pair_up(heading[at - 1], heading[at], split) { fields.push(:line(line)) }
  }

  fields
}

pub fn lines_of(take fields: List<Field>) -> List<Line> {
  var listed = List<Line>()
  for field in take fields {
    listed.push(match take field {
      :line(line) => line
      :row_account(account) => account.field
    })
  }

  listed
}

fn pair_up(above: Line, below: Line, split: fn(Line) -> List<Line>) -> List<Line> {
  labels = split(above)
  var values = split(below), fields = List<Line>()
  if values.size > labels.size and printed_numbers.with_closed_groups(below) is some(closed) {
    values = split(closed)
  }

  if labels.size != values.size { return [] }
  for at, label in labels {
    // Where bars divide both further, the last label isn't the first value's.
    if label.plain.contains(columns.clear_bar) and values[at].plain.contains(columns.clear_bar) {
      continue
    }

    if ends_in_label(label) {
      fields.push(label_rows.on_one_line(label.text, values[at].text))
    }
  }

  fields
}

const label_endings: List<Text> = ["number", "no", "date", "period", "statement for"]

fn ends_in_label(column: Line) -> Bool {
  column.plain.last_bytes(1) is ":" | "#"
    or column.find(label_endings).any(found => found.value().is_empty())
}
