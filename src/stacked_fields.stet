// A stacked field has its value below its label. Putting both on one line lets it be read like any
// other.
import ./account_rows
import ./lines { Line }
import ./printed_numbers

const label_endings: List<Text> = ["number", "no", "date", "period", "statement for"]

// Adds a line "label: value" for each label whose value is printed below it.
pub fn add(heading: [Line], split: fn(Line) -> List<Line>) -> List<Line> {
  var fields = List<Line>()
  for at, line in heading {
    // It goes ahead of its labels, since a page belongs to the first account in its heading.
    if account_rows.find(heading, at + 1) is some(field) { fields.push(field) }
    fields.push(line)
  }

  for at in 1..heading.size {
    labels = split(heading[at - 1])
    var values = split(heading[at])
    if values.size > labels.size and with_closed_groups(heading[at]) is some(closed) {
      values = split(closed)
    }

    if labels.size != values.size { continue }
    for column, label in labels {
      // Where bars divide both further, the last label isn't the first value's.
      if label.plain.contains(" | ") and values[column].plain.contains(" | ") { continue }
      is_label = label.plain.last_bytes(1) is ":" | "#"
        or label.find(label_endings).any(found => found.value().is_empty())
      if is_label { fields.push(Line("{label.text}: {values[column].text}")) }
    }
  }

  fields
}

// The groups of "2041  7733" only look like columns. It's none if the line has no such groups.
fn with_closed_groups(line: Line) -> Line? {
  parts = line.plain.split_text("   ").map(text => text.trim())
  if parts.all(text => printed_numbers.close_groups(text) == text) { return none }
  Line(parts.map(printed_numbers.close_groups).join("   "))
}
