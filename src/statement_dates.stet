// The date that a heading labels "Statement date": finding it, and comparing two readings.
import time { Date }
import ./dates { Order }
import ./label_rows
import ./lines { Line }
import ./misreads

// The lookalikes depend on how it was printed: 15/05/2026 may be in June, but 15 May 2026 can't be.
pub data StatementDate {
  day: Date,
  lookalikes: List<Date>,  // what it would be if one of its digits was misread
}

pub fn are_clearly_different(a: StatementDate, b: StatementDate) -> Bool {
  a.day != b.day and not a.lookalikes.has(b.day) and not b.lookalikes.has(a.day)
}

pub const labels: List<Text> = ["statement date"]

const other_statements: List<Text> = ["previous", "prev", "prior", "last", "next"]

pub fn find(heading: [Line], order: Order) -> StatementDate? {
  for at, line in heading {
    places = line.find(labels).filter(found => not found.follows(other_statements))
    for found in places {
      if read(found.value().trim_prefix("|").trim_start(), order) is some(date) { return date }
    }

    label = places.first() else continue
    below = heading.get(at + 1) else continue
    stacked = read_in_column(line, below, order) else read_in_row(line, label, below, order)
    if stacked is not none { return stacked }
  }

  none
}

fn read_in_column(row: Line, values: Line, order: Order) -> StatementDate? {
  (above, below) = (row.columns(), values.columns())
  at = try above.find_where(column => {
    lines.strip_label(column.plain, labels) is some(rest)
      and lines.skip_punctuation(rest).is_empty()
  })

  if above.size == below.size { read(below[at].plain, order) } else { none }
}

// If there's a date for each label that asks for one, they're in the same order. A line with labels
// of its own doesn't hold the row's values.
fn read_in_row(row: Line, found: lines.Found, values: Line, order: Order) -> StatementDate? {
  if label_rows.find(row, labels) is none { return none }
  if values.plain.has(':') or values.has(["date", "due", "period"]) { return none }
  var printed = List<StatementDate>()
  for at in 0..values.plain.size {
    starts_word = at == 0 or values.plain[at - 1] is ' ' | '|'
    if starts_word and read(values.plain[at..], order) is some(date) { printed.push(date) }
  }

  (earlier, later) = (Line(found.before).find(["date"]).size, Line(found.after).find(["date"]).size)
  if printed.size == earlier + 1 + later { printed[earlier] } else { none }
}

const max_range_end_bytes = 40

fn read(text: Str, order: Order) -> StatementDate? {
  (day, rest) = try dates.read_prefix(text, order)
  printed = text[..text.size - rest.size]
  range_end = rest.first_bytes(max_range_end_bytes)  // The year may only be printed there.
  var lookalikes = List<Date>()
  for at, byte in printed.bytes {
    for digit in misreads.lookalike_digits(byte) {
      other = "{printed[..at]}{Char(digit)}{printed[at + 1..]}{range_end}"
      if dates.read_prefix(other, order) is some((date, _)) { lookalikes.push(date) }
    }
  }

  StatementDate { day, lookalikes }
}
