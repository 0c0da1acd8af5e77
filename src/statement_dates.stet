// A heading's "Statement date", and the last day of its "Statement period": finding them, and
// comparing two readings.
import time { Date }
import ./columns
import ./date_labels
import ./dates { Order, Range }
import ./label_rows
import ./lines { Line }
import ./misreads

// The lookalikes depend on how it was printed: 15/05/2026 may be in June, but 15 May 2026 can't be.
pub type StatementDate {
  pub readonly day: Date,
  lookalikes: List<Date>,             // what it would be if one of its digits was misread
  pub readonly range: Range? = none,  // the period that it ends, if its start could be read
}

spec fn StatementDate.may_be(self, day: Date) -> Bool { @day == day or @lookalikes.has(day) }

pub fn are_clearly_different(a: StatementDate, b: StatementDate) -> Bool {
  claim result == not (a.may_be(b.day) or b.may_be(a.day))

  a.day != b.day and not a.lookalikes.has(b.day) and not b.lookalikes.has(a.day)
}

pub table Field | label: Str {
  date          | "statement date"
  period_end    | "statement period"
}

pub const labels: List<Text> = Field.all.map(field => "{field.label}")

pub fn find(field: Field, heading: [Line], order: Order) -> StatementDate? {
  for at, line in heading {
    places = line.find([field.label]).filter(found => not found.follows(date_labels.other_times))
    label = places.first() else continue
    below = heading.get(at + 1) else Line("")
    for found in places {
      value = found.cell_value()
      date = match field {
        :date => read(value, order)
        :period_end => read_period_end(value, next_line: below.plain, order)
      }

      if date is not none { return date }
    }

    stacked =
      read_in_column(field, line, below, order) else read_in_row(field, line, label, below, order)
    if stacked is not none { return stacked }
  }

  none
}

// Finds the end of "Statement for 1 March to 31 March 2026". A single date is no period there.
pub fn find_titled_period_end(heading: [Line], order: Order) -> StatementDate? {
  for at, line in heading {
    for title in date_labels.find_titles(line) {
      text = title.cell_value().first_bytes(max_range_bytes)

      // In "Statement for 20417733 - 31 March 2026", the number is no misread start.
      if text.cut(' ').0.parse_digits(10) is some(number) and number > 99 { continue }
      below = heading.get(at + 1) else Line("")
      if read_smudged_range_end(text, next_line: below.plain, order) is some(end) { return end }
    }
  }

  none
}

fn read_in_column(field: Field, row: Line, values: Line, order: Order) -> StatementDate? {
  (above, below) = (columns.at_gaps(row), columns.at_gaps(values))
  if above.size != below.size { return none }
  match field {
    :date =>
      read(below[try above.find_where(column => column.is_label([field.label]))].plain, order)
    :period_end => {
      at = try above.find_where(column => column.is_label(period_labels))
      read_period_end(below[at].plain, next_line: "", order)
    }
  }
}

// If there's a value for each label that asks for one, they're in the same order. A line with
// labels of its own doesn't hold the row's values.
fn read_in_row(
  field: Field,
  row: Line,
  found: lines.Found,
  values: Line,
  order: Order,
) -> StatementDate? {
  if label_rows.find(row, [field.label]) is none { return none }
  if values.plain.has(':') or values.has(["date", "due", "period"]) { return none }
  (word, printed) = match field {
    :date => ("date", word_tails(values.plain).filter_map(text => read(text, order)))
    :period_end => ("period", range_ends(values.plain, order))
  }

  (earlier, later) = (Line(found.before).find([word]).size, Line(found.after).find([word]).size)
  if printed.size == earlier + 1 + later { printed[earlier] } else { none }
}

// The text from each of its words on.
fn word_tails(text: Str) -> List<Str> {
  var tails = List<Str>()
  for at in 0..text.size {
    if at == 0 or text[at - 1] is ' ' | '|' { tails.push(text[at..]) }
  }

  tails
}

// "1 May 26 to 31 May 26" is found again at its second and third words.
fn range_ends(text: Str, order: Order) -> List<StatementDate> {
  var ends = word_tails(text).filter_map(tail => read_range_end(tail, order))
  ends.dedup_by(end => StatementDate { ..end, range: none })
  ends
}

// Reads the last day of the range that a text begins with. A single date is no range.
fn read_range_end(text: Str, order: Order) -> StatementDate? {
  range = text.first_bytes(max_range_bytes)
  end = try read(try dates.skip_range_start(range, order), order)
  StatementDate { ..end, range: dates.read_range(range, order) }
}

const ending_words: List<Text> = ["ending on", "ending", "ended", "end date", "end"]

const period_labels: List<Text> =
  ending_words.map(word => "statement period {word}") + ["statement period"]

fn read_period_end(value: Str, next_line: Str, order: Order) -> StatementDate? {
  if lines.strip_label(value, ending_words) is some(end) {
    return read(lines.skip_punctuation(end), order)
  }

  after_from = lines.strip_label(value, ["from"])
  text = lines.skip_punctuation(after_from else value).first_bytes(max_range_bytes)
  if read_smudged_range_end(text, next_line, order) is some(end) { return end }

  // Where the end was lost, the start mustn't stand in for it.
  is_start = after_from is not none or dates.skip_range_start(text, order) is not none
  if is_start { none } else { read(text, order) }
}

// A range may go on in the next line, and its start or its link may be misread.
fn read_smudged_range_end(text: Str, next_line: Str, order: Order) -> StatementDate? {
  if text.is_empty() { return none }
  if read_range_end("{text} {next_line.first_bytes(max_range_bytes)}", order) is some(end) {
    return end
  }

  (_, rest) = dates.read_prefix(text, order) else return read_after_lost_start(text, order)
  end = try skip_other_link(rest.trim_start(), order)
  range = dates.read_range("{text[..text.size - rest.size]} to {end}", order)
  StatementDate { ..try read(end, order), range }
}

const other_links: List<Text> = ["to:", "until", "till", "thru"]

// Skips one of those, or a link that was misread, unless the link was lost.
fn skip_other_link(text: Str, order: Order) -> Str? {
  if dates.read_prefix(text, order) is not none { return text }
  (word, rest) = text.cut(' ')
  is_link = word.size <= 2 or lines.strip_label(word, other_links) is not none
  if is_link { (try rest).trim_start() } else { none }
}

// Reads the end of "81 May 2026 to 30 June 2026", but not of "changes to 30 June 2026".
fn read_after_lost_start(text: Str, order: Order) -> StatementDate? {
  column = Line(columns.first(text))
  link = try column.find(dates.link_words + ["-"]).first()
  is_start = link.before.is_empty() or text[0].is_digit() or dates.starts_with_month(text)
  if is_start and link.before.words().count() <= 3 { read(link.value(), order) } else { none }
}

// This keeps the work for each word of a long line small.
const max_range_bytes = 100

fn read(text: Str, order: Order) -> StatementDate? {
  claim match dates.read_prefix(text, order) {
    none => result is none
    some((day, rest)) => result is some(date)
      and date.day == day
      and date.lookalikes == lookalikes_of(text, rest, order)
  }

  (day, rest) = try dates.read_prefix(text, order)
  StatementDate { day, lookalikes: lookalikes_of(text, rest, order) }
}

// `rest` is the part of the text that comes after its date.
fn lookalikes_of(text: Str, rest: Str, order: Order) -> List<Date> {
  // They're just the days that are read if one of the date's digits is swapped for its lookalike.
  claim every day: Date {
    result.has(day) == any at in 0..text.size - rest.size {
      any digit: u8 {
        misreads.may_be_misread(text[at], digit) and read_with(digit, at, text, rest, order) == day
      }
    }
  }

  var lookalikes = List<Date>()
  for at in 0..text.size - rest.size {
    invariant every day: Date {
      lookalikes.has(day) == any before in 0..at {
        any digit: u8 {
          misreads.may_be_misread(text[before], digit)
            and read_with(digit, before, text, rest, order) == day
        }
      }
    }

    lookalikes += misreads.lookalike_digits(text[at])
      .filter_map(digit => read_with(digit, at, text, rest, order))
  }

  lookalikes
}

// Reads a text's date as if it had this digit at `at`.
fn read_with(digit: u8, at: Size, text: Str, rest: Str, order: Order) -> Date? {
  printed = text[..text.size - rest.size]
  range_end = rest.first_bytes(max_range_bytes)  // The year may only be printed there.
  other = "{printed[..at]}{Char(digit)}{printed[at + 1..]}{range_end}"
  (try dates.read_prefix(other, order)).0
}
