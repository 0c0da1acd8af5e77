// The labels and titles that a date is printed with, and whether they make it the document's own.
import ./columns
import ./dates
import ./label_rows
import ./lines { Found, Line }

pub const date: List<Text> = [
  "date of issue", "date issued", "date", "issued on", "issued", "as of", "as at",
]

pub const period: List<Text> = ["period"]

// These make it the date of something other than the document.
pub const other_events: List<Text> = [
  "due", "payment", "delivery", "ship", "order", "start", "opening", "expiry", "renewal", "birth",
  "value", "balance", "to", "was", "were",
]

pub const other_times: List<Text> = ["previous", "prev", "prior", "last", "next"]

// As in "Previous period" and "Next statement date".
pub fn is_of_another_time(found: Found) -> Bool {
  found.follows(other_times)
    or (found.follows(["statement", "invoice", "bill"])
      and lines.ends_with_word(found.before.trim_end().cut_last(' ').0, other_times))
}

// A plain "Closing date" or "Review date" may be the document's own.
const other_event_phrases: List<Text> = ["maturity", "account open"]
  + other_times.map(which => "{which} closing")
  + other_times.map(which => "{which} review")

pub fn is_of_another_event(found: Found) -> Bool {
  found.follows(other_events) or found.follows_phrase(other_event_phrases)
}

// Whether a column holds just the label of some other date, such as "Date due".
pub fn is_other_label(column: Line) -> Bool {
  found = column.find(["date", "period"]).first() else return false
  if label_rows.has_number(column) { return false }
  event = Line(lines.strip_label(found.value(), ["of"]) else found.value())
  is_of_another_event(found)
    or is_of_another_time(found)
    or (event.is_label(other_events) and not event.is_label(dates.link_words))
}

// A row with a number in it may have its own values.
pub fn asks_only_for_other_dates(labels: [Line]) -> Bool {
  if labels.any(label_rows.has_number) { return false }
  asking = labels.filter(label => label.has(date) or label.has(period))
  not asking.is_empty() and asking.all(is_other_label)
}

const period_titles: List<Text> = [
  "statement for the month of",
  "statement for",
  "statement of account for the month of",
  "statement of account for",
]

// Each title such as "Statement for" in a line, but not a previous or next statement's.
pub fn find_titles(line: Line) -> List<Found> {
  line.find(period_titles).filter(found => is_title(found) and not is_of_another_time(found))
}

const max_title_bytes = 60

// "Statement for March 2026" may also be part of a sentence.
fn is_title(found: Found) -> Bool {
  before = columns.before_label(found, max_title_bytes)
  starts_well = found.label[0] is not 'a'..='z'
    or (before.words().count() <= 2 and before.get(0) is not some('a'..='z'))
  after = columns.first(found.after.first_bytes(max_title_bytes))

  // The words of "l March to" don't make a sentence.
  rest = dates.skip_range_start(lines.skip_punctuation(after), :day_first) else after
  starts_well and not lines.is_prose(rest)
}
