// Reads a date or a range as it's printed. page_dates.stet chooses the one that dates a page.
import time { Date, YearMonth }
import ./lines { Line }
import ./misreads

// How to read a date such as 03/04/2026, which is valid both ways.
pub type Order = day_first | month_first

// A range of days, with both of its ends.
pub data Range { first: Date, last: Date }

// A date, and the range that it was taken from, if both of that one's ends could be read.
pub data Dating { day: Date, range: Range? }

// Reads "March 2026" or "January to March 2026" as a range of days, and the last of those.
pub fn read_whole_months(text: Str) -> Dating? {
  (name, after_name) = take_part(text)
  first_month = try read_month_name(name)
  end = after_link(after_name) else after_link(take_part(after_name.trim_start()).1) else text
  last = try read_month(end)
  first = if after_link(after_name) is none {
    read_month(text)
  } else {
    last.plus_months(-(last.month - first_month).floor_mod(12))
  }

  day = last.last_day()
  Dating { day, range: first.map(month => Range { first: month.first_day(), last: day }) }
}

fn read_month(text: Str) -> YearMonth? {
  (month, rest) = take_part(text)
  (year, _) = take_part(rest[rest.skip(0, separators)..])
  if year.size != 4 { return none }
  (try Date.of(try read_year(year), try read_month_name(month), 1)).year_month()
}

// Reads a date, or a range such as "1 May 2026 to 31 May 2026", whose day is its last. It returns
// the rest of the text too.
pub fn read_day_or_range(text: Str, order: Order) -> (Dating, Text)? {
  end = skip_range_start(text, order) else text
  (day, rest) = try read_prefix(end, order)
  (Dating { day, range: read_range(text, order) }, rest)
}

// Reads both ends of the range that a text begins with.
pub fn read_range(text: Str, order: Order) -> Range? {
  end = try skip_range_start(text, order)
  (last, _) = try read_prefix(end, order)
  (day, after_day) = take_part(text)
  first = if after_link(after_day) == end {
    try Date.of(last.year, last.month, try read_day(day))
  } else {
    (try read_prefix(text, only_order(end) else order)).0
  }

  Range { first, last }
}

// 04/30/2026 can only be read one way round, so a range from 04/01/2026 to it isn't from January.
fn only_order(date: Str) -> Order? {
  (first, rest) = take_part(date)
  (second, _) = take_part(rest[rest.skip(0, separators)..])
  (leading, middle) = (try read_day(first), try read_day(second))
  if leading > 12 { :day_first } else if middle > 12 { :month_first } else { none }
}

// If a text begins with a range, returns it from the last day on.
pub fn skip_range_start(text: Str, order: Order) -> Text? {
  if split_short_range(text, order) is some(range) { return range.end }
  if read_full(text, order) is some((_, rest)) { return after_link(rest) }

  // As in "1 to 31 May 2026".
  (day, rest) = take_part(text)
  end = try after_link(rest)
  if read_day(day) is not none and read_day(take_part(end).0) is not none { end } else { none }
}

pub const link_words: List<Text> = ["to", "through"]

fn after_link(text: Str) -> Str? {
  link = text.trim_start()
  (try (link.strip_prefix("-") else lines.strip_label(link, link_words))).trim_start()
}

// A range whose start has no year, as in "1 May to 31 May 2026".
data ShortRange { start: Str, separator: Str, rest: Str, end: Text }

fn split_short_range(text: Str, order: Order) -> ShortRange? {
  (first, after_first) = take_part(text)
  (second, after_second) = take_part(after_first[after_first.skip(0, separators)..])
  separator = after_first.first_bytes(1)

  // In 31-May-26, the second hyphen leads to the year.
  if separator == "-" and after_second.starts_with("-") { return none }
  rest = after_second.trim_prefix(".")
  tail = try after_link(rest)
  start = text[..text.size - after_second.size]
  if read_day(first) is none and read_day(second) is none { return none }

  // Even if the end was misread into no date, its day isn't the start's year.
  after_day = take_part(tail).1
  (next, _) = take_part(after_day[after_day.skip(0, separators)..])
  if read_month_name(next) is not none or read_full(tail, order) is not none {
    return ShortRange { start, separator, rest, end: tail }
  }

  // In "May 1 - 31, 2026", the end has the start's month.
  if read_month_name(first) is none or read_year(next) is none { return none }
  ShortRange { start, separator, rest, end: "{first} {tail}" }
}

// Reads the date that a text begins with, and returns the rest too. A range's start that has no
// year is the last such day up to its end.
pub fn read_prefix(text: Str, order: Order) -> (Date, Str)? {
  range = split_short_range(text, order) else return read_full(text, order)
  (end, _) = try read_full(range.end, order)
  for year in [end.year, end.year - 1] {
    (start, _) = read_full("{range.start}{range.separator}{year}", order) else continue
    if start <= end { return (start, range.rest) }
  }

  none
}

// Reads 2026-03-31, 31/03/2026, 3/31/26, 31st March 2026 or Mar 31, 2026.
fn read_full(text: Str, order: Order) -> (Date, Str)? {
  (first, after_first) = take_part(text)
  (second, after_second) = take_part(after_first[after_first.skip(0, separators)..])
  (third, rest) = take_part(after_second[after_second.skip(0, separators)..])
  if read_month_name(second) is some(month) {
    return (try Date.of(try read_year(third), month, try read_day(first)), rest)
  }

  if read_month_name(first) is some(month) {
    return (try Date.of(try read_year(third), month, try read_day(second)), rest)
  }

  // Numbers with spaces between them, or three pairs with hyphens, are likelier a bank's codes.
  separator = try after_first.get(0)
  if separator is not '/' | '.' | '-' or after_second.get(0) != separator { return none }
  if separator == '-' and first.size != 4 and third.size != 4 { return none }
  (try read_numeric(first, second, third, order), rest)
}

// Whether a text begins with a date that may lack its year, such as "4 May", "04/05" or "04MAY26".
pub fn starts_with_day(text: Str) -> Bool {
  (first, rest) = take_part(text)
  if first.size is 5 | 7 | 9 and first[..2].parse_digits(10) is not none {
    return read_month_name(first[2..5]) is not none
  }

  (second, _) = take_part(rest[rest.skip(0, separators)..])
  if read_month_name(second) is not none { return read_day(first) is not none }
  if read_day(second) is none { return false }
  read_month_name(first) is not none
    or (read_day(first) is not none and rest[0] is '/' | '.')
    or read_prefix(text, :day_first) is not none
}

pub fn has_date(line: Line) -> Bool {
  text = line.plain
  for at, byte in text.bytes {
    if not part_bytes.has(byte) or (at > 0 and part_bytes.has(text[at - 1])) { continue }
    if read_full(text[at..], :day_first) is not none { return true }
  }

  false
}

pub fn is_range(text: Str) -> Bool {
  skip_range_start(text, :day_first) is some(end) and read_full(end, :day_first) is some((_, ""))
}

// Whether a text begins as "MAR 2026" does.
pub fn starts_with_month(text: Str) -> Bool {
  (first, rest) = take_part(text)
  read_month_name(first) is not none and rest.starts_with(" ")
}

fn read_numeric(first: Str, second: Str, third: Str, order: Order) -> Date? {
  middle = try read_day(second)
  if first.size == 4 {
    return Date.of(try read_year(first), middle, try read_day(third))
  }

  (leading, year) = (try read_day(first), try read_year(third))
  match order {
    :day_first => Date.of(year, middle, leading) else Date.of(year, leading, middle)
    :month_first => Date.of(year, leading, middle) else Date.of(year, middle, leading)
  }
}

const separators = ascii_set(" ,./-")
const part_bytes = ascii_set_where(lines.is_alphanumeric)

fn take_part(text: Str) -> (Str, Str) {
  end = text.skip(0, part_bytes)
  (text[..end], text[end..])
}

fn read_day(part: Str) -> Int? {
  is_ordinal = part.last_bytes(2).lower_ascii() is "st" | "nd" | "rd" | "th"
  digits = if is_ordinal { part[..part.size - 2] } else { part }
  if digits.size <= 2 { misreads.read_number(digits) } else { none }
}

fn read_year(part: Str) -> Int? {
  year = try misreads.read_number(part)
  if part.size == 2 {
    return year + if year < 70 { 2000 } else { 1900 }
  }

  if part.size == 4 and 1900 <= year < 2100 { year } else { none }
}

const month_names: List<Text> = [
  "january", "february", "march", "april", "may", "june", "july", "august", "september", "october",
  "november", "december",
]

fn read_month_name(part: Str) -> Int? {
  if not part.bytes.any(byte => byte.is_letter()) { return none }
  index = try month_names.find_where(name => {
    spelling = if part.size <= 4 { name.first_bytes(max(part.size, 3)) } else { name[..] }
    misreads.match_phrase(part, spelling) == part.size
  })

  index + 1
}
