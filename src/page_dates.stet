// Which of a heading's dates is its page's.
import time { Date }
import ./columns
import ./date_labels
import ./dates { Dating, Order, Range }
import ./lines { Line }
import ./statement_dates { StatementDate }

// `headings.Heading` says what each of these is.
pub data PageDates {
  date: Date?,
  date_range: Range?,
  statement_date: StatementDate?,
  period_end: StatementDate?,
  period: Range?,
}

// A page is dated by its statement date, or else by another date of its own, or else by the end of
// its statement period. A letter only mentions a statement, so it skips the first and the last.
//
// `fields` has the heading's lines above any greeting, with their stacked fields.
pub fn choose(heading: [Line], fields: [Line], is_letter: Bool, order: Order) -> PageDates {
  statement_date = statement_dates.find(:date, heading, order)
  period_end = statement_dates.find(:period_end, heading, order)
    else statement_dates.find_titled_period_end(fields, order)
  dating = if is_letter {
    by_other_dates(fields, order)
  } else {
    by_statement_date(statement_date, fields, order) else by_other_dates(fields, order)
  }

  date = dating?.day else if is_letter { none } else { period_end?.day }

  // A period of whole months would have dated the page, so an undated one needn't be searched.
  whole_months = if dating is none {
    none
  } else {
    find_months(fields, [statement_dates.Field.period_end.label])
  }

  period = period_end?.range else whole_months?.range
  PageDates { date, date_range: dating?.range, statement_date, period_end, period }
}

// How a statement date dates its page. A stacked field may give one where none was `found`.
fn by_statement_date(found: StatementDate?, fields: [Line], order: Order) -> Dating? {
  labeled = find_labeled(fields, [statement_dates.Field.date.label], order)
  day = found?.day else return labeled
  if labeled?.day == day { labeled } else { Dating { day, range: none } }
}

// Prefers a labeled date, then the end of a period, and then a date in a column of its own. A
// period that prints no day comes last.
fn by_other_dates(fields: [Line], order: Order) -> Dating? {
  find_labeled(fields, date_labels.date, order)
    else find_period(fields, order)
    else find_unlabeled(fields, order)
    else find_months(fields, date_labels.period)
}

fn find_labeled(fields: [Line], labels: [Text], order: Order) -> Dating? {
  for line in fields {
    for found in line.find(labels) {
      if date_labels.is_of_another_event(found) or date_labels.is_of_another_time(found) {
        continue
      }

      (day, _) = dates.read_prefix(found.cell_value(), order) else continue
      return Dating { day, range: dates.read_range(found.cell_value(), order) }
    }
  }

  none
}

fn find_period(fields: [Line], order: Order) -> Dating? {
  for line in fields {
    for found in line.find(date_labels.period) {
      if date_labels.is_of_another_time(found) { continue }
      period = lines.strip_label(found.value(), ["from", "ending", "ended"]) else found.value()
      if dates.read_day_or_range(lines.skip_punctuation(period), order) is some((date, _)) {
        return date
      }
    }

    for title in date_labels.find_titles(line) {
      period = title.cell_value()
      if dates.skip_range_start(period, order) is none { continue }
      if dates.read_day_or_range(period, order) is some((date, _)) { return date }
    }
  }

  none
}

fn find_unlabeled(fields: [Line], order: Order) -> Dating? {
  rows = fields.map(columns.at_gaps_and_clear_bars)
  for index, row in rows {
    printed = row.map(column => dates.read_day_or_range(column.plain, order))
    is_alone = printed.count(reading => reading is not none) == 1
    for at, reading in printed {
      some((date, "")) = reading else continue
      is_beside_other = row.get(at - 1) is some(left)
        and (left.starts_with(date_labels.other_events) or date_labels.is_other_label(left))
      is_below_other = rows.get(index - 1) is some(above)
        and if above.size == row.size {
          date_labels.is_other_label(above[at])
        } else {
          is_alone and date_labels.asks_only_for_other_dates(above)
        }

      if not is_beside_other and not is_below_other { return date }
    }
  }

  none
}

// Finds a period of whole months, after one of the labels or in a title.
fn find_months(fields: [Line], labels: [Text]) -> Dating? {
  for line in fields {
    for found in line.find(labels) + date_labels.find_titles(line) {
      if date_labels.is_of_another_time(found) { continue }
      if dates.read_whole_months(found.cell_value()) is some(date) { return date }
    }
  }

  none
}
