// What the check of a box keeps of each statement. It has none of the pages' text.
import time { Date, YearMonth }
import ./amounts { Amount }
import ./dates { Range }
import ./identifiers { Identifier }
import ./reports { Report }
import ./statement_balances

pub data Statement {
  document: Size,  // the number that its name starts with
  sender: Text? = none,
  number: Identifier,
  date: Date,
  period: Range? = none,
  date_range: Range? = none,  // the range that gives its name a date
  opening: Amount? = none,
  closing: Amount? = none,
  is_marked: Bool = false,  // as incomplete or for review
}

pub type Reading = statement(Statement) | unchecked | no_statement

pub fn read(report: Report) -> Reading {
  spec named = report.document.heading()
  claim (result is not :no_statement)
    == (named.kind == :statement
      or (named.kind is none and statement_balances.find(report.document).is_labeled))

  // It's only left unchecked if its name lacks a date or a number.
  claim if result is :unchecked { named.date is none or named.filing_number() is none }
  claim if result is :statement(statement) {
    statement.document == report.document.number and statement.number == named.filing_number()
  }

  heading = report.document.heading()
  if heading.kind is not none | some(:statement) { return :no_statement }
  balances = statement_balances.find(report.document)
  if heading.kind is none and not balances.is_labeled { return :no_statement }

  date = heading.period_end?.day else heading.period?.last else heading.date else return :unchecked
  number = heading.filing_number() else return :unchecked
  :statement(Statement {
    document: report.document.number,
    sender: heading.sender,
    number,
    date,
    period: heading.period,
    date_range: heading.date_range,
    opening: balances.opening,
    closing: balances.closing,
    is_marked: report.is_marked(),
  })
}

// It's the month of the statement's date, or is wholly inside its period or the range that dates
// it.
pub spec fn is_covered(month: YearMonth, statement: Statement) -> Bool {
  (statement.date.year == month.year and statement.date.month == month.month)
    or has_every_day(statement.period, month)
    or has_every_day(statement.date_range, month)
}

spec fn has_every_day(range: Range?, month: YearMonth) -> Bool {
  range is some(days) and every day: Date {
    if day.year == month.year and day.month == month.month { days.first <= day <= days.last }
  }
}

pub fn Statement.covers(self, month: YearMonth) -> Bool {
  claim result == is_covered(month, self)

  @date.year_month() == month or is_inside(month, @period) or is_inside(month, @date_range)
}

fn is_inside(month: YearMonth, range: Range?) -> Bool {
  claim result == has_every_day(range, month)

  range is some(days) and days.first <= month.first_day() and month.last_day() <= days.last
}

pub fn documents_of(found: [Statement]) -> List<Size> { found.map(statement => statement.document) }
