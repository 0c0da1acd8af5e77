import ./piles

fn reading_of(texts: [Text]) -> Reading {
  [document] = piles.split(texts) else panic("expected one document")
  read(Report(document))
}

fn statement_of(texts: [Text]) -> Statement {
  :statement(statement) = reading_of(texts) else panic("expected a statement")
  statement
}

test "a statement is named one, or is a document with a labeled balance" {
  fields = "Account no 20417733\nDate: 31 March 2026"
  expect reading_of(["{each("Statement", "Previous balance 1.00", "New balance 1.00")}\n{fields}"])
    is :statement(_)
  other = each("", "b/f 1.00", "Closing balance", "Invoice\nPrevious balance 1.00")
  expect reading_of(["{other}\n{fields}"]) is :no_statement
}

test "a statement with no date or no number isn't checked" {
  field = each("Account no 20417733", "Date: 31 March 2026")
  expect reading_of(["{field}\n{each("Statement", "Closing balance 1.00")}"]) is :unchecked
}

test "a statement's number is the one in its name" {
  page = "Statement\nDate: 31 March 2026\nCustomer no 7710245\nCard ****7733"
  expect statement_of([page]).number == Identifier { characters: "7710245" }
}

// The months of 2026 that are covered by a statement with these fields on its pages.
fn covered(fields: [Text]) -> List<Int> {
  statement = statement_of(
    List.filled_by(fields.size, at => "Statement\nA/C 20417733\n{fields[at]}\nPage {at + 1}")
  )
  List
    .filled_by(12, at => at + 1)
    .filter(month => statement.covers(YearMonth { year: 2026, month }))
}

test "a statement covers its date's month, and each that's wholly inside its period or its range" {
  label = each("Statement period: ", "Statement for ", "Period: ", "")
  expect covered(["{label}1 January to 31 March 2026"]) == [1, 2, 3]
  expect covered(["{label}2 January to 1 April 2026"]) == [2, 3, 4]
  expect covered(["{label}1 June 2026 to 31 March 2026"]) == [3]
}

test "a statement goes by its period, and not by a later date" {
  date = "Statement date: 2 April 2026"
  period = "Statement period: {each("1 January to 31 March", "January to March")} 2026"
  expect covered(["{date}\n{period}"]) == [1, 2, 3]
  expect covered([date, period]) == [1, 2, 3]
  expect covered([date]) == [4]
}

test "a range that doesn't date a statement covers nothing" {
  (date, range) = ("Statement date: 2 April 2026", "Interest period: 1 January to 31 March 2026")
  expect covered(["{date}\n{range}"]) == [4] and covered([date, range]) == [4]
}
