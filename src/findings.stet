// What the check of a box finds in one account's statements.
import time { YearMonth }
import ./accounts { Account }
import ./amounts { Amount }
import ./months { Months }
import ./notes
import ./reports { list_numbers }
import ./statements { Statement }

pub type Finding =
  | missing(List<YearMonth>)
  | twice(documents: List<Size>)
  | balance(earlier: Size, closing: Amount, later: Size, opening: Amount)
  | no_balance(documents: List<Size>)
  | see_notes(documents: List<Size>)
  | read_as(List<Text>)
  | complete

spec fn says_missing(found: [Finding], month: YearMonth) -> Bool {
  any finding in found { finding is :missing(missing) and missing.has(month) }
}

spec fn is_missing(month: YearMonth, scanned: [Statement], checked: Months) -> Bool {
  checked.first <= month <= checked.last
    and every statement in scanned { not statements.is_covered(month, statement) }
}

pub fn about(account: Account, checked: Months) -> List<Finding> {
  // A checked month is called missing exactly if none of the account's statements covers it.
  claim every month: YearMonth {
    says_missing(result, month) == is_missing(month, account.statements, checked)
  }

  // Nobody is told that an account is complete if it lacks a month or a balance, or has notes.
  claim if result.has(:complete) {
    result.size == 1 and every statement in account.statements {
      statement.opening is not none and statement.closing is not none and not statement.is_marked
    }
  }

  found = missing_months(account.statements, checked) + other_findings(account)
  if found.is_empty() { [:complete] } else { found }
}

fn missing_months(scanned: [Statement], checked: Months) -> List<Finding> {
  claim every month: YearMonth {
    says_missing(result, month) == is_missing(month, scanned, checked)
  }

  claim not result.has(:complete)

  missing = checked.list().filter(month => not scanned.any(statement => statement.covers(month)))
  if missing.is_empty() { [] } else { [:missing(missing)] }
}

fn other_findings(account: Account) -> List<Finding> {
  by_date = account.by_date()
  var found = shared_dates(by_date) + broken_balances(by_date)
  lacking =
    account.statements.filter(statement => statement.opening is none or statement.closing is none)
  if not lacking.is_empty() { found.push(:no_balance(statements.documents_of(lacking))) }
  marked = account.statements.filter(statement => statement.is_marked)
  if not marked.is_empty() { found.push(:see_notes(statements.documents_of(marked))) }
  if notes.differing_readings(account.numbers, compared_with: account.numbers) is some(readings) {
    found.push(:read_as(readings))
  }

  found
}

fn shared_dates(by_date: [Statement]) -> List<Finding> {
  by_date
    .chunks_by(statement => statement.date)
    .filter(copies => copies.size > 1)
    .map(copies => Finding.twice(statements.documents_of(copies)))
}

fn broken_balances(by_date: [Statement]) -> List<Finding> {
  var firsts = copy by_date, found = List<Finding>()
  firsts.dedup_by(statement => statement.date)
  for at in 1..firsts.size {
    (earlier, later) = (firsts[at - 1], firsts[at])
    (some(closing), some(opening)) = (earlier.closing, later.opening) else continue
    if not amounts.may_be_same(closing, opening) {
      found.push(:balance(earlier.document, closing, later.document, opening))
    }
  }

  found
}

pub fn Finding.message(self) -> Text {
  match self {
    :missing(missing) => "missing: {missing.map(month => "{month}").join(", ")}"
    :twice(documents) => "twice: {list_numbers(documents)}"
    :balance(earlier, closing, later, opening) =>
      "balance: {list_numbers([earlier])} closes at {closing}, "
        + "but {list_numbers([later])} opens at {opening}"
    :no_balance(documents) => "no balance: {list_numbers(documents)}"
    :see_notes(documents) => "see notes: {list_numbers(documents)}"
    :read_as(readings) => "read as: {readings.join(", ")}"
    :complete => "complete"
  }
}
