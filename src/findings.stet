// What the check of a box finds in one account's statements.
import time { YearMonth }
import ./accounts { Account }
import ./months { Months }

pub type Finding = missing(List<YearMonth>) | complete

pub fn about(account: Account, checked: Months) -> List<Finding> {
  var found = List<Finding>()
  missing = checked.first.through(checked.last)
    .filter(month => not account.statements.any(statement => statement.covers(month)))
  if not missing.is_empty() { found.push(:missing(missing)) }
  if found.is_empty() { [:complete] } else { found }
}

pub fn Finding.message(self) -> Text {
  match self {
    :missing(missing) => "missing: {missing.map(month => "{month}").join(", ")}"
    :complete => "complete"
  }
}
