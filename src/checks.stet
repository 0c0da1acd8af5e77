// The check of a whole box: what's kept of each document, and the report that follows the last.
import ./accounts { Account }
import ./findings
import ./invoices { Invoice }
import ./months { Months }
import ./reports { Report }
import ./statements { Statement }

pub type Check {
  checked: Months,
  statements: List<Statement> = [],
  unchecked: List<Size> = [],  // statements that lack a date or a number
  invoices: List<Invoice> = [],
}

pub fn Check.new(checked: Months) -> Check { Check { checked } }

pub fn Check.add(edit self, report: Report) {
  // Each statement is kept once, to go under an account or else under "not checked".
  spec reading = statements.read(report)
  claim @statements == old @statements + if reading is :statement(read) { [read] } else { [] }
  claim @unchecked
    == old @unchecked + if reading is :unchecked { [report.document.number] } else { [] }

  match statements.read(report) {
    :statement(statement) => @statements.push(statement)
    :unchecked => @unchecked.push(report.document.number)
    :no_statement => if invoices.read(report.document) is some(invoice) { @invoices.push(invoice) }
  }
}

pub fn Check.report(self) -> Text {
  var report = "=== check of {@checked.first} to {@checked.last}\n"
  for account in accounts.group(@statements) {
    report.add(account_line(account))
    for finding in findings.about(account, @checked) { report.add("    {finding.message()}\n") }
  }

  for copies in invoices.repeated(@invoices) {
    report.add("invoice twice: {reports.list_numbers(copies)}\n")
  }

  if not @unchecked.is_empty() {
    report.add("not checked: {reports.list_numbers(@unchecked)}\n")
  }

  report
}

fn account_line(account: Account) -> Text {
  letterhead = account.statements.first_where(statement => statement.sender is not none)?.sender
  sender = letterhead.map(name => reports.slug(name)) else "unknown"
  documents = reports.list_numbers(statements.documents_of(account.by_date()))
  "{sender} {account.statements[0].number.in_full()}: {documents}\n"
}
