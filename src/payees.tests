import ./printings { AccountForm, account_of, heading }

test "what isn't the page's account" {
  page = each(
    "Transfer to account 99887766",
    "Transfer to savings account 99887766",
    "Account summary",
    "Statement of account 31/03/2026",
    "Pay to: Account 99887766",
  )
  expect account_of(page) is none
}

test "an account that money is paid to or from is left out in every form" {
  form = each(
    "Sort code / Account no: 20-41-77 /",
    "Account no / Sort code:",
    "Account: Business Current",
    "Account number |",
    "AccountNumber:",
  )
  expect account_of("{each("Pay to:", "Transfer from", "Payee", "To")} {form} 99887766") is none
  expect account_of(
    "Account: {each("Transfer to Bell", "Paid from", "Paid to Bell", "Paid to account")} 99887766"
  ) is none
  expect account_of("Payee | Account number | 99887766") is none
}

test "an addressee's label doesn't make the account beside it a payee's" {
  field = each("Account no: 20417733", "| Account no | 20417733")
  expect account_of(
    "{each("Invoice to", "lnvoice To", "Acme Ltd   BILL TO", "| Invoice to")} {field}"
  ) == Identifier { characters: "20417733" }
  expect account_of("{each("Please pay this invoice to", "Pay this\ninvoice to")} {field}") is none
}

test "an account beside the way it's paid is still the page's" {
  before = each("Paid by Direct Debit", "Payment: Direct Debit", "Direct Debit |", "Visa Debit")
  expect heading("{before} Account number: 20417733").account == AccountForm.unbroken.identifier()
}

const payee_lines: List<Text> = [
  "Please pay to",
  "PLEASE MAKE PAYMENT TO:",
  "Remit to: Harbour Timber Ltd",
  "Please pay to      Page 2 of 2",
]

const bank_details: List<Text> = [
  "Sort code: 20-41-77\nAccount No: 55129046",
  "Account number 55129046\nS0rt code 204177",
  "Sort code 20-41-77   A/C 55129046",
  "Sort code / Account no: 20-41-77 / 55129046",
  "20-41-77 Account 55129046",
  "Bank   Sort code   Account No\nFirst Bank   20-41-77   55129046",
  "Payee   Sort code   Account No\nHarbour   20-41-77   55129046",
  "Name Sortcode Account Number\nHarbour Timber 20-41-77 55129046",
  "| Sort code | Account No |\n| 20-41-77 | 55129046 |",
  "Sort code 20-41-77\nAccount No\n55129046",
  "Sort code 20-41-77\nIBAN GB29 NWBK 2041 7755 1290 46\nAccount No: 55129046",
]

test "bank details within three lines below a request to pay are never the page's account" {
  (request, details) = (each(payee_lines), each(bank_details))
  own = Identifier { characters: "OKA001" }
  for gap in 0..=3 - details.lines().size {
    block = "{request}\n{"First Bank\n".repeat(gap)}{details}"
    expect heading("{block}\n{each("", "IBAN GB29 NWBK 2041 7755 1290 46")}").account is none
    expect heading("Account no: OKA001\n{block}").account == own
    expect heading("{block}\nThank you\nAccount no: OKA001").account == own
  }
}

test "an account further down, or with no sort code or request to pay, is the page's own" {
  above = each(
    "Please pay to\nHarbour Timber\nFirst Bank\nSort code: 20-41-77",
    "Please pay to\nHarbour Timber",
    "Sort code: 20-41-77\nPlease pay to",
    "Please pay promptly\nSort code: 20-41-77",
    "Payment to Bell 50.00\nSort code: 20-41-77",
  )
  expect heading("{above}\nAccount No: 55129046").account == Identifier { characters: "55129046" }
}

test "the client's account is kept where it's printed among a payee's details" {
  details = each(
    "Harbour Timber   Account no: OKA001\nSort code 20-41-77   Account 55129046",
    "Sort code 20-41-77\nAccount 55129046\nAccount no: OKA001",
    "Account 55129046\nSort code 20-41-77\nYour account no: OKA001",
    "Sort code 20-41-77\nYour account no: OKA001\nAccount 55129046",
  )
  expect heading("Please pay to\n{details}").account == Identifier { characters: "OKA001" }
}

test "neither of two accounts is read where either may be the payee's" {
  expect heading("Please pay to\nAccount 55129046\nSort code 20-41-77\nAccount OKA001").account
    is none
}

test "a column for the payee doesn't make its own row a payee's details" {
  expect heading("Account no   Sort code   Payee\n20417733   20-41-77   Bell").account
    == Identifier { characters: "20417733" }
}
