import random
import ./picks { pick }
import ./printings { AccountForm, Neighbors, heading, ruled, rulings }

const own_labels: List<Text> = [
  "Account number", "ACCOUNT NO.", "Acc0untNurnber:", "Acct #", "A/C no", "Account ID", "Acc ref",
]

const column_gaps: List<Text> = ["  ", "      ", "\t", "  |  ", " | "]

test "the account is the one under its label, whatever is beside it" (
  others: Neighbors,
  seed: u64,
) {
  var rng = random.new(seed)
  var labels = others.map(other => "{other.label}"), values = others.map(other => "{other.value}")
  (account, at) = (each(AccountForm.all), rng.below(others.size + 1))
  labels.insert(at, pick(edit rng, own_labels))
  values.insert(at, account.text)
  gap = pick(edit rng, column_gaps)
  expect heading("{labels.join(gap)}\n{values.join(gap)}\nLinked account 99887766").account
    == account.identifier()
}

test "a colon after just one label in a row doesn't hide the account" {
  expect heading(
    "Account no:  Routing number\n2041 7733  021000021\nLinked account 99887766"
  ).account == Identifier { characters: "20417733" }
}

test "a label with other words before it comes after a plain one, and before other columns" {
  page = each(
    "Invoice No   Your account no\n100245   2041 7733",
    "Linked account no   Account no\n9988 7766   20417733",
    "Linked account no   Account no\n99887766   2041 7733",
    "Card number Account number   Date\n****1234 20417733   02/04/2026",
  )
  expect heading(page).account == Identifier { characters: "20417733" }
}

test "a title and its address in the account's cell don't hide the account" {
  labels = "| Statement of Account 1-3A High Street Account No | Invoice No |"
  expect heading("{labels}\n| ACME1 | 100245 |").account == Identifier { characters: "ACME1" }
}

test "a misread label beside the account's isn't a code" {
  expect heading("ACCOUNT NUMBER {each("DETAIL5", "TOTA1", "PAGE1")}\n20417733 5.00").account
    == Identifier { characters: "20417733" }
}

test "an address below a blank field doesn't hide the account" {
  expect heading("Account number:\n123 High Street\nAccount no 20417733").account
    == Identifier { characters: "20417733" }
}

test "where columns don't settle it, the account below a row is the only unbroken number" {
  page = each(
    "Account Name   Sortcode Account Number\nOkafor Joinery 40-11-22   2O4l7733",
    "Sortcode Account name   Account Number\n40-11-22 Okafor 20417733   GBP",
    "Account name Sort code Account number Date of issue\nOkafor 40-11-22 20417733 31/03/2026",
    "account name sortcode acc0unt nurnber\nOkafor Joinery 40-11-22 20417733",
    "ACCOUNT NUMBER S0RT CODE\n20417733 40-11-22",
    "Name Sortcode Account #\nGi1lis Joinery 40-11-22 20417733",
    "Name: Sortcode: AccountNumber:\nOkafor Joinery 40-11-22 20417733",
    "Name Sort code / Account no\nOkafor 40-11-22 / 20417733",
    "Name|Sortcode|Account No\nOkafor Joinery|40-11-22|20417733",
    "Sortcode Account Number      Page 1 of 2\n40-11-22 20417733",
    "Name Account Number\nOkafor 20417733\nLinked savings account 99887766",
    "Account 20417733\nName Account Number\nOkafor 99887766",
    "Account number   20417733\nTel 03457404404",
  )
  expect heading(page).account == Identifier { characters: "20417733" }
}

test "with no unbroken number or several, only matching columns give an account" {
  (code, number) = each(("401122", "20417733"), ("40-11-22", "2041 7733"))
  expect heading("Name   Sortcode   Account Number\nOkafor   {code}   {number}").account
    == Identifier { characters: "20417733" }
  expect heading("Name Sortcode Account Number\nOkafor {code} {number}").account is none
}

test "the number under an invoice's label is never the account" (others: Neighbors, seed: u64) {
  var rng = random.new(seed)
  var columns = others.map(other => ("{other.label}", "{other.value}"))
  label = each("Invoice No", "INVOICE NUMBER:", "Tax Invoice #", "Inv No.")
  columns.insert(rng.below(columns.size + 1), (label, "100245"))
  columns.insert(rng.below(columns.size + 1), ("Account No", each("N/A", "-", "None")))
  rows: List<Text> = [
    columns.map(column => column.0).join("_"),
    columns.map(column => column.1).join("_"),
  ]
  expect heading(ruled(rows, each(rulings))).account is none
}

test "a number below a sentence, a blank field or a payee's labels isn't the account" {
  above = each(
    "Account enquiries",
    "PLEASE QUOTE YOUR ACCOUNT NUMBER",
    "Have your account number ready and ring",
    "Invoice no: 1041   Account no:",
    "Account number: pending",
    "Payee Name Sortcode Account Number",
    "Pay to Sortcode Account Number",
    "Account Number To Account",
    "Please make payment to:\nName Sortcode Account Number",
  )
  expect heading("{above}\nFirst Bank 03457404404").account is none
  expect heading("Sortcode Account Number\nTransfer to account 99887766").account is none
}
