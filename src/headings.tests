import ./printings { heading, ruled, rulings }

test "a statement's heading" {
  page = each(
    "Northgate Bank\nStatement of account\nStatement date: 31 March 2026\nAccount no 20417733",
    "Page 1\nNorthgate Bank Statement\nAccount number   Date\n20417733   31/03/2026",
  )
  found = heading(page)
  expect found.statement_date?.day
    == if page.contains("Statement date") { found.date } else { none }
  expect Heading { ..found, statement_date: none } == Heading {
    sender: "Northgate Bank",
    kind: :statement,
    date: Date.of(2026, 3, 31),
    account: Identifier { characters: "20417733" },
  }
}

test "a sheet's number isn't a letterhead" {
  expect heading("A/C 1234\n{each("Sheet 88", "SHEET NO. 90", "Sheet 2 of 3")}").sender is none
  name = each("Sheet Metal Works", "Acme Sheet Glass")
  expect heading("Sheet 88\n{name}").sender == name
}

test "a continuation page has no heading" {
  page = each(
    "Date   Description   Amount\n04 May  Standing order account 99887766  50.00",
    "and we enclose a statement of what is owed.\nThe invoice will follow next week.\nYours sincerely,",
    "Terms and Conditions\nGoods remain ours until they are paid for.",
    "Yours sincerely,\nJane Smith",
    "Copy Paper   12.00",
  )
  expect heading(page) == Heading {}
}

test "a letter's subject line is in its heading, and its body isn't" {
  top = "Müller & Söhne\n4 May 2026\nDear Ms Okafor,\n"
  expect heading("{top}Re: account 55501234").account == Identifier { characters: "55501234" }
  expect heading("{top}Thanks for writing.\nInvoice 17 was paid by account 55501234.")
    == Heading { sender: "Müller & Söhne", kind: :letter, date: Date.of(2026, 5, 4) }
}

test "an address beside a balance doesn't end the heading" {
  expect heading("12 High Street   Opening balance 100.00\nAccount 20417733").account is not none
}

test "bank details at the foot of a short invoice aren't in its heading" {
  page = "Customer no 4410\nOak boards 70.00\nTotal 70.00\nSort code 20-11-05  Account 99887766"
  expect heading(page).account is none
  expect heading(page).customer == Identifier { characters: "4410" }
}

// Each has a row of labels and a row of values. # is a day, and _ a gap between columns.
const tables: List<Text> = [
  "Date_Details_Amount\n# Mar_Standing order account 99887766_5.00",
  "Date_Details_Amount\n#MAR26_Standing order account 99887766_5.00",
  "Date_Details_Account no_Balance\n#/03/2026_Rent_99887766_5.00",
  "Date_Account no_Amount\n#/03/2026_99887766_5.00",
  "Invoice No_Date_Amount\n10#_#/03/2026_5.00",
  "Type_Invoice date_Details_Amount\nSale_# March 2026_Invoice 10#_5.00",
]

test "a table of transactions gives no account, invoice number or date" {
  (labels, some(row)) = each(tables).cut('\n') else panic("no row")
  found = heading(ruled([labels, row.replace("#", "12"), row.replace("#", "24")], each(rulings)))
  expect found is Heading { account: none, reference: none, date: none, .. }
}

test "a range with points isn't a transaction" {
  expect heading("{each("01.03", "01.03.")} - 31.03.2026").date == Date.of(2026, 3, 31)
}

test "a summary that starts with the statement date isn't a transaction" {
  found = heading("Statement date Account number Balance\n31 March 2026 20417733 1,200.00")
  expect found.statement_date?.day == Date.of(2026, 3, 31)
  expect found.account == Identifier { characters: "20417733" }
}

test "a summary's account is read, whatever its date and its sum are called" {
  date = each("Date", "Invoice date", "Statement date", "Due date")
  labels = "{date}_Account no_{each("Amount due", "Total", "Closing balance")}"
  expect heading(ruled([labels, "02/04/2026_OKA001_84.00"], each(rulings))).account
    == Identifier { characters: "OKA001" }
}

test "a summary doesn't hide the account in it or below it" {
  rows = each(
    "Date_Invoice No_Total\n02/04/2026_1041_84.00\nAccount no: OKA001",
    "Payment due date_New balance\n02/04/2026_84.00\nAccount no: OKA001",
    "Date_Account no_Amount\n02/04/2026_OKA001_84.00",
    "Account no_Date_Balance\nOKA001_02/04/2026_84.00\nOKA002_02/04/2026_5.00",
  )
  expect heading(ruled(rows.lines().map(row => "{row}"), each(rulings))).account
    == Identifier { characters: "OKA001" }
}
