import random
import ./headings { Heading }
import ./picks { pick }
import ./printings { account_of, heading }
import ./references

test "the usual ways to print an account number, misread or not" {
  page = each(
    "Account number: 20417733",
    "Sort code 20-11-05   Account No.20417733   Page 1",
    "Acct # 2041-7733",
    "A/C 2041 7733 GBP",
    "Statement for account 20417733 31 March 2026",
    "Account 20417733 1,200.00",
    "Acc0unt nurnber; 2O4l7733",
    "Acount no 20417733.",
    "Account 20417733 12 High Street",
    "Account 20417733*",
    "Remit to: Acme    Account: 20417733",
    "Customer no 5555\nAccount: 20417733",
  )
  expect account_of(page) == Identifier { characters: "20417733" }
}

test "a heading in capitals, with its columns run together" {
  page = each("ACCOUNT NO 20417733 PAGE 2 OF 3", "ACCOUNT 20417733 SORT CODE 20-11-05")
  expect account_of(page) == Identifier { characters: "20417733" }
  expect references.find(lines.read(each("INVOICE PAGE 1 OF 2", "BILL TO 12 MILL LANE"))) is none
}

// Each way to print an account. # is its number, _ a gap between columns, and % a product's name.
table Form        | layout: Str {
  plain           | "Account number:_#"
  after_sort_code | "Sort code / Account no:_20-41-77 / #"
  tight_sort_code | "Sortcode/Account number_204177/#"
  product         | "Account:_%_#"
  bar             | "Account number_|_#"
  boxed           | "|_Account no._|_#_|"
  run_together    | "AccountNumber:_#"
  last_in_row     | "Account Name_Sortcode_Account Number\nOkafor Joinery and Sons Ltd_40-11-22_#"
  first_in_row    | "Account no._Sort code_Account name\n#_40-11-22_Okafor Joinery"
  boxed_row       | "|_Sort code_|_Account number_|_Balance_|\n|_40-11-22_|_#_|_123456.00_|"
}

const products: List<Text> = ["Savings", "ISA", "Business Current", "BUSINESS RESERVE PLUS"]

type AccountNumber = Int where 100_000 <= it < 1_000_000_000_000

test "a heading gives the account that's printed in it" (number: AccountNumber, seed: u64) {
  var rng = random.new(seed), page = "Statement\n"
  form = each(Form.all)
  fields = form.layout.replace("#", "{number}").replace("%", pick(edit rng, products))
  (originals, lookalikes, misread_at) = ("01oeS", "Ol0c5", rng.below(fields.size))
  for at, byte in fields.bytes {
    if byte == '_' {
      page.add(" ".repeat(1 + rng.below(3)))
    } else if at == misread_at and originals.find(byte) is some(index) {
      page.push(lookalikes[index])
    } else {
      page.push(byte)
    }
  }

  expect heading(page)
    == Heading { kind: :statement, account: Identifier { characters: "{number}" } }
}

test "a supplier's short codes are accounts too" {
  code = each("KAF001", "417")
  expect account_of("Account: {code}") == Identifier { characters: code }
}

test "a sort code, a product's name or a bar may come before the number" {
  page = each(
    "Sort code / Account no: 20-41-77 / 20417733",
    "S0rt code/Account number 20 41 77/2041 7733",
    "Sort code l Account no: 20-4-77 l 2O4l7733",
    "Sort code  Account no: 20-41-77 / 20417733",
    "Sort code / Account no | 20-41-77 / 20417733",
    "Sort code / Account no: 20417733 Page 1",
    "Sort code: 20-41-77 / Account no: 20417733",
    "Acc0unt; Business Current Plus   2O4l7733   Page 1",
    "Account: Business  Current 20417733",
    "Account: G0LD 20417733",
    "Account: 30 Day Notice 20417733",
    "Account: Help to Save 20417733",
    "Account: Current Sort code 204177 Account no 20417733",
    "Account: 20417733 Tel 03457404404",
    "Account number: | 2041 7733 | 12 High Street",
    "Account | 20417733",
    "AcctNo.20417733",
    "Acc0untNumber: 20417733",
  )
  expect account_of(page) == Identifier { characters: "20417733" }
}

test "a product's name has up to three words, between Account: and an unbroken number" {
  page = each(
    "Account enquiries: 03457404404",
    "Account Business Current 20417733",
    "Acct: Business Current 20417733",
    "Account name: Okafor Joinery 20417733",
    "AccountNumber: Business Current 20417733",
    "Account: Small Business Current Plus 20417733",
    "Account: Business Current 20417",
    "Account: Business Current 2041 7733",
    "Account: Business Current 20 417733",
    "Account: Business Current 204177.33",
    "Account: Current Tel: 03457404404",
    "Account: Current     Tel 03457404404",
    "Business Account | 0345 740 4404",
  )
  expect account_of(page) is none
}

test "a prefix or a mask isn't a product's name" {
  expect account_of("Account: KT 441099") == Identifier { characters: "KT441099" }
  expect account_of(each("Account: XXXX 417733", "Account: ending in 417733"))
    == Identifier { characters: "417733", is_masked: true }
}

test "a date, an amount or another field after the label is no loose form" {
  value = each(
    "2041-07-12",
    "31.03.26",
    "MAR 2026",
    "MARCH 2026",
    "31 MAR",
    "123.45",
    "1,234.56",
    "PAGE 2",
    "SHEET 41",
    "INVOICE 1041",
    "SORTCODE 204177",
    "Suite 100",
    "OKAFOR 01 closed",
    "N/A",
  )
  expect account_of("Account {each("no", "#", "ID", "ref")}: {value}") is none
  expect account_of("Account: {each("123.456.78", "MAR 001")}") is none
}

test "a loose form may come right after a number sign" {
  expect account_of("{each("Account #", "Acct#")}MAR 001") == Identifier { characters: "MAR001" }
}

test "what follows a number isn't taken for its end" {
  rest = each(
    " GBP",
    " CR",
    " A Smith",
    "  A",
    " | A",
    " - Page 1",
    " - 31/03/2026",
    " - 120.00",
    " - 20-41-77",
    " 1.234.50",
    " -",
    " e",
    "-current",
  )
  expect account_of("Account no: 20417733{rest}") == Identifier { characters: "20417733" }
}

test "brackets hold an account, but not a year, a count or a phone number" {
  expect account_of("Account ({each("20417733", "2O4l 7733", " 2041-7733 ")})")
    == Identifier { characters: "20417733" }
  expect account_of("Account (****7733)") == Identifier { characters: "7733", is_masked: true }
  aside = each("2026", "2025/26", "2025-2026", "1 of 2", "31/03/2026", "1200.00", "0345 740 4404")
  expect account_of("Statement of Account ({aside})") is none
  expect account_of("Transfer to account (99887766)") is none
}
