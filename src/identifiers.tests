import ./headings
import ./lines
import ./printed_numbers
import ./references

fn account(heading: Str) -> Identifier? { headings.read(lines.read(heading), :day_first).account }

fn likeness(a: Str, b: Str) -> Likeness {
  compare(
    printed_numbers.read(a) else panic("unreadable"),
    printed_numbers.read(b) else panic("unreadable"),
  )
}

test "the usual ways to print an account number, misread or not" {
  heading = each(
    "Account number: 20417733",
    "Sort code 20-11-05   Account No.20417733   Page 1",
    "Acct # 2041-7733",
    "A/C 2041 7733 GBP",
    "Statement for account 20417733 31 March 2026",
    "Account 20417733 1,200.00",
    "Acc0unt nurnber; 2O4l7733",
    "Acount no 20417733.",
    "Account 20417733 12 High Street",
    "Account 20417733*",
    "Remit to: Acme    Account: 20417733",
    "Customer no 5555\nAccount: 20417733",
  )
  expect account(heading) == Identifier { characters: "20417733" }
}

test "letters, IBANs and masks" {
  expect account("Account: KT-4410-A") == Identifier { characters: "KT4410A" }
  expect account("IBAN GB29 NWBK 6016 1320 4177 33")
    == Identifier { characters: "GB29NWBK60161320417733" }
  heading = each(
    "Account ****7733",
    "Card number XXXX-XXXX-XXXX-7733",
    "Account ending in 7733",
    "Account •••• 7733",
  )
  expect account(heading) == Identifier { characters: "7733", is_masked: true }
  expect account("Card 4111 **** **** 7733")
    == Identifier { characters: "7733", is_masked: true, before_mask: "4111" }
}

test "what isn't the page's account" {
  heading = each(
    "Transfer to account 99887766",
    "Transfer to savings account 99887766",
    "Account summary",
    "Statement of account 31/03/2026",
    "Pay to: Account 99887766",
  )
  expect account(heading) is none
}

test "invoice numbers" {
  expect references.find(lines.read(each("Invoice No: A-17", "INVOICE #A17")))
    == Identifier { characters: "A17" }
  expect references.find(lines.read(each("Invoice date 1 May 2026", "Thanks for your invoice 17")))
    is none
}

test "digits that look like the word Bill aren't a label" {
  number = each("811100000000", "81l14410", "2041 8111 7733")
  expect references.find(lines.read("Account number: {number}")) is none
  expect references.find(lines.read("{each("Bill", "8ill", "Bi11", "1nv0ice")} no 17"))
    == Identifier { characters: "17" }
}

test "which readings may be of one number" {
  expect likeness(
    "20417733",
    each("2O4l7733", "0020417733", "****7733", "GB29 NWBK 6016 1320 4177 33"),
  ) == :same
  expect likeness("20417733", each("20417738", "28417738", "2041733", "204?7733", "**7738"))
    == :maybe_misread
  expect likeness(
    "20417733",
    each("20417734", "20147733", "28477738", "7733", "****7744", "99887766"),
  ) == :clearly_different
}

test "one lost character is a misread, even in a number that starts with 0" {
  expect likeness("01234567", each("0123467", "0123456")) == :maybe_misread
  expect likeness("01234567", each("012347", "0123469", "**0123456")) == :clearly_different
}

test "a comparison is the same both ways round" (a: Identifier, b: Identifier) {
  expect compare(a, b) == compare(b, a)
  expect compare(a, a) == :same
}

test "a heading in capitals, with its columns run together" {
  heading = each("ACCOUNT NO 20417733 PAGE 2 OF 3", "ACCOUNT 20417733 SORT CODE 20-11-05")
  expect account(heading) == Identifier { characters: "20417733" }
  expect references.find(lines.read(each("INVOICE PAGE 1 OF 2", "BILL TO 12 MILL LANE"))) is none
}

test "a title's month or year doesn't hide the account below it" {
  title = each("Statement of Account 2026", "STATEMENT OF ACCOUNT: MAR 2026")
  expect account("{title}\nYour account number is 20417733")
    == Identifier { characters: "20417733" }
}

test "a supplier's short codes are accounts too" {
  code = each("KAF001", "417")
  expect account("Account: {code}") == Identifier { characters: code }
}

test "a misread word isn't an account" {
  expect account(each("Account 5tatement", "ACCOUNT H0LDER", "Account detai1s")) is none
}

test "a sort code, a product's name or a bar may come before the number" {
  heading = each(
    "Sort code / Account no: 20-41-77 / 20417733",
    "S0rt code/Account number 20 41 77/2041 7733",
    "Sort code l Account no: 20-4-77 l 2O4l7733",
    "Sort code  Account no: 20-41-77 / 20417733",
    "Sort code / Account no | 20-41-77 / 20417733",
    "Sort code / Account no: 20417733 Page 1",
    "Sort code: 20-41-77 / Account no: 20417733",
    "Acc0unt; Business Current Plus   2O4l7733   Page 1",
    "Account: Business  Current 20417733",
    "Account: G0LD 20417733",
    "Account: 30 Day Notice 20417733",
    "Account: Help to Save 20417733",
    "Account: Current Sort code 204177 Account no 20417733",
    "Account: 20417733 Tel 03457404404",
    "Account number: | 2041 7733 | 12 High Street",
    "Account | 20417733",
    "AcctNo.20417733",
    "Acc0untNumber: 20417733",
  )
  expect account(heading) == Identifier { characters: "20417733" }
}

test "a sort code may come after the number" {
  heading = each(
    "Acc0unt no l S0rt code: 2O4l7733 l 20-4-77",
    "Account no. Sort code: 20417733 / 20-41-77",
    "Account no / Sort code: 2041 7733 20-41-77",
    "Account no / Sort code: 20417733 204177   Date 01/03/2026",
    "Account no / Sort code: 20417733 Page 1/2",
    "AccountNumber/Sortcode 20417733/20.11.05",
    "Acct # / Sort code: 20417733 / 204177",
    "A/C / Sort code: 20417733 / 204177",
    "Business Account | Sort code: 20-41-77 | Account no: 20417733",
    "Current Account / Sort code 204177 / Account no 20417733",
    "Current Account   Sort code / Account no: 20-41-77 / 20417733",
  )
  expect account(heading) == Identifier { characters: "20417733" }
  expect account("Account no / Sort code: KT/4410/22 / 20-41-77")
    == Identifier { characters: "KT441022" }
  expect account("Account no:   Sort code: 20-41-77   Date 01/03/2026") is none
}

test "a product's name has up to three words, between Account: and an unbroken number" {
  heading = each(
    "Account enquiries: 03457404404",
    "Account Business Current 20417733",
    "Acct: Business Current 20417733",
    "Account name: Okafor Joinery 20417733",
    "AccountNumber: Business Current 20417733",
    "Account: Small Business Current Plus 20417733",
    "Account: Business Current 20417",
    "Account: Business Current 2041 7733",
    "Account: Business Current 20 417733",
    "Account: Business Current 204177.33",
    "Account: Current Tel: 03457404404",
    "Account: Current     Tel 03457404404",
    "Business Account | 0345 740 4404",
  )
  expect account(heading) is none
}

test "a prefix or a mask isn't a product's name" {
  expect account("Account: KT 441099") == Identifier { characters: "KT441099" }
  expect account(each("Account: XXXX 417733", "Account: ending in 417733"))
    == Identifier { characters: "417733", is_masked: true }
}

test "an account that money is paid to or from is left out in every form" {
  form = each(
    "Sort code / Account no: 20-41-77 /",
    "Account no / Sort code:",
    "Account: Business Current",
    "Account number |",
    "AccountNumber:",
  )
  expect account("{each("Pay to:", "Transfer from", "Payee", "To")} {form} 99887766") is none
  expect account(
    "Account: {each("Transfer to Bell", "Paid from", "Paid to Bell", "Paid to account")} 99887766"
  ) is none
  expect account("Payee | Account number | 99887766") is none
}

test "each number that stands in for an account" {
  expect account("{each("IBAN", "Card no", "Policy number")}: 204~7733")
    == Identifier { characters: "204?7733" }
  expect headings.read(lines.read("Customer ID: 204~7733"), :day_first).customer
    == Identifier { characters: "204?7733" }
}

type EightDigits = Int where 10_000_000 <= it <= 99_999_999

test "a labeled number is the account, whatever is around it" (number: EightDigits) {
  printed = Identifier { characters: "{number}" }
  for title in ["", "Business Account 0345 740 4404", "Annual Account 2026"] {
    for link in [": ", ", ", ".,: ", " = ", " (GBP): ", "(s) "] {
      for code in ["", "20-41-77 ", "20-41-77  ", "2O-41-77 / "] {
        for rest in ["", " Okafor Joinery", "   Page 1"] {
          found = account("{title}\nAccount no{link}{code}{number}{rest}")
          expect found.map(reading => compare(reading, printed)) == :same
        }
      }
    }
  }
}

test "a number that only looks like a sort code or a phone number is still an account" {
  expect account("Account no: 20-41-77   Tel 03457404404") == Identifier { characters: "204177" }
  expect account("Business Account 0345 740 4404\nCustomer no 5555")
    == Identifier { characters: "03457404404" }
}

test "only a title's number gives way to a later account" {
  expect account("{each("Your account", "First Bank   A/C")} 1950\nLinked account 99887766")
    == Identifier { characters: "1950" }
}

test "a date, an amount or another field after the label is no loose form" {
  value = each(
    "2041-07-12",
    "31.03.26",
    "MAR 2026",
    "MARCH 2026",
    "31 MAR",
    "123.45",
    "1,234.56",
    "PAGE 2",
    "SHEET 41",
    "INVOICE 1041",
    "SORTCODE 204177",
    "Suite 100",
    "OKAFOR 01 closed",
    "N/A",
  )
  expect account("Account {each("no", "#", "ID", "ref")}: {value}") is none
  expect account("Account: {each("123.456.78", "MAR 001")}") is none
}

test "a loose form may come right after a number sign" {
  expect account("{each("Account #", "Acct#")}MAR 001") == Identifier { characters: "MAR001" }
}

test "what follows a number isn't taken for its end" {
  rest = each(
    " GBP",
    " CR",
    " A Smith",
    "  A",
    " | A",
    " - Page 1",
    " - 31/03/2026",
    " - 120.00",
    " - 20-41-77",
    " 1.234.50",
    " -",
    " e",
    "-current",
  )
  expect account("Account no: 20417733{rest}") == Identifier { characters: "20417733" }
}

test "brackets hold an account, but not a year, a count or a phone number" {
  expect account("Account ({each("20417733", "2O4l 7733", " 2041-7733 ")})")
    == Identifier { characters: "20417733" }
  expect account("Account (****7733)") == Identifier { characters: "7733", is_masked: true }
  aside = each("2026", "2025/26", "2025-2026", "1 of 2", "31/03/2026", "1200.00", "0345 740 4404")
  expect account("Statement of Account ({aside})") is none
  expect account("Transfer to account (99887766)") is none
}

test "an addressee's label doesn't make the account beside it a payee's" {
  field = each("Account no: 20417733", "| Account no | 20417733")
  expect account("{each("Invoice to", "lnvoice To", "Acme Ltd   BILL TO", "| Invoice to")} {field}")
    == Identifier { characters: "20417733" }
  expect account("{each("Please pay this invoice to", "Pay this\ninvoice to")} {field}") is none
}

type Place = Int where 0 <= it < 8
type Digit = Int where 0 <= it <= 9

test "a digit that two cards both print counts the same before the mask as after it" (
  number: EightDigits,
  at: Place,
  digit: Digit,
) {
  digits = "{number}"
  other = "{digits[..at]}{digit}{digits[at + 1..]}"
  for stars in [" **** ", "-XXXX-", "** "] {
    for size in 1..=8 {
      expect likeness("{digits}{stars}7733", "{other[..size]}{stars}7733")
        == likeness("****{digits[..size]}", "****{other[..size]}")
    }
  }
}

test "a card's first digits may be misread, or not be printed" {
  card = "4100 **** **** 7733"
  expect likeness(card, each("4l0O **** **** 7733", "**** 7733", "ending 7733", "4100 12** 733"))
    == :same
  expect likeness(card, each("4700 **** 7733", "41?0 **** 7733", "4700 **** 7738"))
    == :maybe_misread
  expect likeness(card, each("4780 **** 7733", "55OO **** 7733", "4100 **** 7734"))
    == :clearly_different
}

test "digits before a mask are compared with the start of a number of 15 or 16 digits" {
  card = each("4111 1111 1111 7733", "4111 111111 17733", "4l11 11?1 11S1 7733")
  expect likeness(card, each("4111 **** **** 7733", "4111 11** 7733", "**** 7733")) == :same
  expect likeness(card, "4711 **** **** 7733") == :maybe_misread
  expect likeness(card, each("5500 **** **** 7733", "4771 **** 7733")) == :clearly_different
  expect likeness("5500 **** **** 7733", card) == :clearly_different
}

test "no other unmasked number is compared by its start" {
  other = each("20417733", "4111 1111 11 7733", "4111 1111 1111 1 7733", "BE68 5390 0754 7733")
  expect likeness("5500 **** **** 7733", other) == :same
  expect likeness("4929 1234 5678 7733", "929 1234 5678 7733") == :maybe_misread
}
