import random
import ./picks { pick }
import ./printings { heading }

type HouseNumber = Int where 1 <= it <= 9999

const streets: List<Text> = [" High Street", " MILL LANE   Page 1", ", H1gh St", " N Main St"]

const account_titles: List<Text> = [
  "Statement of account",
  "CURRENT ACC0UNT",
  "Your Account",
  "Page 1   Credit Card Account",
]

const invoice_titles: List<Text> = ["INVOICE", "Tax lnvoice", "Page 1   Invoice"]

const number_fields: List<Text> = [
  "Account number: 20417733",
  "Account: 4410 Okafor Joinery",
  "Business Account 0345 740 4404",
  "Sort code   Account no\n40-11-22   20417733",
  "IBAN GB29 NWBK 6016 1320 4177 33",
  "Card number | Date\n****7733 | 31/03/2026",
  "Customer no 556677",
  "Customer no 556677\nPolicy no 998877",
  "Invoice No   1045 for stationery",
  "Invoice No   Date\n1045   31/03/2026",
]

test "an address beside a title changes nothing in a heading that has a number of its own" (
  house: HouseNumber,
  seed: u64,
) {
  var rng = random.new(seed)
  field = each(number_fields)
  titles = if field.starts_with("Invoice") { invoice_titles } else { account_titles }
  title = pick(edit rng, titles)
  address = "{pick(edit rng, [" ", " - ", "  ", "\t"])}{house}{pick(edit rng, streets)}"
  for page in ["Acme\n@\n{field}", "Acme\n{field}\n@"] {
    expect heading(page.replace("@", title + address)) == heading(page.replace("@", title))
  }
}

test "with no other number, a short one before a word is only taken from the title's column" (
  house: HouseNumber,
) {
  title = each(account_titles + invoice_titles)
  for gap in ["  ", "\t", "      "] {
    found = heading("{title}{gap}{house}{streets[house % streets.size]}")
    expect found.account is none and found.reference is none
  }

  number = house.zero_pad(3)
  for layout in [" # Okafor", "   #", "   #   Okafor", "   # 12 May 2026", ":   # Okafor"] {
    found = heading(title + layout.replace("#", number))
    is_year = title == "Statement of account" and 1900 <= house <= 2099
    expect (found.account else found.reference)?.characters == if is_year { none } else { number }
  }
}

test "a longer number after a title, or a short one after a label, is no house number" {
  (field, characters) = each(
    ("Trade Account   44105 Okafor", "44105"),
    ("Trade Account   2041 77OO Okafor", "20417700"),
    ("Trade AccountNo   4410 Okafor", "4410"),
    ("Trade Account #   4410 Okafor", "4410"),
    ("Account   4410 Okafor", "4410"),
    ("Statement for account   4410 Okafor", "4410"),
    ("Your account 4410 is overdue", "4410"),
  )
  expect heading("{field}\nCustomer no 556677").account == Identifier { characters }
}

test "an address in the column after any other title gives way to the heading's own number" {
  title = each("Account", "Credit Card", "Motor Policy", "Credit Note", "Receipt", "Bill")
  field = "{title} no: 556677"
  expect heading("Acme\n{title}   {each("120", "14A", "12-14")} Mill Lane\n{field}")
    == heading("Acme\n{title}\n{field}")
}

test "a short customer number before a name is no house number" {
  expect heading("Customer   5566 Okafor\nIBAN GB29 NWBK 6016 1320 4177 33").filing_number()
    == Identifier { characters: "5566" }
}

test "of two invoice numbers that may each be a house number, the first is taken" {
  page = each(
    "Invoice 14 Mill Lane\nReceipt   27 High Street",
    "Receipt   14 Mill Lane\nInvoice 27 High Street",
  )
  expect heading(page).reference == Identifier { characters: "14" }
}
