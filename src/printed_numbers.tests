import random
import ./picks { pick }
import ./printings { account_of, heading }

test "letters, IBANs and masks" {
  expect account_of("Account: KT-4410-A") == Identifier { characters: "KT4410A" }
  expect account_of("IBAN GB29 NWBK 6016 1320 4177 33")
    == Identifier { characters: "GB29NWBK60161320417733" }
  page = each(
    "Account ****7733",
    "Card number XXXX-XXXX-XXXX-7733",
    "Account ending in 7733",
    "Account •••• 7733",
  )
  expect account_of(page) == Identifier { characters: "7733", is_masked: true }
  expect account_of("Card 4111 **** **** 7733")
    == Identifier { characters: "7733", is_masked: true, before_mask: "4111" }
}

test "a misread word isn't an account" {
  expect account_of(each("Account 5tatement", "ACCOUNT H0LDER", "Account detai1s")) is none
}

type NumberSize = Int where 5 <= it <= 24

// @ is a label, and # its number.
const group_layouts: List<Text> = [
  "@: #",
  "@  #.",
  "Sort code 40-11-22   @ #   1234",
  "@: #     Branch: Otley",
  "@: #\tBranch: Otley",
  "@: # | Branch: Otley",
  "@\n#",
  "Sheet     @     Branch\n41     #     Otley",
]

test "a number is read whole whether its groups are one space apart or two" (
  size: NumberSize,
  seed: u64,
) {
  var rng = random.new(seed)
  digits = List.filled_by(size, _ => "{rng.below(10)}")
  start = each("", "GB29 NWBK ", "4929 **** ", "XXXX XXXX ")
  number = start + digits.chunks(4).map(group => group.join("")).join(" ")
  label = pick(edit rng, ["Account number", "A/C no", "Card number", "Customer no", "Invoice no"])
  for layout in group_layouts {
    page = "Acme\n{layout.replace("@", label)}"
    found = heading(page.replace("#", number.replace(" ", "  ")))
    expect (found.filing_number() else found.reference) is some(whole)
      and whole.characters.ends_with(digits.join(""))
    expect found == heading(page.replace("#", number))
  }
}

test "the next column isn't a group of the number" {
  page = each(
    "Account no: 4410  12 High Street",
    "Account no: 4410  1200.00",
    "Account no: 4410  12/03/26",
    "Account no: 4410  55667",
    "Account no: 4410   5566",
    "Account no: 4410  5566  Branch: Otley",
    "Account no: 4410  12  5566",
    "Account no: 4410  GBP",
    "Account no: 4410  Page  2",
    "Account no  Sheet\n4410  41",
    "Card no  Sheet\n4410  41",
  )
  expect heading(page).account == Identifier { characters: "4410" }
}
