import ./printings { EightDigits, account_of, heading, ruled, rulings }

// From the most preferred to the least.
const preferred: List<(Text, Text)> = [
  ("Account no: 20417733", "20417733"),
  ("Account   4410 Okafor", "4410"),
  ("Business Account 0345 740 4404", "03457404404"),
  ("Policy no: 998877", "998877"),
  ("Card   5566 Okafor", "5566"),
  ("Card number | Date\n****9046 | 31/03/2026", "9046"),
  ("Current Account 120 High Street", "120"),
]

test "of any two numbers, the preferred one is the account, whichever is printed first" {
  for at, (field, characters) in preferred {
    for (other, _) in preferred[at + 1..] {
      for page in ["{field}", "{field}\n{other}", "{other}\n{field}"] {
        expect heading(page).account?.characters == characters
      }
    }
  }
}

test "of two numbers that stand alike, the first is the account" {
  (field, characters) = each(preferred)
  page = "{field}\n{field.replace(characters.last_bytes(3), "222")}"
  expect heading(page).account?.characters == characters
}

test "a labeled number is the account, whatever is around it" (number: EightDigits) {
  printed = Identifier { characters: "{number}" }
  for title in ["", "Business Account 0345 740 4404", "Annual Account 2026"] {
    for link in [": ", ", ", ".,: ", " = ", " (GBP): ", "(s) "] {
      for code in ["", "20-41-77 ", "20-41-77  ", "2O-41-77 / "] {
        for rest in ["", " Okafor Joinery", "   Page 1"] {
          found = account_of("{title}\nAccount no{link}{code}{number}{rest}")
          expect found.map(reading => identifiers.compare(reading, printed)) == :same
        }
      }
    }
  }
}

test "a title's month or year doesn't hide the account below it" {
  title = each("Statement of Account 2026", "STATEMENT OF ACCOUNT: MAR 2026")
  expect account_of("{title}\nYour account number is 20417733")
    == Identifier { characters: "20417733" }
}

test "a number that only looks like a sort code or a phone number is still an account" {
  expect account_of("Account no: 20-41-77   Tel 03457404404") == Identifier { characters: "204177" }
  expect account_of("Business Account 0345 740 4404\nCustomer no 5555")
    == Identifier { characters: "03457404404" }
}

test "only a title's number gives way to a later account" {
  expect account_of("{each("Your account", "First Bank   A/C")} 1950\nLinked account 99887766")
    == Identifier { characters: "1950" }
}

test "each number that stands in for an account" {
  expect account_of("{each("IBAN", "Card no", "Policy number")}: 204~7733")
    == Identifier { characters: "204?7733" }
  expect heading("Customer ID: 204~7733").customer == Identifier { characters: "204?7733" }
}

test "a card's number is the one under its label, in a row with any ruling" {
  rows: List<Text> = each(
    ["Card number_Customer no", "****7733_556677"],
    ["Customer no_Card number", "556677_****7733"],
  )
  found = heading(ruled(rows, each(rulings)))
  expect found.account == Identifier { characters: "7733", is_masked: true }
  expect found.customer == Identifier { characters: "556677" }
}
