import ./printings { heading }

// From the most preferred to the least.
const preferred: List<(Text, Text)> = [
  ("Account no: 20417733", "20417733"),
  ("Account   4410 Okafor", "4410"),
  ("Business Account 0345 740 4404", "03457404404"),
  ("Policy no: 998877", "998877"),
  ("Card   5566 Okafor", "5566"),
  ("Card number | Date\n****9046 | 31/03/2026", "9046"),
  ("Current Account 120 High Street", "120"),
]

test "of any two numbers, the preferred one is the account, whichever is printed first" {
  for at, (field, characters) in preferred {
    for (other, _) in preferred[at + 1..] {
      for page in ["{field}", "{field}\n{other}", "{other}\n{field}"] {
        expect heading(page).account?.characters == characters
      }
    }
  }
}

test "of two numbers that stand alike, the first is the account" {
  (field, characters) = each(preferred)
  page = "{field}\n{field.replace(characters.last_bytes(3), "222")}"
  expect heading(page).account?.characters == characters
}
