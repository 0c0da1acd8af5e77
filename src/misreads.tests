test "numbers are read through lookalike letters" {
  expect read_number("l2") == 12
  expect read_number("2O2S") == 2025
  expect read_number(each("", "12x", "-1", "99999999999999999999")) is none
}

test "only digits that look alike count as misread" {
  expect differ_by_a_misread_digit("130.00", "180.00")
  expect not differ_by_a_misread_digit("130.00", each("130.00", "140.00", "180.08", "130.0"))
}

test "a phrase is found despite misreads" {
  text = each(
    "Brought Forward",
    "BR0UGHT F0RWARD",
    "broughtforward",
    "brouht forward",
    "brought forvard",
  )
  expect match_phrase("{text} 12.00", "brought forward") == text.size
  expect match_phrase("Staternent", "statement") == 10
  expect match_phrase("Paqe2", "page") == 4
}

test "other words aren't taken for a phrase" {
  expect match_phrase(each("Wage", "Pages", "Pag", ""), "page") is none
  expect match_phrase(each("Amount", "Accountant"), "account") is none
}
