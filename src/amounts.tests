test "the usual ways to print an amount, misread or not" {
  text = each(
    "1,234.50",
    "$1234.50",
    "1.234,50",
    "(1,234.50)",
    "1,234.50DR",
    "l,234.5O",
    "1.234.50",
    "EUR 1'234.50",
  )
  expect first_in(text) == Amount.units(123_450)
}

test "what isn't an amount" {
  expect first_in(each("", "1234", "31.03.26", "31.03.2026", "is.so", "99999999999999999999.00"))
    is none
}

test "balances at the top and the bottom of a page" {
  (top, bottom) = each(
    ("Balance brought forward", "Carried forward ......"),
    ("B/F", "c/f"),
    ("B/Fwd", "C/Fwd"),
    ("Brought fwd", "Carried fwd"),
    ("From previous page", "To next page"),
    ("Carried over", "Carried over"),
    ("Balance forward", "Balance forward"),
  )
  page = lines.read("{top} £10.00\n4 May  Rent  7.50\n{bottom} 2.50")
  expect find_balances(page)
    == Balances { brought_forward: Amount.units(1000), carried_forward: Amount.units(250) }
}

test "opening and closing balances aren't carried between pages" {
  expect find_balances(lines.read("Opening balance 10.00\nClosing balance 2.50")) == Balances {}
}
