fn differ(a: Str, b: Str) -> Bool {
  (some(first), some(second)) = (read(a, :day_first), read(b, :day_first)) else panic("unreadable")
  are_clearly_different(first, second)
}

test "the same day, or one lookalike digit, is no clear difference" {
  (a, b) = each(
    ("15 May 2026", "2026-05-15"),
    ("23 March 2026", "2B March 2026"),
    ("3 May to 2 June 2026", "8 May to 2 June 2026"),
    ("1st May 2026", "07 May 26"),
    ("15 May 2026", "15 May 2028"),
    ("15/05/2026", "15/06/2026"),
    ("15 May 2026", "15/06/2026"),
    ("03/10/2026", "03/16/2026"),  // The misread also swaps the day and the month.
    ("31/03/16", "31/03/76"),      // And here it changes the century.
  )
  expect not differ(a, b) and not differ(b, a)
}

test "any other difference is clear" {
  (a, b) = each(
    ("15 May 2026", "15 June 2026"),
    ("15 Sep 2026", "15 Aug 2026"),
    ("23 March 2026", "24 March 2026"),
    ("23 March 2026", "29 March 2026"),
    ("1 March 2026", "11 March 2026"),
    ("13/05/2026", "18/06/2026"),
    ("15 May 2026", "15 May 2027"),
  )
  expect differ(a, b) and differ(b, a)
}

test "no misread digit explains another month's name" {
  months = "Jan Feb Mar Apr May Jun Jul Aug Sep Oct Nov Dec".words().list()
  layout = each("8 % 2026", "% 28, 2026", "15-%-26")
  for a in months {
    for b in months {
      expect differ(layout.replace("%", a), layout.replace("%", b)) == (a != b)
    }
  }
}
