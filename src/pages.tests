fn content(text: Str) -> Content { read(1, text.bytes, :day_first).content }

fn clues(text: Str) -> Clues {
  :printed(found) = content(text) else panic("the page is blank")
  found
}

test "blank backs" {
  text = each(
    "",
    " \n\n",
    " . ,\n ~ ii l\n\n eee  |  1",
    "PAID",
    "RECEIVED",
    "This page intentionally left b1ank",
  )
  expect content(text) == :blank(none)
  expect content("This page is intentionally blank\nPage 4 of 4")
    == :blank(Counter { number: 4, total: 4 })
}

test "a page with little on it isn't blank" {
  expect content(each("4.50", "Page 2", "A/C 1234", "Dear Bo", "Спасибо за ваше письмо"))
    is :printed(_)
}

test "a blank page under a heading keeps its account" {
  found = clues("Account 20417733\nThis page intentionally left blank")
  expect found.is_filler and found.heading.account is not none
}

test "openings, endings and continuations" {
  expect clues(each("Dear Sir,", "Opening balance 5.00")).has_opening
  expect clues(each("Yours faithfully,\nA. Clerk", "Total due: $5.00")).has_ending
  expect clues("Transactions (continued)\nRent 5.00")
    is Clues { is_continuation: true, is_continued: false, .. }
  expect clues("Rent 5.00\nContinued on next page")
    is Clues { is_continuation: false, is_continued: true, .. }
  expect not clues("Rent 5.00\nThanks for your continued custom").is_continued
}

const scraps = "Statement,Sort code,Page,of,Account,no,Invoice,Date,period,May,to,Dear,c/f,ending,1,2026,5.00,st,"
  + " ,  ,\n,\t,/,-,:,.,*,X,|,é,ß,語,\u{a0},\u{301},\u{3000}"

test "any jumble of labels can be read" (picks: List<u8>, noise: List<u8>) {
  choices = scraps.split(',').list()
  bytes = concat([picks.map(pick => choices[pick % choices.size]).join(""), noise])
  expect read(1, bytes, :day_first).bytes == bytes
}
