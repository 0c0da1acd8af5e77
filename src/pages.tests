import random
import ./picks { pick }

fn content(text: Str) -> Content { read(1, text.bytes, :day_first).content }

fn clues(text: Str) -> Clues {
  :printed(found) = content(text) else panic("the page is blank")
  found
}

const scraps = "Statement,Sort code,Page,of,Account,no,Invoice,Date,period,May,to,Dear,c/f,ending,1,2026,5.00,st,"
  + " ,  ,\n,\t,/,-,:,.,*,X,|,é,ß,語,\u{a0},\u{301},\u{3000}"

fn jumble(indexes: [u8]) -> Text {
  choices = scraps.split(',').list()
  indexes.map(index => choices[index % choices.size]).join("")
}

test "any jumble of labels can be read" (indexes: List<u8>, noise: List<u8>) {
  bytes = concat([jumble(indexes), noise])
  expect read(1, bytes, :day_first).bytes == bytes
}

test "a counter is read in the first 15 lines or the last 6, and an account in the first 25" {
  above = each(0..40)
  found =
    clues("{"some words\n".repeat(above)}A/C 1234  Page 2\n{"some words\n".repeat(39 - above)}")
  expect (found.counter is not none) == (above < 15 or above >= 34)
  expect (found.heading.account is not none) == (above < 25)
}

test "blank backs" {
  text = each(
    "",
    " \n\n",
    " . ,\n ~ ii l\n\n eee  |  1",
    "PAID",
    "RECEIVED",
    "This page intentionally left b1ank",
  )
  expect content(text) == :blank(none)
  expect content("This page is intentionally blank\nPage 4 of 4")
    == :blank(Counter { number: 4, total: 4 })
}

test "a page with little on it isn't blank" {
  expect content(each("4.50", "Page 2", "A/C 1234", "Dear Bo", "Спасибо за ваше письмо"))
    is :printed(_)
}

test "a page with 12 characters in words isn't blank" {
  expect content("PAID TUESDAY") == :blank(none)
  expect content("PAID THURSDAY") is :printed(_)
}

test "a speck in the shape of an amount is only print if it has two real digits" {
  characters = "l0oS5".bytes.map(byte => Char(byte))
  speck = "{each(characters)}{each(".", ",")}{each(characters)}{each(characters)}"
  is_speck = speck.bytes.count(byte => byte.is_digit()) < 2
  for rest in ["", "~ l.0o", "This page is blank"] {
    expect (content("{rest} {speck}") == :blank(none)) == is_speck
  }
}

type WholeSum = Int where 0 <= it < 1_000_000

test "a date and a whole sum together make a page printed, and neither does alone" (sum: WholeSum) {
  layout = each("CITY TAXI\n@\n#", "# @", "On:@  Fare:#.", "@\n#\nThis page is blank")
  for date in ["12/03/26", "2026-03-12", "12 Mar 26"] {
    for sign in ["£", "$", "€ "] {
      money = "{sign}{sum.with_commas()}"
      expect content(layout.replace("@", date).replace("#", money)) is :printed(_)
      expect content(layout.replace("@", "").replace("#", money)) == :blank(none)
    }
  }

  for no_sum in [sum.with_commas(), "£", "$l", "$5x"] {
    expect content(layout.replace("@", "12/03/26").replace("#", no_sum)) == :blank(none)
  }
}

// The wordings are written out again here, so that one can't be dropped from the code unnoticed.
test "each way to say that a page is blank" {
  notice = each(
    "Intentionally blank",
    "Left blank intentionally",
    "Deliberately left blank",
    "This is a blank page, as planned",
  )
  expect content(notice) == :blank(none)
}

const notices: List<Text> = [
  "This page is intentionally left blank",
  "This page has been left blank",
  "This page was left blank",
  "This page is left blank",
  "This page left blank",
  "This page is blank",
  "This is a blank page",
  "Left blank deliberately",
  "Left blank on purpose",
  "Purposely left blank",
]

test "a notice makes a page blank wherever its lines break" (breaks: u8, is_upper: Bool) {
  var text = ""
  for at, word in each(notices).words().list() {
    text.add("{word}{if ((breaks >> at) & 1) == 1 { "\n" } else { " " }}")
  }

  expect content(if is_upper { text.upper_ascii() } else { text }) == :blank(none)
}

test "a page that only speaks of a blank one isn't blank" {
  wording = each(notices)
  text = each(
    "Dear Sir,\nYour form says:\n{wording}",
    "Your form says:\n{wording}\nYours faithfully",
    "Your lease came with a blank page",
    "The signature box is blank\nPage 2",
  )
  expect content(text) is :printed(Clues { is_filler: false, .. })
}

test "a blank page under a heading keeps its account" {
  found = clues("Account 20417733\nThis page intentionally left blank")
  expect found.is_filler and found.heading.account is not none
}

test "an account that's printed like an amount doesn't hide a notice that a page is blank" {
  expect clues("Account no: 123.456.78\nThis page intentionally left blank").is_filler
}

const footers: List<Text> = [
  "Scanned with CamScanner",
  "SCANNED BY TAPSCANNER",
  "5canned by J Smith, 4 May 2026, page 7 of 90",
  "Scanned with Invoice Reader 2.10",
]

test "a scanner's footer changes nothing that's read from a page" (indexes: List<u8>) {
  filling = "some words\n"

  // The third has its counter as far from the bottom as one is read.
  for page in [
    "",
    " . ,",
    "{filling.repeat(20)}Page 2 of 3\n{filling.repeat(5)}",
    jumble(indexes),
  ] {
    for footer in footers { expect content("{page}\n{footer}\n\n") == content(page) }
  }
}

test "specks below a footer don't make a back a page" {
  expect content("Scanned with CamScanner\n{each(" . ,", "l.0o ~", "eee  |\n1")}") == :blank(none)
}

test "only a last line that begins like a footer is ignored" {
  text = each(
    "Scanned with CamScanner\nThanks",
    "Your lease was scanned by us",
    "Scanned without a signature",
    "Scanned by Bell & Daughters\nScanned with CamScanner",
  )
  expect content(text) is :printed(_)
}

test "a short first line with a capital is the letterhead of a printed page with no other" (
  seed: u64,
) {
  var rng = random.new(seed)
  (capitals, others) = ("BMOQÖ".char_list(), "BPSaeyé023&".char_list())
  var characters = List.filled_by(each(1..=3), _ => pick(edit rng, others))
  characters.insert(rng.below(characters.size + 1), pick(edit rng, capitals))
  name = characters.map(character => "{character}").join("")

  // As in a longer name, an & at either end may be left off.
  sender = clues("{name}\nScrews   12.00").heading.sender
  expect sender == name or sender == name.trim_chars("&")
  expect (content(name) == :blank(none)) == (counters.find(lines.read(name)) is none)
}

test "no other scrap is a letterhead, and a short line doesn't hide a longer one" {
  top = each("B", "ll", "2026", "I.", "B Q", "B&Q&2", "~\nBP")
  expect clues("{top}\nScrews   12.00").heading.sender is none
  expect clues("Il\nFirst Bank\nFee   12.00").heading.sender == "First Bank"
}

test "openings, endings and continuations" {
  expect clues(each("Dear Sir,", "Opening balance 5.00")).has_opening
  expect clues(each("Yours faithfully,\nA. Clerk", "Total due: $5.00")).has_ending
  expect clues("Transactions (continued)\nRent 5.00")
    is Clues { is_continuation: true, is_continued: false, .. }
  expect clues("Rent 5.00\nContinued on next page")
    is Clues { is_continuation: false, is_continued: true, .. }
  expect not clues("Rent 5.00\nThanks for your continued custom").is_continued
}

test "each opening" {
  expect clues(
    each("To whom it may concern", "Previous balance 5.00", "Beginning balance 5.00")
  ).has_opening
}

test "each sign-off" {
  sign_off = each(
    "Yours sincerely",
    "Yours truly",
    "Sincerely",
    "Regards",
    "Kind regards",
    "Best regards",
    "Best wishes",
  )
  expect clues("Rent 5.00\n{sign_off},").has_ending
}

test "each final total" {
  label = each(
    "Closing balance",
    "Ending balance",
    "Amount due",
    "Balance due",
    "Grand total",
    "Total payable",
  )
  expect clues("{label} 5.00").has_ending
}

test "a previous or average closing balance doesn't end a statement" {
  other = "{each("Previous", "Average")} closing balance 7.00"
  expect not clues(other).has_ending
  expect clues("{other}   Closing balance 2.00").has_ending
}

test "each way to say that there's more" {
  wording = each("Cont'd", "Please turn over", "Continued over", "Continued overleaf")
  expect clues("Rent 5.00\n{wording}").is_continued
  expect clues("Continued from page 1\nRent 5.00").is_continuation
}

test "each title of standard terms, which counts only at the top" {
  title = each(
    "Terms and Conditions",
    "TERMS & CONDITIONS",
    "Conditions of Sale",
    "Important information",
  )
  expect clues("Acme Ltd\n{title}").is_small_print
  expect not clues("Acme Ltd\nRent 5.00\n{title}").is_small_print
}
