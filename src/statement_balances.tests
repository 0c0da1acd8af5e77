import ./piles

fn found_in(texts: [Text]) -> StatementBalances {
  [document] = piles.split(texts) else panic("expected one document")
  find(document)
}

fn shown(amount: Amount?) -> Text { amount.map(sum => "{sum}") else "none" }

fn ends(texts: [Text]) -> Text {
  balances = found_in(texts)
  "{shown(balances.opening)} {shown(balances.closing)}"
}

test "each label is read in each layout" {
  layout = each(
    "< 100.00\n> -2,400.00",
    "<:100.00   >:$2,400.00   Limit 5.00",
    "< on 01.03.26 ..... 100.00 7.00\nYour > is 2,4OO.00 DR",
    "| < | 100.00 |\n| > | 2,400.00 |",
    "<\nGBP 100.00\n>\n(2,400.00) overdrawn",
    "Date   <   Paid in   >\n31/03/2026   100.00   7.00   2,400.00",
    "| > | < |\n| 2,400.00 | 100.00 |",
  )
  opening = each("Opening balance", "PREVIOUS BALANCE", "Beginninq8alance")
  closing = each("Cl0sing balanee", "Ending Balance", "New balance")
  expect ends([layout.replace("<", opening).replace(">", closing)]) == "100.00 2400.00"
}

test "the first opening and the last closing balance count, and a new one only failing that" {
  first = "Page 1\nOpening balance\nPrevious balance 1.00\nOpening balance 2.00\n> 3.00"
  second = "Page 2\nOpening balance 4.00\n> 5.00   > 6.00\nNew balance 7.00\nSee the >"
  expect ends([first, second].map(text => text.replace(">", "Closing balance"))) == "1.00 6.00"
  expect ends([first, second].map(text => text.replace(">", "New balance"))) == "1.00 7.00"
}

test "another field's amount isn't a balance" {
  text = each(
    "Opening balance\n01 Mar  Fee  1.00",
    "Opening balance\nFee 1.00",
    "Opening balance Paid in Closing balance\n1.00 2.00 3.00",
    "1.00 is your closing balance",
    "Pending balance 1.00",
    "Lending balance\n1.00",
  )
  expect found_in([text]) == StatementBalances { opening: none, closing: none, is_labeled: false }
}

const first_sheet = "First Bank\nPage 1 of 3\nb/f 1.00\nc/f 2.00"
const second_sheet = "First Bank\nPage 2 of 3\nb/f 2.00\nc/f 4.00"

test "with no label, they're what the first page brings and the last one carries forward" {
  insert = each(
    "",
    "Terms and conditions\nA fee of 5.00 applies.",
    "This page is blank\nPage 3 of 3",
    "HILL GARAGE\nPage 3 of 3\nc/f 9.00",
  )
  expect ends(["", first_sheet, second_sheet, insert]) == "1.00 4.00"
  expect not found_in([first_sheet, second_sheet]).is_labeled
  expect ends(["{first_sheet}\nClosing balance 7.00", second_sheet]) == "1.00 7.00"
  expect ends(["First Bank\nPage 1 of 3", second_sheet, "First Bank\nPage 3 of 3"]) == "none none"
}

test "a stranger's label only counts if the statement's other pages have none" {
  stranger = "Okafor Joinery\nPage 3 of 3\nClosing balance 9.00"
  expect ends([first_sheet, "{second_sheet}\nNew balance 7.00", stranger]) == "1.00 7.00"
  expect ends([first_sheet, second_sheet, stranger]) == "1.00 9.00"
}

test "a previous or average closing balance changes nothing, wherever it's printed" {
  label = each("Previous closing balance", "AVERAGE CL0SING BALANCE", "Prior ending balance")
  own = each("Closing balance", "New balance")
  layout = each(
    "> 2.00\n@ 7.00",
    "@ 7.00\n> 2.00",
    "> 2.00 @: 7.00",
    "> 2.00\n@\n7.00",
    ">   @\n2.00   7.00",
    "| @ | > |\n| 7.00 | 2.00 |",
    ">   @ 7.00\n2.00   GBP",
    "Average   > 2.00",
  )
  expect ends([layout.replace(">", own).replace("@", label)]) == "none 2.00"
  expect not found_in(["{label} 7.00"]).is_labeled
}
