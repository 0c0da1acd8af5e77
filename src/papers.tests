// Made-up pages, for the tests that run the whole command.

pub const first_bank = "First Bank\nStatement\nAccount number: 20417733"
pub const humber_bank = "Humber Bank\nStatement\nAccount number: 55129046"

pub fn dated(day: Str) -> Text { "Statement date: {day} 2026" }

pub fn bank_page(fields: Str, counter: Str) -> Text {
  "First Bank\nStatement\n{fields}\n{counter}\n01 Mar  Fee  1.00\n"
}

pub fn dated_page(date: Str, counter: Str) -> Text {
  bank_page("Account number 20417733\nStatement date: {date}", counter)
}

pub fn period_page(period: Str, counter: Str) -> Text {
  bank_page("Account number 20417733\nStatement period: {period}", counter)
}

pub fn only_page(fields: Str) -> Text { "First Bank\nStatement\n{fields}\nPage 1 of 1\n" }

pub fn one_page_statement(top: Str, dates: Str, opening: Str, closing: Str) -> Text {
  "{top}\n{dates}\nOpening balance   {opening}\nClosing balance   {closing}\nPage 1 of 1\n"
}

// A sheet from a bank that numbers them on. Its one entry, if it has one, makes up the balance.
pub fn sheet(
  dates: Str,
  number: Int,
  brought: Int,
  carried: Int,
  entry: Str = "Paid in",
  account: Str = "20417733",
) -> Text {
  row = if entry.is_empty() { "" } else { "{entry}  {carried - brought}.00\n" }
  "Humber Bank\nStatement\n{dates}\nAccount number {account}\nSheet {number}\n"
    + "Balance brought forward   {brought}.00\n{row}Balance carried forward   {carried}.00\n"
}

pub fn bill(top: Str, number: Str, day: Int) -> Text {
  "{top}\nInvoice No: {number}\nDate: {day} April 2026\n"
    + "Goods   120.00\nTotal due   120.00\nPage 1 of 1\n"
}

fn till_slip(shop: Str, total: Str) -> Text {
  "{shop}\n12 High St\nGoods   {total}\nTOTAL   {total}\nThank you\n"
}

pub const cafe_slips: List<Text> =
  ["4.50", "7.20", "3.10", "9.40"].map(total => till_slip("CORNER CAFE", total))

pub const garage_slip: Text = till_slip("HILL GARAGE", "40.00")
pub const screws_slip: Text = "B&Q\nScrews   12.00\nTOTAL   12.00\n"
