import ./piles

fn names(texts: [Text]) -> List<Text> { piles.split(texts).map(document => Report(document).name) }

test "a name says what's known of its document" {
  expect names([
    "Northgate Bank\nStatement\nDate: 31 March 2026\nAccount 20417733\nPage 1 of 2",
    "Müller & Söhne\nCredit note CN-17\nPage 1 of 1",
  ])
    == [
      "0001_2026-03-31_northgate-bank_statement_acct-7733_INCOMPLETE",
      "0002_muller-sohne_credit-note_cn17",
    ]
  expect names(["Acme Stationery", "Harbor Energy"])
    == ["0001_acme-stationery_document_REVIEW", "0002_harbor-energy_document_REVIEW"]
  expect names([""]) == ["0001_blank"]
}

test "scanned text can't put a path or a control character in a name" (text: Text) {
  made = slug("../{text}\u{1b}")
  expect made.size <= 40
  expect made.bytes.all(byte => byte is 'a'..='z' | '0'..='9' | '-' or byte > 127)
}

test "a document isn't named for its due date, or for another statement's" {
  expect names([
    "First Bank\nPrevious statement date: 28 February 2026\nStatement date: 31 March 2026",
  ]) == ["0001_2026-03-31_first-bank_statement"]
  expect names(["Acme Ltd\nInvoice 17\nDue date\n1 June 2026"]) == ["0001_acme-ltd_invoice_17"]
}

test "April isn't filed inside March without a review where a period is just a month" {
  expect names([
    "First Bank\nStatement period: March 2026\nPage 1 of 2",
    "First Bank\nStatement period: April 2026\nPage 2 of 2",
  ]) == ["0001_2026-03-31_first-bank_statement_REVIEW"]
}

test "a name has the account, or else the first number that stands in for it" {
  (customer, card) = ("Customer no 4410\n", "Card ****7733\n")
  expect names(["{customer}{each("", card)}"]) == ["0001_document_acct-4410"]
  expect names([each("{card}{customer}", "{customer}A/C 7733")]) == ["0001_document_acct-7733"]
  expect names(["{customer}Page 1", "{customer}A/C 7733  Page 2"]) == ["0001_document_acct-7733"]
}
