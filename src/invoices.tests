import ./piles

fn repeated_in(texts: [Text]) -> List<List<Size>> {
  repeated(piles.split(texts.map(text => "{text}\nPage 1 of 1")).filter_map(read))
}

fn are_copies(a: Str, b: Str) -> Bool {
  not repeated_in(["Acme Ltd\nInvoice no {a}", "ACME\nInvoice no {b}"]).is_empty()
}

test "letters may stand for an invoice number's digits, but no digit for another" {
  expect are_copies("1045", each("1045", "lO4S", "001045", "10-45"))
  expect not are_copies("1045", each("1046", "7045", "145", "10?5", "A1045"))
  expect not are_copies("1234567", "2026041234567")
}

test "an invoice with no letterhead or no number has no copy" {
  text = each("Invoice no 1045", "Acme Ltd\nInvoice")
  expect repeated_in([text, text]) == []
}

test "each sender's copies are a set, and the sets are in scanning order" {
  texts: List<Text> = ["Acme\nInvoice 17", "Acme\nInvoice 22", "Quill\nInvoice 17"]
  expect repeated_in(texts + texts.reversed() + texts[..1]) == [[1, 6, 7], [2, 5], [3, 4]]
}
