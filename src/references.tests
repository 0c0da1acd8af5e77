import ./printings { heading }

test "invoice numbers" {
  expect find(lines.read(each("Invoice No: A-17", "INVOICE #A17")))
    == Identifier { characters: "A17" }
  expect find(lines.read(each("Invoice date 1 May 2026", "Thanks for your invoice 17"))) is none
}

test "digits that look like the word Bill aren't a label" {
  number = each("811100000000", "81l14410", "2041 8111 7733")
  expect find(lines.read("Account number: {number}")) is none
  expect find(lines.read("{each("Bill", "8ill", "Bi11", "1nv0ice")} no 17"))
    == Identifier { characters: "17" }
}

test "a bar in a letterhead doesn't lead to an invoice number" {
  expect heading("Acme | Invoice | 12 High Street").reference is none
}
