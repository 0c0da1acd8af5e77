import ./printings { heading }

test "a label that ends in a colon or # has its value below it" {
  mark = each(":", " #")
  expect heading("{each("IBAN", "Policy", "A/C")}{mark}\n998877").account?.characters == "998877"
  expect heading("Customer{mark}\n556677").customer?.characters == "556677"
  expect heading("Invoice{mark}\n1045").reference?.characters == "1045"
}
