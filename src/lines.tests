test "empty lines are dropped, and any bytes can be read" {
  expect read("  a \r\n\n\tb\n").map(line => line.text) == ["a", "b"]
  expect read([0xff, 'a']).map(line => line.plain) == ["?a"]
}

test "a line has a plain form" {
  line = Line("Café\u{a0}– £5\u{1b}")
  expect line.text == "Café – £5" and line.plain == "Cafe - $5"
}

test "a label is found at the start of a word" {
  line = Line("Update: none  Due date: 5 May")
  [found] = line.find(["date"]) else panic("expected one label")
  expect found.value() == "5 May"
  expect found.follows(["due"]) and not found.follows(["none"])
}
