fn texts(split: [Line]) -> List<Text> { split.map(column => column.text) }

test "each way to split a line takes its own view of bars" {
  line = Line("| Sort code  |5 June | 20|4\tGBP")
  expect texts(at_gaps(line)) == ["| Sort code", "|5 June | 20|4", "GBP"]
  expect texts(at_gaps_and_clear_bars(line)) == ["Sort code", "|5 June", "20|4", "GBP"]
  expect texts(at_gaps_and_all_bars(line)) == ["Sort code", "5 June", "20", "4", "GBP"]
}

test "a gap ends a column, but only a wide one or a clear bar ends a number's groups" {
  text = "2041  7733{each("", "   Otley", " | Otley")}"
  expect first(text) == "2041" and first_with_groups(text) == "2041  7733"
}

test "a label's column starts after the last gap before it" {
  line = Line("Pay to{each("  ", "   ")}Your savings account  4410")
  [found] = line.find(["account"]) else panic("expected one label")
  expect before_label(found, max_bytes: 40) == "Your savings "
  expect before_label(found, max_bytes: 8) == "savings "
  expect ends_at_label(found)
}
