import time { Date }

// Takes each statement's letterhead, if it has one, and its number. Gives their places, from 1.
fn grouped(readings: [(Str, Str)]) -> List<List<Size>> {
  scanned = List.filled_by(readings.size, at => {
    (sender, characters) = readings[at]
    Statement {
      document: at + 1,
      sender: if sender.is_empty() { none } else { sender },
      number: Identifier { characters },
      date: Date { year: 2026, month: 3, day: 31 },
    }
  })

  group(scanned).map(account => account.statements.map(statement => statement.document))
}

test "a number has to fit each one in its account" {
  expect grouped([("", "20417738"), ("", "20417733"), ("", "20417735"), ("", "20417738")])
    == [[1, 2, 4], [3]]
}

test "a letterhead has to fit each one in its account, and a statement may have none" {
  senders = ["", "Bank", "First Bank", "Humber Bank", "HUM8ER BANK PLC", ""]
  expect grouped(senders.map(sender => (sender[..], "20417733"))) == [[1, 2, 3, 6], [4, 5]]
}
