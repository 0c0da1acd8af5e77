fn numbering(texts: [Text]) -> Numbering {
  work_out(List.filled_by(texts.size, at => pages.read(at + 1, texts[at].bytes, :day_first)))
}

const prose = "this sheet has lost its counter"

test "exactly the pages that were left out are missing" (kept: List<Bool>, is_reversed: Bool) {
  var texts = List<Text>(), left_out = List<Int>()
  for at, is_kept in kept {
    if is_kept { texts += ["Page {at + 1} of {kept.size}", ""] } else { left_out.push(at + 1) }
  }

  if is_reversed { texts.reverse() }
  if not texts.is_empty() { expect numbering(texts).missing() == left_out }
}

test "with no total, only earlier pages can be missed" {
  expect numbering(["Page 2", "Page 4"]).missing() == [1, 3]
  expect numbering([prose, prose]).missing() == []
}

test "a lost or misread counter isn't a missing page" {
  expect numbering(["Page 1 of 3", prose, "Page 3 of 3"])
    == Numbering { present: [1, 2, 3], guesses: [Guess { position: 2, number: 2 }], total: 3 }
  expect numbering(["Page 1", "Page 2", "Page 8", "Page 4"]).missing() == []
  expect numbering(["Page 1 of 8", "Page 2 of 3", "Page 3 of 3"]).missing() == []
}

test "a blank back doesn't stand in for a page, unless it's numbered" {
  expect numbering(["Page 1 of 2", ""]).missing() == [2]
  expect numbering(["Page 1 of 2", "Intentionally blank\nPage 2 of 2"]).missing() == []
}

test "a page that was scanned twice doesn't hide a missing one" {
  found = numbering(["Page 1 of 3", "Page 1 of 3", "Page 3 of 3"])
  expect found.repeated() == [1] and found.missing() == [2]
}

test "a page out of order isn't taken for a misread last page" {
  expect numbering(["Page 7 of 8", "Page 5 of 8"]).missing() == [1, 2, 3, 4, 6, 8]
}

test "a total isn't taken for a misreading of one that its own page is beyond" {
  expect numbering(["Page 1 of 3", "Page 4 of 8"]).missing() == [2, 3, 5, 6, 7, 8]
  expect numbering(["Page 1 of 3", "Page 2 of 3", "Page 3 of 8", "Page 4 of 8"]).missing()
    == [5, 6, 7, 8]
}

test "backs make no difference to which pages are missing" (kept: List<Bool>) {
  back = each("Terms and Conditions", "A/C 1234\nintentionally left blank")
  var fronts = List<Text>(), with_backs = List<Text>()
  for at, is_kept in kept {
    if not is_kept { continue }
    front = "Page {at + 1} of {kept.size}"
    fronts.push(front)
    with_backs += [front, back]
  }

  expect numbering(with_backs).missing() == numbering(fronts).missing()
}

test "terms may be a booklet's first page, or share a page with a balance" {
  expect numbering(["Terms and Conditions", "Page 2 of 2"]).missing() == []
  expect numbering(["Page 1 of 2", "Important information\nb/f 5.00"]).missing() == []
}
