fn clues(text: Str) -> Clues {
  :printed(found) = pages.read(1, text.bytes, :day_first).content else panic("the page is blank")
  found
}

fn signs(before: [Text], page: Str, ahead: [Text] = []) -> List<Sign> {
  var trail = Trail()
  for text in before { trail.add(:printed(clues(text))) }
  gather(trail, clues(page), ahead.map(text => clues(text)))
}

const prose = "nothing here gives away which document this is"

test "counters" {
  expect signs(["Page 1 of 2"], "Page 2 of 2") == [:counter_follows]
  expect signs(["Page 1 of 3"], "Page 2 of 8") == [:counter_follows]
  expect signs(["Page 1 of 1"], "Page 1 of 1") == [:first_page, :count_complete]
  expect signs(["Page 1 of 3"], "Page 3 of 3") == [:counter_skips, :count_unfinished]
  expect signs(["Page 1 of 3"], "Page 1 of 3") == [:counter_repeats, :count_unfinished]
  expect signs(["Page 1 of 3"], "Page 2 of 4") == [:total_changes, :count_unfinished]
  expect signs(["Page 1 of 3", "Page 3 of 3"], "Page 2 of 3") == [:counter_goes_back]
  expect signs(["Page 1 of 2", prose], "Page 2 of 2") == [:counter_follows]
  expect signs([prose], "Page 2") == [:counter_fits]
}

test "later pages settle a lost or misread counter, or an insert" {
  expect signs(["Page 1"], prose, ["Page 3"]).has(:counter_resumes)
  expect signs(["Page 6 of 9"], "Page 1 of 9", ["Page 8 of 9"]).has(:counter_resumes)
  expect signs(["Page 1 of 2"], prose, [prose, "Page 2 of 2"]).has(:counter_resumes)
  expect signs([prose], prose, [prose, "Page 3"]).has(:first_page_implied)
  expect signs(["c/f 5.00"], prose, ["b/f 5.00"]).has(:balance_resumes)
}

test "a later page of another account settles nothing" {
  expect not signs(["A/C 1111  Page 1"], prose, ["A/C 2222  Page 3"]).has(:counter_resumes)
}

test "a later page of another month's statement settles nothing" {
  label = each("Statement date:", "Statement period: 1 May to")
  found = signs(["{label} 15 May 2026  Page 1 of 2\nc/f 5.00"], prose, [
    "{label} 15 June 2026  Page 2 of 2\nb/f 5.00",
  ])
  expect not found.has(:counter_resumes) and not found.has(:balance_resumes)
}

test "headings" {
  march = "Northgate Bank\nStatement\nAccount 20417733\n31 March 2026"
  expect signs([march], march) == [:same_account, :same_letterhead, :same_date]
  expect signs([march], "N0RTHGATE BANK\nAccount 20417738\n31/08/2026")
    == [:account_nearly_same, :same_letterhead, :date_nearly_same]
  expect signs([march, prose], "Acme Ltd\nInvoice\nAccount 5544\n2 April 2026")
    == [:account_changes, :letterhead_changes, :kind_changes, :date_changes]
  expect signs(["Invoice 1041"], "Invoice 1042") == [:reference_changes]
}

test "balances" {
  expect signs(["c/f 130.00"], each("b/f 130.00", "b/f 180.00")).has(:balance_follows)
  expect signs(["c/f 130.00"], "b/f 140.00").has(:balance_differs)
  expect signs(["Closing balance 130.00"], "b/f 140.00").has(:balance_differs)
  expect signs(["Closing balance 130.00"], "Opening balance 130.00") == [:opening, :ending]
}
