import random
import ./picks { pick }
import ./printings { account_of, heading, labeled_forms }

test "a sort code may come after the number" {
  page = each(
    "Acc0unt no l S0rt code: 2O4l7733 l 20-4-77",
    "Account no. Sort code: 20417733 / 20-41-77",
    "Account no / Sort code: 2041 7733 20-41-77",
    "Account no / Sort code: 20417733 204177   Date 01/03/2026",
    "Account no / Sort code: 20417733 Page 1/2",
    "AccountNumber/Sortcode 20417733/20.11.05",
    "Acct # / Sort code: 20417733 / 204177",
    "A/C / Sort code: 20417733 / 204177",
    "Business Account | Sort code: 20-41-77 | Account no: 20417733",
    "Current Account / Sort code 204177 / Account no 20417733",
    "Current Account   Sort code / Account no: 20-41-77 / 20417733",
  )
  expect account_of(page) == Identifier { characters: "20417733" }
  expect account_of("Account no / Sort code: KT/4410/22 / 20-41-77")
    == Identifier { characters: "KT441022" }
  expect account_of("Account no:   Sort code: 20-41-77   Date 01/03/2026") is none
}

test "an account shares its label with a sort code in either order" (seed: u64) {
  var rng = random.new(seed)

  // README.md has this among its limits.
  account = each(labeled_forms.filter(form => form is not :name_code))
  code = ["20", "41", "77"].join(pick(edit rng, ["-", " ", ""]))
  own = pick(edit rng, ["Account no", "Acct number", "A/C No."])
  var labels: List<Text> = [own, "Sort code"], values: List<Text> = [account.text, code]
  if rng.below(2) == 0 {
    labels.reverse()
    values.reverse()
  }

  (slash, link) = (pick(edit rng, [" / ", "/"]), pick(edit rng, [": ", " ", " | ", "\n"]))
  expect heading("{labels.join(slash)}{link}{values.join(slash)}").account == account.identifier()
}
