// Layouts that are read today, and have to stay that way. Every combination is tried on each run,
// and the whole heading is compared, so a rule for one field can't quietly change another.
import time { Date }
import ./dates { Range }
import ./headings { Heading }
import ./identifiers { Identifier }
import ./lines
import ./printings { AccountForm, OtherField, heading, labeled_forms }

// How two fields are set out. @1 and @2 are their labels, and =1 and =2 their values.
const layouts: List<Text> = [
  "@1: =1\n@2: =2",
  "@1 =1\n@2 =2",
  "@1    =1\n@2    =2",
  "@1: =1   @2: =2",
  "@1: =1 @2: =2",
  "@1 =1 @2 =2",
  "@1: =1 | @2: =2",
  "@1\n=1\n@2\n=2",
  "@1   @2\n=1   =2",
  "@1:\t@2:\n=1\t=2",
]

const boxed_layouts: List<Text> = ["| @1 | =1 |\n| @2 | =2 |", "@1 | @2\n=1 | =2"]

// These are only read after more than a bare "Account", where they end their column.
const loose_forms: List<(Text, Text)> = [
  ("123.456.78", "12345678"),
  ("l.23O.456.78", "123045678"),
  ("MAR 001", "MAR001"),
  ("OKAFOR 01", "OKAFOR01"),
  ("0KAFOR O1", "0KAFOR01"),
  ("KT4410 A", "KT4410A"),
  ("2041 7733 AB", "20417733AB"),
  ("4410-a", "4410A"),
  ("001 - 20417733", "00120417733"),
  ("01 – 20417733", "0120417733"),
  ("40112 - 20417733", "4011220417733"),
]

fn set_out(layout: Str, first: (Str, Str), second: (Str, Str)) -> Text {
  layout
    .replace("@1", first.0)
    .replace("=1", first.1)
    .replace("@2", second.0)
    .replace("=2", second.1)
}

// Tries the account both before and after the other field.
fn expect_both_read(layout: Str, label: Str, account: AccountForm, field: OtherField) {
  expect_read_beside(layout, (label, account.text), account.identifier(), field)
}

fn expect_read_beside(layout: Str, own: (Str, Str), account: Identifier, field: OtherField) {
  other = (field.label, field.value)
  day = Date.of(2026, 3, 31)
  period = if field is :period {
    day.map(last => Range { first: last.with_day(1), last })
  } else {
    none
  }

  for fields in [set_out(layout, own, other), set_out(layout, other, own)] {
    page = lines.read("First Bank\nStatement\n{fields}\n01 Mar  To account 99887766  1.00")
    found = headings.read(page, :day_first)
    expect found.statement_date?.day == if field is :statement_date { day } else { none }
    expect found.period_end?.day == if field is :period { day } else { none }
    expect found.date_range is none or found.date_range == period
    expect Heading { ..found, statement_date: none, period_end: none, date_range: none }
      == Heading {
        sender: "First Bank",
        kind: :statement,
        date: if field is :date | :statement_date | :period { day } else { none },
        period,
        account,
        customer: if field is :customer { Identifier { characters: "556677" } } else { none },
        reference: if field is :invoice { Identifier { characters: "100245" } } else { none },
      }
  }
}

test "an account and the field beside it are both read, in every layout" {
  expect_both_read(each(layouts), "Account number", each(labeled_forms), each(OtherField.all))
}

test "an account and the field beside it are both read between bars" {
  expect_both_read(each(boxed_layouts), "Account number", each(labeled_forms), each(OtherField.all))
}

test "each label that README.md lists is read in every layout" {
  label = "{each("Account", "Acct", "Acc", "A/C")} {each("number", "no.", "#", "ID", "ref")}"
  expect_both_read(each(layouts + boxed_layouts), label, each(labeled_forms), :routing)
}

test "a loose form is read whole in each layout where it ends its column" {
  layout = each((layouts + boxed_layouts).filter(other => not other.contains("=1 @2")))
  (text, characters) = each(loose_forms)
  for field in OtherField.all {
    expect_read_beside(layout, ("Account number", text), Identifier { characters }, field)
  }

  for label in ["Account no.", "Acct number", "A/C No", "Acc0untNurnber"] {
    expect_read_beside(layout, (label, text), Identifier { characters }, :routing)
  }
}

test "a loose form is read after #, ID and ref too" {
  layout = each((layouts + boxed_layouts).filter(other => not other.contains("=1 @2")))
  label = "{each("Account", "Acct", "Acc", "A/C")} {each("#", "ID", "ref")}"
  for (text, characters) in loose_forms {
    expect_read_beside(layout, (label, text), Identifier { characters }, :routing)
  }
}

test "a loose form may share its label with a sort code" {
  (text, characters) = each(loose_forms)
  link = each(": ", "\n")
  field = each(
    "Sort code / Account no{link}20-41-77 / {text}",
    "Account no / Sort code{link}{text} / 20-41-77",
  )
  expect headings.read(lines.read(field), :day_first).account == Identifier { characters }
}

test "N° is read like No, in every layout" {
  (layout, name) = (each(layouts + boxed_layouts), each("Account", "Card", "Customer", "Invoice"))

  // With a small n, "Invoice no: ending in" is a sentence and no title, however it's spelled.
  for account in labeled_forms.filter(form => form is not :ending) {
    page = "Acme\n{set_out(layout, ("{name} No", account.text), ("Sortcode", "401122"))}"
    for sign in ["N°", "n°", "Nº"] { expect heading(page.replace("No", sign)) == heading(page) }
  }
}

test "a Direct Debit's account is left out, and hides no other, in every layout" {
  layout = each(layouts + boxed_layouts)
  label = each("Direct Debit account", "Direct Debit account no", "D1RECTDEBIT A/C NUMBER")
  debit = (label, each("11224455", "1122 4455"))
  for (value, account) in [("20417733", some(AccountForm.unbroken.identifier())), ("N/A", none)] {
    own = ("Account number", value)
    expect heading(set_out(layout, debit, own)).account == account
    expect heading(set_out(layout, own, debit)).account == account
  }
}
