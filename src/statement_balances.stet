// The balances that a whole statement opens and closes with.
import ./amounts { Amount }
import ./documents { Document }
import ./label_rows
import ./lines { Found, Line }

pub data StatementBalances {
  opening: Amount?,
  closing: Amount?,
  is_labeled: Bool,  // at least one is, and isn't just brought or carried forward
}

pub fn find(document: Document) -> StatementBalances {
  var own = Labeled {}, inserted = Labeled {}, forwarded = List<amounts.Balances>()
  for page in document.pages {
    :printed(clues) = page.content else continue
    if page.is_back() or document.strangers.has(page.position) {
      inserted.add(lines.read(page.bytes))
    } else {
      own.add(lines.read(page.bytes))
      forwarded.push(clues.balances)
    }
  }

  // A stranger may be the statement's own page, under a running title.
  opening = own.opening else inserted.opening
  closing = own.closing else own.new else inserted.closing else inserted.new
  StatementBalances {
    opening: opening else forwarded.first()?.brought_forward,
    closing: closing else forwarded.last()?.carried_forward,
    is_labeled: opening is not none or closing is not none,
  }
}

// The first opening balance on some pages, and the last closing and new ones.
data Labeled { opening: Amount? = none, closing: Amount? = none, new: Amount? = none }

// The closing labels are here too, so that an amount after one isn't taken for the new balance's.
const new_labels: List<Text> = amounts.closing_labels + ["new balance"]

fn Labeled.add(edit self, page: [Line]) {
  for at in 0..page.size {
    @opening = @opening else labeled_amounts(page, at, amounts.opening_labels).first()
    @closing = labeled_amounts(page, at, amounts.closing_labels).last() else @closing
    @new = labeled_amounts(page, at, new_labels).last() else @new
  }
}

// The amounts after these labels on one of a page's lines, or else below them.
fn labeled_amounts(page: [Line], at: Size, labels: [Text]) -> List<Amount> {
  places = find_labels(page[at], labels)
  if places.is_empty() { return [] }
  var on_line = List<Amount>()
  for index, found in places {
    if amounts.is_other_closing(found) { continue }

    // An amount beyond the next label is found from that one, so a long line is only read once.
    beyond = places.get(index + 1)?.after.size else 0
    value = lines.skip_punctuation(found.after[..found.after.size - beyond])
    if amounts.first_in(value) is some(amount) { on_line.push(amount) }
  }

  if not on_line.is_empty() { return on_line }
  label_rows.cells(page[at], page.get(at + 1) else return [])
    .filter(cell => not find_labels(cell.label, labels).all(amounts.is_other_closing))
    .filter_map(cell => lone_amount(cell.value.plain))
}

// Each of these is just one letter away from "Ending balance".
fn find_labels(line: Line, labels: [Text]) -> List<Found> {
  line.find(labels)
    .filter(found => found.label.first_bytes(7).lower_ascii() is not "pending" | "lending")
}

// With more than a currency before it, or another amount after it, it's some other field's.
fn lone_amount(column: Str) -> Amount? {
  words = column.words().list()
  [amount] = words.filter_map(amounts.read_prefix) else return none
  before = words[..try words.find_where(word => amounts.read_prefix(word) is not none)].join("")
  if before.size <= 3 and before == before.upper_ascii() { amount } else { none }
}
