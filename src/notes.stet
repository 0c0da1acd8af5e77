// What the person who files a document should know about it.
part missing_pages

import ./amounts { Amount }
import ./decisions { Decision }
import ./documents { Document }
import ./identifiers { Identifier }
import ./numbering { Guess, Numbering }
import ./pages { Page }

pub type Note =
  | weak_start(Decision)
  | weak_join(Decision)
  | weak_end(Decision)
  | missing_pages(List<Int>)
  | missing_start
  | missing_end
  | balance_gap(position: Size, carried: Amount, brought: Amount)
  | repeated_pages(List<Int>)
  | out_of_order
  | guessed_number(Guess)
  | account_readings(List<Text>)

pub fn Note.asks_for_review(self) -> Bool { self is :weak_start(_) | :weak_join(_) | :weak_end(_) }

pub fn Note.is_about_missing_pages(self) -> Bool {
  self is :missing_pages(_) | :missing_start | :missing_end | :balance_gap(_, _, _)
}

pub spec fn has_close_call(document: Document) -> Bool {
  (document.start is some(start) and start.is_weak())
    or (document.end is some(end) and end.is_weak())
    or document.weak_joins.size > 0
}

pub spec fn says_missing(notes: [Note], number: Int) -> Bool {
  any note in notes { note is :missing_pages(numbers) and numbers.has(number) }
}

// The notes list just the missing numbers, and each guess but that of a first page.
pub spec fn tell_of(notes: [Note], numbers: Numbering) -> Bool {
  (every number: Int { says_missing(notes, number) == numbers.lacks(number) })
    and every guess in numbers.guesses {
      if guess.number > 1 { notes.has(:guessed_number(guess)) }
    }
}

pub fn about(document: Document) -> List<Note> {
  // A weak cut is marked in the documents on both sides of it.
  claim if document.start is some(cut) and cut.is_weak() { result.has(:weak_start(cut)) }
  claim if document.end is some(cut) and cut.is_weak() { result.has(:weak_end(cut)) }
  claim every join in document.weak_joins { result.has(:weak_join(join)) }
  claim result.any(note => note.asks_for_review()) == has_close_call(document)
  claim tell_of(result, numbering.work_out(document.own_pages()))

  var reviews = List<Note>()
  if document.start is some(cut) and cut.is_weak() { reviews.push(:weak_start(cut)) }
  reviews += document.weak_joins.map(join => Note.weak_join(join))
  if document.end is some(cut) and cut.is_weak() { reviews.push(:weak_end(cut)) }
  reviews + content_notes(document)
}

fn content_notes(document: Document) -> List<Note> {
  claim tell_of(result, numbering.work_out(document.own_pages()))
  claim every note in result { not note.asks_for_review() }

  own_pages = document.own_pages()
  numbers = numbering.work_out(own_pages)
  counter_notes(numbers)
    + loose_ends(document.pages, own_pages, numbers)
    + balance_gaps(document.pages)
    + account_notes(document)
}

fn counter_notes(numbers: Numbering) -> List<Note> {
  claim tell_of(result, numbers)
  claim every note in result { not note.asks_for_review() }

  var notes = List<Note>()
  (missing, repeated) = (numbers.missing(), numbers.repeated())
  if not missing.is_empty() { notes.push(:missing_pages(missing)) }
  if not repeated.is_empty() { notes.push(:repeated_pages(repeated)) }
  if not numbers.present.is_sorted() { notes.push(:out_of_order) }

  // It's normal for a first page to have no counter.
  notes + numbers.guesses.filter(guess => guess.number > 1).map(guess => Note.guessed_number(guess))
}

// Some banks bring a balance into each statement and carry one out, so counters overrule these.
fn loose_ends(pages: [Page], own_pages: [Page], numbers: Numbering) -> List<Note> {
  claim every note in result { note is :missing_start | :missing_end }

  var notes = List<Note>()
  first = pages.first_where(page => not page.is_blank())?.clues() else return notes
  starts_midway = first.is_continuation or first.balances.brought_forward is not none

  // A stranger doesn't finish a document, but it may be a page of its own that promises another.
  is_unfinished = ends_midway(own_pages, numbers) or ends_midway(pages, numbers)
  if starts_midway and numbers.present.is_empty() { notes.push(:missing_start) }
  if is_unfinished and numbers.total is none { notes.push(:missing_end) }
  notes
}

fn ends_midway(pages: [Page], numbers: Numbering) -> Bool {
  last = pages.last_where(page => not page.is_blank())?.clues() else return false

  // "Please turn over" may point to the terms on a back, but no balance is carried to them.
  carried = pages
    .last_where(page => not page.is_blank() and not page.is_back())
    ?.clues()?.balances.carried_forward
  last.is_continued or (carried is not none and not numbers.is_running)
}

fn balance_gaps(pages: [Page]) -> List<Note> {
  claim every note in result { note is :balance_gap(_, _, _) }

  var notes = List<Note>(), previous = amounts.Balances {}
  for page in pages {
    balances = page.clues()?.balances else continue

    // An insert has no balances, and a page that was scanned twice has the same ones again.
    if balances == amounts.Balances {} or balances == previous { continue }
    if previous.carried_forward is some(carried) and balances.brought_forward is some(brought) {
      if not amounts.may_be_same(carried, brought) {
        notes.push(:balance_gap(page.position, carried, brought))
      }
    }

    previous = balances
  }

  notes
}

fn account_notes(document: Document) -> List<Note> {
  claim every note in result { note is :account_readings(_) }

  reading_notes(document.accounts, compared_with: document.accounts)
    + reading_notes(document.customers, compared_with: document.lone_customers)
}

fn reading_notes(readings: [Identifier], compared_with: [Identifier]) -> List<Note> {
  [:account_readings(differing_readings(readings, compared_with) else return [])]
}

// How to list the readings of a number, unless they're all the same.
pub fn differing_readings(readings: [Identifier], compared_with: [Identifier]) -> List<Text>? {
  if readings.all(a => compared_with.all(b => identifiers.compare(a, b) is :same)) { return none }
  starts_differ =
    readings.any(a => readings.any(b => identifiers.compare_starts(a, b) is not :same))
  var texts = List<Text>()
  for reading in readings {
    texts.push_unique(if starts_differ { reading.in_full() } else { reading.characters })
  }

  texts
}

pub fn Note.message(self) -> Text {
  match self {
    :weak_start(cut) =>
      "scan page {cut.position} may belong to the previous document {reasons(cut)}"
    :weak_join(join) => "scan page {join.position} may start another document {reasons(join)}"
    :weak_end(cut) => "scan page {cut.position} may belong to this document {reasons(cut)}"
    :missing_pages(numbers) => "{pages_are(numbers)} missing"
    :missing_start => "it starts partway through, so earlier pages may be missing"
    :missing_end => "it stops partway through, so later pages may be missing"
    :balance_gap(position, carried, brought) => "pages may be missing before scan page {position}: "
      + "{carried} was carried forward, but {brought} is brought forward"
    :repeated_pages(numbers) => "{pages_are(numbers)} here more than once"
    :out_of_order => "the pages were scanned out of order"
    :guessed_number(guess) =>
      "scan page {guess.position} has no clear counter, and is taken as page {guess.number}"
    :account_readings(readings) => "the account number was read as {readings.join(" and as ")}"
  }
}

fn reasons(decision: Decision) -> Text {
  apart = decision.signs.filter(sign => sign.weight > 0).map(sign => sign.wording).join(", ")
  together = decision.signs.filter(sign => sign.weight < 0).map(sign => sign.wording).join(", ")
  var sides = List<Text>()
  if not apart.is_empty() { sides.push("for splitting: {apart}") }
  if not together.is_empty() { sides.push("for joining: {together}") }
  if sides.is_empty() { "(no sign either way)" } else { "({sides.join("; ")})" }
}

// Words rising numbers as "page 2 is" or "pages 2-4, 7 are".
fn pages_are(numbers: [Int]) -> Text {
  if numbers is [only] { return "page {only} is" }
  var runs = List<Text>(), start = 0
  for at, number in numbers {
    if numbers.get(at + 1) == number + 1 { continue }
    runs.push(if at == start { "{number}" } else { "{numbers[start]}-{number}" })
    start = at + 1
  }

  "pages {runs.join(", ")} are"
}
