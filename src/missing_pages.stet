// What the notes about missing pages guarantee, in terms of the counters on a document's pages.
part of notes

// `about` claims that its notes meet this requirement.
pub proof fn notes_match_counters(pages: [Page], notes: [Note]) {
  require tell_of(notes, numbering.work_out(pages))

  // No page is lost in silence, whether it's below a counter's number or within its total.
  claim every page in pages {
    if page.counter() is some(counter) and not is_renumbered(page, notes) {
      every number in 1..counter.number { is_accounted_for(number, pages, notes) }
    }
  }

  claim every page in pages {
    if page.counter() is some(counter)
        and counter.total is some(total)
        and not numbering.has_disputed_total(counter, pages) {
      every number in 1..=total { is_accounted_for(number, pages, notes) }
    }
  }

  // Nobody is sent to look for a page that's there, or one that no counter reaches.
  claim every page in pages {
    if page.counter() is some(counter) and says_missing(notes, counter.number) {
      is_renumbered(page, notes)
    }
  }

  claim every number: Int {
    if says_missing(notes, number) { numbering.reaches(pages, number) }
  }
}

// Whether a note says that the page was taken for a number that isn't on it.
spec fn is_renumbered(page: Page, notes: [Note]) -> Bool {
  any note in notes {
    note is :guessed_number(guess) and guess.position == page.position
  }
}

// The page is there, or a note accounts for it. A first page often has no counter.
spec fn is_accounted_for(number: Int, pages: [Page], notes: [Note]) -> Bool {
  numbering.has_number(pages, number)
    or says_missing(notes, number)
    or (any note in notes { note is :guessed_number(guess) and guess.number == number })
    or (number == 1 and any page in pages { not page.is_blank() and page.counter() is none })
    or is_before_first_sheet(number, pages, notes)
}

spec fn is_before_first_sheet(number: Int, pages: [Page], notes: [Note]) -> Bool {
  numbering.is_numbered_on(pages) and every page in pages {
    if page.counter() is some(counter) and counter.number < number { is_renumbered(page, notes) }
  }
}
