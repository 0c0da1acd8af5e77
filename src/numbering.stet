// Works out from a document's counters which of its pages are there.
import ./counters { Counter }
import ./misreads
import ./pages { Page }

// A page whose counter was lost or misread, and the number that it was given.
pub data Guess { position: Size, number: Int }

pub data Numbering {
  present: List<Int>,  // in scanning order
  guesses: List<Guess>,
  total: Int?,  // if the counters give one
  // the numbers go on from an earlier document, so they needn't start at 1
  is_running: Bool = false,
}

pub spec fn has_number(pages: [Page], number: Int) -> Bool {
  any page in pages { page.counter() is some(counter) and counter.number == number }
}

pub spec fn has_total(pages: [Page], total: Int) -> Bool {
  any page in pages { page.counter()?.total is some(own) and own == total }
}

// Whether some counter's number or total is this high.
pub spec fn reaches(pages: [Page], number: Int) -> Bool {
  any page in pages {
    page.counter() is some(counter)
      and (number <= counter.number or (counter.total is some(total) and number <= total))
  }
}

pub spec fn is_numbered_on(pages: [Page]) -> Bool {
  (any page in pages { page.counter() is not none }) and every page in pages {
    if page.counter() is some(counter) { counter.is_running }
  }
}

// A back never stands in for a page, though terms may be a booklet's first. A counter is only
// overruled by its lookalike.
pub spec fn may_stand_for(page: Page, guess: Guess) -> Bool {
  opaque
  page.position == guess.position and match page.counter() {
    none => not page.is_back() or (guess.number == 1 and page.clues()?.is_small_print == true)
    some(counter) => guess.number > 1 and look_alike(counter.number, guess.number)
  }
}

// Whether another page's total could be the one that this counter was printed with.
pub spec fn has_disputed_total(counter: Counter, pages: [Page]) -> Bool {
  any page in pages {
    page.counter()?.total is some(total) and may_misread_total(counter, total)
  }
}

pub fn work_out(pages: [Page]) -> Numbering {
  // Each counter is believed unless its page has a guess, and no other number is made up.
  claim every page in pages {
    if page.counter() is some(counter) {
      result.present.has(counter.number) or result.guesses.any(guess => may_stand_for(page, guess))
    }
  }

  claim every number in result.present {
    has_number(pages, number) or result.guesses.any(guess => guess.number == number)
  }

  // A guess only fills a gap that the counters leave.
  claim every guess in result.guesses {
    result.present.has(guess.number)
      and not has_number(pages, guess.number)
      and reaches(pages, guess.number)
      and pages.any(page => may_stand_for(page, guess))
  }

  // The total was printed, and a higher one is only passed over if it may have been misread.
  claim if result.total is some(total) { has_total(pages, total) }
  claim every page in pages {
    if page.counter() is some(counter) and counter.total is some(own) {
      result.total is some(total) and (own <= total or has_disputed_total(counter, pages))
    }
  }

  claim result.is_running == is_numbered_on(pages)

  printed_counters = pages.filter_map(page => page.counter())
  printed = Set.of(printed_counters.map(counter => Int(counter.number)))
  total = likeliest_total(printed_counters)
  is_running =
    not printed_counters.is_empty() and printed_counters.all(counter => counter.is_running)
  highest = total else printed.keys().max() else 0
  counted = pages.filter(page => not page.is_back() or page.clues()?.is_small_print == true)

  prove every number: Int { printed.has(number) == has_number(pages, number) }
  prove highest == 0 or reaches(pages, highest)
  var present = List<Int>(), guesses = List<Guess>()
  for at, page in counted {
    // Only the first page can be taken as page 1.
    invariant if at > 0 and present.is_empty() { is_running or highest < 1 or printed.has(1) }
    invariant every done in counted[..at] {
      if done.counter() is some(counter) {
        present.has(counter.number) or guesses.any(guess => may_stand_for(done, guess))
      }
    }

    invariant every number in present {
      number >= 1 and (has_number(pages, number) or guesses.any(guess => guess.number == number))
    }

    // Each guess so far fills a gap.
    invariant every guess in guesses {
      present.has(guess.number)
        and not has_number(pages, guess.number)
        and reaches(pages, guess.number)
        and pages.any(other => may_stand_for(other, guess))
    }

    expected = (present.last() else 0) + 1
    is_before_count = is_running and present.is_empty()
    is_vacant = not is_before_count and expected <= highest and not printed.has(expected)
    is_guess = match page.counter() {
      none => is_vacant and (expected == 1 or not page.is_back())
      some(counter) => {
        // It may just be out of order, unless its neighbors pin it down or its number is taken.
        is_pinned = at > 0 and counted.get(at + 1)?.counter()?.number == expected + 1
        is_confirmed = is_pinned or (expected == total and present.has(counter.number))
        is_vacant and is_confirmed and look_alike(counter.number, expected)
      }
    }

    if is_guess {
      guess = Guess { position: page.position, number: expected }

      // This page stands for a number that the counters reach, and that no page has.
      prove may_stand_for(page, guess)
      prove pages.any(other => may_stand_for(other, guess))
      prove reaches(pages, expected) and not has_number(pages, expected)
      present.push(expected)
      guesses.push(guess)
    } else if page.counter() is some(counter) {
      present.push(counter.number)
    }
  }

  Numbering { present, guesses, total, is_running }
}

// The commonest total, unless there's a higher one that can't be a misreading of it.
fn likeliest_total(printed: [Counter]) -> Int? {
  claim if result is some(total) { printed.any(counter => counter.total == total) }
  claim every counter in printed {
    if counter.total is some(own) {
      result is some(total)
        and (own <= total or any other in printed {
          other.total is some(rival) and may_misread_total(counter, rival)
        })
    }
  }

  var votes = Map<Int, Int>()
  for at, counter in printed {
    invariant every total: Int {
      votes.has(total) == printed[..at].any(done => done.total == total)
    }

    if counter.total is some(total) { votes.increment(total) }
  }

  prove every counter in printed {
    if counter.total is some(total) { votes.has(total) }
  }

  commonest = (try votes.entry_list().min_by(entry => (-entry.value, entry.key))).key
  prove votes.has(commonest)
  believed = printed.filter(counter => not may_misread_total(counter, commonest))
  prove believed.any(counter => counter.total == commonest)
  totals = believed.filter_map(counter => counter.total)
  prove totals.size > 0
  totals.max()
}

// "2 of 8" may be a misreading of "2 of 3", but "4 of 8" can't be one of "4 of 3".
fn may_misread_total(counter: Counter, total: Int) -> Bool {
  counter.total is some(own) and counter.number <= total and own != total and look_alike(own, total)
}

fn look_alike(a: Int, b: Int) -> Bool { misreads.differ_by_a_misread_digit("{a}", "{b}") }

// A page is missing if it's absent, and the total or a later page shows that it exists. Where the
// numbers run on, an earlier page also has to show that it's this document's.
pub spec fn Numbering.lacks(self, number: Int) -> Bool {
  number >= 1
    and not @present.has(number)
    and (not @is_running or @present.any(earlier => earlier < number))
    and ((@total is some(total) and number <= total) or @present.any(later => later > number))
}

pub fn Numbering.missing(self) -> List<Int> {
  claim every number: Int { result.has(number) == @lacks(number) }

  last = max(@total else 0, @present.max() else 0)
  first = if @is_running { @present.min() else return [] } else { 1 }
  present = Set.of(@present)
  var absent = List<Int>()
  for before in 0..last {
    invariant every number: Int {
      absent.has(number) == (1 <= number <= before and number >= first and not @present.has(number))
    }

    if before + 1 >= first and not present.has(before + 1) { absent.push(before + 1) }
  }

  absent
}

pub fn Numbering.repeated(self) -> List<Int> {
  var seen = Set<Int>(), again = Set<Int>()
  for number in @present {
    if seen.has(number) { again.add(number) } else { seen.add(number) }
  }

  again.keys().sorted()
}
