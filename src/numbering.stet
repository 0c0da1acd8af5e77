// Works out from a document's counters which of its pages are there.
import ./counters { Counter }
import ./misreads
import ./pages { Page }

// A page whose counter was lost or misread, and the number that it was given.
pub data Guess { position: Size, number: Int }

pub data Numbering {
  present: List<Int>,  // in scanning order
  guesses: List<Guess>,
  total: Int?,  // if the counters give one
  // the numbers go on from an earlier document, so they needn't start at 1
  is_running: Bool = false,
}

pub fn work_out(pages: [Page]) -> Numbering {
  printed_counters = pages.filter_map(page => page.counter())
  printed = Set.of(printed_counters.map(counter => Int(counter.number)))
  total = likeliest_total(printed_counters)
  is_running =
    not printed_counters.is_empty() and printed_counters.all(counter => counter.is_running)
  highest = total else printed.keys().max() else 0
  counted = pages.filter(page => not page.is_blank() or page.counter() is not none)

  var present = List<Int>(), guesses = List<Guess>()
  for at, page in counted {
    expected = (present.last() else 0) + 1
    is_before_count = is_running and present.is_empty()
    is_vacant = not is_before_count and expected <= highest and not printed.has(expected)
    is_guess = match page.counter() {
      none => is_vacant
      some(counter) => {
        // It may just be out of order, unless its neighbors pin it down or its number is taken.
        is_pinned = at > 0 and counted.get(at + 1)?.counter()?.number == expected + 1
        is_confirmed = is_pinned or (expected == total and present.has(counter.number))
        is_vacant
          and is_confirmed
          and misreads.differ_by_a_misread_digit("{counter.number}", "{expected}")
      }
    }

    if is_guess {
      present.push(expected)
      guesses.push(Guess { position: page.position, number: expected })
    } else if page.counter() is some(counter) {
      present.push(counter.number)
    }
  }

  Numbering { present, guesses, total, is_running }
}

// The commonest total, unless there's a higher one that can't be a misreading of it.
fn likeliest_total(printed: [Counter]) -> Int? {
  var votes = Map<Int, Int>()
  for counter in printed {
    if counter.total is some(total) { votes.increment(total) }
  }

  commonest = (try votes.entry_list().min_by(entry => (-entry.value, entry.key))).key
  printed
    .filter(counter => not may_misread_total(counter, commonest))
    .filter_map(counter => counter.total)
    .max()
}

// "2 of 8" may be a misreading of "2 of 3", but "4 of 8" can't be one of "4 of 3".
fn may_misread_total(counter: Counter, total: Int) -> Bool {
  counter.total is some(own)
    and counter.number <= total
    and own != total
    and misreads.differ_by_a_misread_digit("{own}", "{total}")
}

pub fn Numbering.missing(self) -> List<Int> {
  // A page is reported exactly if it's absent, and the total or a later page shows that it exists.
  // Where the numbers run on, an earlier page also has to show that it's this document's.
  claim every number: Int {
    result.has(number)
      == (number >= 1
        and not @present.has(number)
        and (not @is_running or @present.any(earlier => earlier < number))
        and ((@total is some(total) and number <= total) or @present.any(later => later > number)))
  }

  last = max(@total else 0, @present.max() else 0)
  first = if @is_running { @present.min() else return [] } else { 1 }
  present = Set.of(@present)
  var absent = List<Int>()
  for before in 0..last {
    invariant every number: Int {
      absent.has(number) == (1 <= number <= before and number >= first and not @present.has(number))
    }

    if before + 1 >= first and not present.has(before + 1) { absent.push(before + 1) }
  }

  absent
}

pub fn Numbering.repeated(self) -> List<Int> {
  var seen = Set<Int>(), again = Set<Int>()
  for number in @present {
    if seen.has(number) { again.add(number) } else { seen.add(number) }
  }

  again.keys().sorted()
}
