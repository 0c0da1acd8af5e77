// The signs for and against a new document starting at a page.
import ./amounts { Amount }
import ./counters { Counter }
import ./headings { Heading }
import ./identifiers { Identifier }
import ./misreads
import ./pages { Clues, Content }
import ./senders
import ./statement_dates { StatementDate }

// A positive weight speaks for a new document, and a negative one for the same document.
pub table Sign          | weight: Int | wording: Str {
  first_page            | 8           | "the counter is at page 1"
  first_page_implied    | 6           | "a later counter makes it page 1"
  count_complete        | 5           | "the last counted page was reached"
  total_changes         | 5           | "the number of pages changes"
  counter_goes_back     | 1           | "the counter goes back"
  counter_skips         | -2          | "the counter skips ahead"
  counter_repeats       | -3          | "the counter repeats"
  count_unfinished      | -3          | "more pages were expected"
  counter_fits          | -5          | "the counter fits the pages before it"
  counter_follows       | -8          | "the counter runs on"
  counter_resumes       | -8          | "the counter runs on at a later page"
  account_changes       | 8           | "the account number changes"
  account_nearly_same   | 1           | "the account number differs slightly"
  same_account          | -2          | "the account number is the same"
  reference_changes     | 7           | "the invoice number changes"
  reference_nearly_same | 2           | "the invoice number differs slightly"
  same_reference        | -5          | "the invoice number is the same"
  letterhead_changes    | 3           | "the letterhead changes"
  letterhead_appears    | 2           | "a letterhead appears"
  same_letterhead       | -1          | "the letterhead is the same"
  kind_changes          | 3           | "the kind of document changes"
  no_heading            | -4          | "the page has no heading"
  date_changes          | 5           | "the date changes"
  date_nearly_same      | 2           | "the date differs slightly"
  same_date             | -2          | "the date is the same"
  balance_differs       | 2           | "another balance is brought forward"
  balance_pending       | -2          | "a balance is carried or brought forward"
  balance_follows       | -5          | "the balance carries over"
  balance_resumes       | -5          | "the balance carries over to a later page"
  opening               | 3           | "the page has a greeting or an opening balance"
  ending                | 2           | "the page before has a sign-off or a final total"
  continued             | -4          | "it says that it's continued"
  small_print           | -8          | "the page has standard terms"
  filler                | -50         | "the page says that it's left blank"
}

// What the pages of a document have shown so far.
pub type Trail {
  pub readonly heading: Heading = Heading {},
  pub readonly has_print: Bool = false,
  latest: Clues = Clues {},
  counter: Counter? = none,
  pages_since_counter: Size = 0,
  page_count: Size = 0,  // without blank backs
  lacks_first_page: Bool = false,
  pub readonly carried: Amount? = none,
}
  claim @has_print or @heading == Heading {}

pub fn Trail.new() -> Trail { Trail {} }

pub fn Trail.add(edit self, content: Content) {
  match content {
    :blank(counter) => if counter is not none { @count_page(counter) }
    :printed(clues) => {
      @count_page(clues.counter)
      @heading = @heading.completed_by(clues.heading)
      @has_print = true
      @latest = clues

      // A balance stays pending across an insert, such as terms that are printed on a back.
      if clues.balances != amounts.Balances {} { @carried = clues.balances.carried_forward }
    }
  }
}

fn Trail.count_page(edit self, counter: Counter?) {
  if counter is some(Counter { number, .. }) and (@page_count == 0 or number == 1) {
    @lacks_first_page = number > 1
  }

  @page_count += 1
  @pages_since_counter = if counter is none { @pages_since_counter + 1 } else { 0 }
  @counter = counter else @counter
}

// Compares a printed page with the document before it, given the next few printed pages.
pub fn gather(trail: Trail, page: Clues, ahead: [Clues]) -> List<Sign> {
  (before, heading) = (trail.heading, page.heading)
  var signs = counter_signs(trail, page, ahead) + heading_signs(before, heading)
  if balance_sign(trail, page, ahead) is some(sign) { signs.push(sign) }
  if heading == Heading {} and page.counter is none and not page.has_opening {
    signs.push(:no_heading)
  }

  if page.has_opening { signs.push(:opening) }
  if trail.latest.has_ending { signs.push(:ending) }
  if trail.latest.is_continued or page.is_continuation { signs.push(:continued) }
  if page.is_small_print and page.counter is none { signs.push(:small_print) }
  if page.is_filler { signs.push(:filler) }
  signs
}

fn counter_signs(trail: Trail, page: Clues, ahead: [Clues]) -> List<Sign> {
  if page.counter is some(counter) and trail.expects(counter, distance: 1) {
    return [if trail.counter is none { :counter_fits } else { :counter_follows }]
  }

  if counter_resumes(trail, page, ahead) { return [:counter_resumes] }

  sign = if page.counter is some(counter) {
    unexpected_counter_sign(trail, counter, page.heading)
  } else if is_implied_first(page, ahead) {
    Sign.first_page_implied
  } else {
    return trail.count_signs()
  }

  // The last page may have come early, in a document that was shuffled.
  is_shuffled =
    sign is :counter_goes_back and trail.counter?.total is some(total) and trail.page_count < total
  if is_shuffled or sign is :counter_follows { [sign] } else { [sign] + trail.count_signs() }
}

// Counting the pages as well gets past a counter that was misread.
fn Trail.expects(self, counter: Counter, distance: Int) -> Bool {
  fits_count = counter.number == @page_count + distance
  latest = @counter else return fits_count
  counter.follows(latest, @pages_since_counter + distance)
    or (fits_count and counter.may_share_total(latest))
}

fn Trail.count_signs(self) -> List<Sign> {
  Counter { number, total: some(total), .. } = (@counter else return []) else return []
  [if number + @pages_since_counter >= total { :count_complete } else { :count_unfinished }]
}

fn unexpected_counter_sign(trail: Trail, counter: Counter, heading: Heading) -> Sign {
  latest = trail.counter else return if counter.number == 1 { :first_page } else { :counter_skips }
  if counter == latest and counter.promises_more() and not conflict(trail.heading, heading) {
    :counter_repeats
  } else if counter.number == 1 and not trail.awaits_first_page(counter, heading) {
    :first_page
  } else if not counter.may_share_total(latest) {
    :total_changes
  } else if counter.number == latest.number {
    :counter_repeats
  } else if counter.number < latest.number {
    :counter_goes_back
  } else if counter.number == latest.number + 1 {
    :counter_follows  // The pages between them were inserts.
  } else {
    :counter_skips
  }
}

// Whether a page 1 may be this document's own, scanned late.
fn Trail.awaits_first_page(self, counter: Counter, heading: Heading) -> Bool {
  signs = heading_signs(@heading, heading)
  @lacks_first_page
    and counter.promises_more()
    and @counter?.total == counter.total
    and (signs.has(:same_reference) or signs.has(:same_date))
    and not conflict(@heading, heading)
}

// The nearest counter on a later page.
data CounterAhead { counter: Counter, distance: Size }

fn counter_ahead(heading: Heading, ahead: [Clues]) -> CounterAhead? {
  for at, later in ahead {
    if conflict(heading, later.heading) { break }
    if later.counter is some(counter) { return CounterAhead { counter, distance: at + 1 } }
  }

  none
}

// Whether a later page goes on with the document's count. If it does, this page's counter was lost
// or misread, or the page is an insert.
fn counter_resumes(trail: Trail, page: Clues, ahead: [Clues]) -> Bool {
  CounterAhead { counter, distance } = counter_ahead(trail.heading, ahead) else return false
  if trail.expects(counter, distance + 1) {
    return page.counter?.number != 1 or may_be_read_as_one(counter.number - distance)
  }

  latest = trail.counter else return false
  page.counter is none
    and latest.promises_more()
    and counter.total is not none
    and counter.follows(latest, 1)
}

// It takes a lost digit or a lookalike.
fn may_be_read_as_one(number: Int) -> Bool {
  "{number}".has('1') or misreads.differ_by_a_misread_digit("{number}", "1")
}

fn is_implied_first(page: Clues, ahead: [Clues]) -> Bool {
  counter_ahead(page.heading, ahead) is some(later) and later.counter.number == later.distance + 1
}

fn conflict(a: Heading, b: Heading) -> Bool {
  dates_conflict(a.statement_date, b.statement_date)
    or dates_conflict(a.period_end, b.period_end)
    or heading_signs(a, b)
      .any(sign => sign is :account_changes | :reference_changes | :date_changes)
}

fn dates_conflict(a: StatementDate?, b: StatementDate?) -> Bool {
  a is some(first) and b is some(second) and statement_dates.are_clearly_different(first, second)
}

fn numbers_to_compare(a: Heading, b: Heading) -> (Identifier?, Identifier?) {
  if a.account is none or b.account is none {
    (a.customer, b.customer)
  } else {
    (a.account, b.account)
  }
}

fn heading_signs(before: Heading, heading: Heading) -> List<Sign> {
  var signs = List<Sign>()
  if numbers_to_compare(before, heading) is (some(a), some(b)) {
    signs.push(match identifiers.compare(a, b) {
      :same => :same_account
      :maybe_misread => :account_nearly_same
      :clearly_different => :account_changes
    })
  }

  if before.reference is some(a) and heading.reference is some(b) {
    signs.push(match identifiers.compare(a, b) {
      :same => :same_reference
      :maybe_misread => :reference_nearly_same
      :clearly_different => :reference_changes
    })
  }

  if heading.sender is some(sender) {
    signs.push(match before.sender {
      none => :letterhead_appears
      some(earlier) if senders.are_same(earlier, sender) => :same_letterhead
      some(_) => :letterhead_changes
    })
  }

  if before.kind is some(a) and heading.kind is some(b) and a != b { signs.push(:kind_changes) }
  if before.date is some(a) and heading.date is some(b) {
    is_near = misreads.differ_by_a_misread_digit("{a}", "{b}")
    signs.push(
      if a == b { :same_date } else if is_near { :date_nearly_same } else { :date_changes }
    )
  }

  signs
}

fn balance_sign(trail: Trail, page: Clues, ahead: [Clues]) -> Sign? {
  match (trail.carried, page.balances.brought_forward) {
    (some(carried), some(brought)) => if amounts.may_be_same(carried, brought) {
      :balance_follows
    } else {
      :balance_differs
    }
    (some(carried), none) => {
      resumes = ahead.any(
        later => later.balances.brought_forward == carried
          and not conflict(trail.heading, later.heading)
      )
      if resumes { :balance_resumes } else { :balance_pending }
    }
    (none, some(_)) => if trail.latest.has_ending { :balance_differs } else { :balance_pending }
    (none, none) => none
  }
}
