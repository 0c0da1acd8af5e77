// A run of pages that belong together.
import time { Date }
import ./amounts { Balances }
import ./answers { Answers }
import ./decisions { Decision }
import ./evidence { Trail }
import ./headings { Heading }
import ./identifiers { Identifier }
import ./pages { Page }
import ./senders
import ./statement_dates { StatementDate }

pub type Document {
  pub readonly number: Size,  // counting from 1
  pub readonly pages: List<Page>,
  pub readonly start: Decision?,  // none at the start of the scan
  pub readonly end: Decision? = none,
  pub readonly weak_joins: List<Decision> = [],
  pub readonly trail: Trail,
  pub readonly strangers: Set<Size> = Set(),  // by their positions

  // Each reading of the account, customer and invoice numbers, the statement date and the period's
  // end, once, so that a new page needn't be compared with every page.
  pub readonly accounts: List<Identifier>,
  pub readonly customers: List<Identifier>,
  pub readonly lone_customers: List<Identifier>,  // those on a page with no other account
  references: List<Identifier>,
  dates: List<StatementDate>,
  period_ends: List<StatementDate>,
}
  claim @pages.size > 0

  // A blank back never starts a document. Only the scan itself can begin with a blank page.
  claim if @number != 1 {
    not @pages[0].is_blank() and @start is some(cut) and cut.is_cut
  }

  // Pages with clearly different account numbers are never joined, however far apart they are.
  claim every later in 0..@pages.size {
    every earlier in 0..later { not accounts_clash(@pages[earlier], @pages[later]) }
  }
  claim every page in @pages {
    if page.account() is some(account) { @accounts.has(account) }
  }
  claim every page in @pages {
    if page.customer() is some(customer) { @customers.has(customer) }
  }
  claim every page in @pages {
    if lone_customer(page) is some(customer) { @lone_customers.has(customer) }
  }

  // Nor are pages with clearly different statement dates, or ends of statement periods.
  claim every later in 0..@pages.size {
    every earlier in 0..later { not dates_clash(@pages[earlier], @pages[later]) }
  }
  claim every page in @pages {
    if page.statement_date() is some(date) { @dates.has(date) }
  }
  claim every page in @pages {
    if page.period_end() is some(end) { @period_ends.has(end) }
  }

  // Each reading is some page's, so a page is only turned away if it clashes with one.
  claim every account in @accounts { @pages.any(page => page.account() == account) }
  claim every customer in @customers { @pages.any(page => page.customer() == customer) }
  claim every customer in @lone_customers { @pages.any(page => lone_customer(page) == customer) }
  claim every date in @dates { @pages.any(page => page.statement_date() == date) }
  claim every end in @period_ends { @pages.any(page => page.period_end() == end) }

  // What may be another sender's first page is never joined without a review or an answer.
  claim every page in @pages {
    if is_other_senders_start(page, @trail.heading.sender) {
      page.answer == :join or @weak_joins.any(join => join.position == page.position)
    }
  }

  // Nor is a stranger, whatever its counter.
  claim every at in 0..@pages.size {
    if is_stranger_to(@pages[at], @trail.heading.sender, earlier: @pages[..at]) {
      @pages[at].answer == :join or @weak_joins.any(join => join.position == @pages[at].position)
    }
  }

  // Each stranger is recorded as one, and no other page is.
  claim every at in 0..@pages.size {
    if is_stranger_to(@pages[at], @trail.heading.sender, earlier: @pages[..at]) {
      @strangers.has(@pages[at].position)
    }
  }
  claim every position in @strangers {
    any at in 0..@pages.size {
      @pages[at].position == position
        and is_stranger_to(@pages[at], @trail.heading.sender, earlier: @pages[..at])
    }
  }

  // What may tie a page to the earlier ones is just what they show.
  claim every page in @pages {
    if page.reference() is some(reference) { @references.has(reference) }
  }
  claim every reference in @references { @pages.any(page => page.reference() == reference) }
  claim @trail.carried == last_balances(@pages)?.carried_forward

  // A page from another month is never joined without a review or an answer.
  claim every at in 0..@pages.size {
    if is_from_another_month(@pages[at], @trail.heading.date, earlier: @pages[..at]) {
      @pages[at].answer == :join or @weak_joins.any(join => join.position == @pages[at].position)
    }
  }

  // A boundary that falls as it was asked to is never a close call.
  claim if @pages[0].answer == :split and @start is some(cut) { not cut.is_weak() }
  claim every join in @weak_joins {
    @pages.any(page => page.position == join.position and page.answer is none)
  }

  // A split that was asked for is only passed over at a blank page.
  claim every at in 1..@pages.size {
    if @pages[at].answer == :split { @pages[at].is_blank() }
  }

  // The document goes by the first letterhead, the first dates and the first period on its pages.
  claim @trail.has_print == @pages.any(page => not page.is_blank())
  claim every page in @pages {
    if page.clues()?.heading.sender is not none { @trail.heading.sender is not none }
  }
  claim @trail.heading.sender == first_sender(@pages)
  claim every page in @pages {
    if page.clues()?.heading.date is not none { @trail.heading.date is not none }
  }
  claim @trail.heading.date == first_date(@pages)
  claim @trail.heading.statement_date?.day == first_statement_date(@pages)
  claim @trail.heading.period_end?.day == first_period_end(@pages)

// It has another letterhead than its document's, and is a page 1 or has no counter.
pub spec fn is_other_senders_start(page: Page, document_sender: Text?) -> Bool {
  page.content is :printed(clues)
    and (clues.counter is none or clues.counter?.number == 1)
    and not clues.is_small_print
    and not clues.is_filler
    and clues.heading.sender is some(sender)
    and document_sender is some(named)
    and sender != named
    and senders.are_same(named, sender) returns _
    and not senders.are_same(named, sender)
}

// It has another letterhead than its document's, and nothing ties it to the earlier pages.
pub spec fn is_stranger_to(page: Page, document_sender: Text?, earlier: [Page]) -> Bool {
  page.content is :printed(clues)
    and not clues.is_small_print
    and not clues.is_filler
    and clues.heading.sender is some(sender)
    and document_sender is some(named)
    and sender != named
    and senders.are_same(named, sender) returns _
    and not senders.are_same(named, sender)
    and not earlier.any(other => share_a_number(other, page))
    and not (last_balances(earlier)?.carried_forward is some(carried)
      and clues.balances.brought_forward is some(brought)
      and amounts.may_be_same(carried, brought))
}

spec fn share_a_number(a: Page, b: Page) -> Bool {
  numbers_match(a.account(), b.account())
    or numbers_match(a.customer(), b.customer())
    or numbers_match(a.reference(), b.reference())
}

spec fn numbers_match(a: Identifier?, b: Identifier?) -> Bool {
  a is not none and b is not none and not numbers_clash(a, b)
}

// Those of the last page that has any.
spec fn last_balances(pages: [Page]) -> Balances? {
  last = try pages.last()
  if last.clues() is some(clues) and clues.balances != Balances {} {
    clues.balances
  } else {
    last_balances(pages[..pages.size - 1])
  }
}

// Standard terms and pages that are left blank don't count, nor does one whose period ends on the
// same day as the first on the earlier pages.
spec fn is_from_another_month(page: Page, document_date: Date?, earlier: [Page]) -> Bool {
  page.content is :printed(clues)
    and (months_differ(clues.heading.date, document_date)
      or months_differ(page.statement_date()?.day, first_statement_date(earlier))
      or months_differ(page.period_end()?.day, first_period_end(earlier)))
    and not clues.is_small_print
    and not clues.is_filler
    and not (clues.heading.period_end is some(end) and first_period_end(earlier) == end.day)
}

spec fn months_differ(a: Date?, b: Date?) -> Bool {
  a is some(first)
    and b is some(second)
    and (first.month != second.month or first.year != second.year)
}

spec fn first_sender(pages: [Page]) -> Text? {
  last = try pages.last()
  first_sender(pages[..pages.size - 1]) else last.clues()?.heading.sender
}

spec fn first_date(pages: [Page]) -> Date? {
  last = try pages.last()
  first_date(pages[..pages.size - 1]) else last.clues()?.heading.date
}

spec fn first_statement_date(pages: [Page]) -> Date? {
  last = try pages.last()
  first_statement_date(pages[..pages.size - 1]) else last.statement_date()?.day
}

spec fn first_period_end(pages: [Page]) -> Date? {
  last = try pages.last()
  first_period_end(pages[..pages.size - 1]) else last.period_end()?.day
}

// A customer number is only compared with customer numbers, where either page has no other account.
pub spec fn accounts_clash(a: Page, b: Page) -> Bool {
  numbers_clash(a.account(), b.account())
    or ((a.account() is none or b.account() is none) and numbers_clash(a.customer(), b.customer()))
}

spec fn numbers_clash(a: Identifier?, b: Identifier?) -> Bool {
  a is some(first)
    and b is some(second)
    and identifiers.compare(first, second) is :clearly_different
}

// A period is only compared with periods, since a statement for March may be dated 2 April.
pub spec fn dates_clash(a: Page, b: Page) -> Bool {
  days_clash(a.statement_date(), b.statement_date()) or days_clash(a.period_end(), b.period_end())
}

spec fn days_clash(a: StatementDate?, b: StatementDate?) -> Bool {
  a is some(first) and b is some(second) and statement_dates.are_clearly_different(first, second)
}

// Both documents record the cut between them, which is at this one's first page.
pub spec fn Document.follows(self, previous: Document) -> Bool {
  @number == previous.number + 1
    and @start == previous.end
    and @start is some(cut)
    and cut.is_cut
    and cut.position == @pages.first()?.position
}

// It's the same document, which may have gained pages and joins since, and has lost none.
pub spec fn Document.grew_from(self, earlier: Document) -> Bool {
  @number == earlier.number
    and @start == earlier.start
    and earlier.pages.is_prefix_of(@pages)
    and earlier.weak_joins.is_prefix_of(@weak_joins)
}

// Whether it records a weak cut where a split was asked for, or a weak join where a join was.
pub spec fn Document.doubts_an_answer(self, given: Answers) -> Bool {
  (@start is some(start) and start.is_weak() and given.get(start.position) == :split)
    or (@end is some(end) and end.is_weak() and given.get(end.position) == :split)
    or any join in @weak_joins { given.get(join.position) == :join }
}

pub fn Document.first(take page: Page) -> Document {
  claim result.pages == [old page] and result.number == 1
  claim result.start is none and result.end is none and result.weak_joins == []

  begin(1, page, none)
}

// Ends this document at a cut, and returns the next one, which begins with `page`.
pub fn Document.cut(edit self, take page: Page, decision: Decision) -> Document {
  proved require not page.is_blank() and decision.is_cut and decision.position == page.position
  proved require if page.answer == :split { not decision.is_weak() }
  claim self == Document { ..old self, end: decision }
  claim result.pages == [old page] and result.number == @number + 1 and result.start == decision
  claim result.end is none and result.weak_joins == []

  @end = decision
  begin(@number + 1, page, decision)
}

fn begin(number: Size, take page: Page, take start: Decision?) -> Document {
  proved require if number != 1 { not page.is_blank() and start is some(cut) and cut.is_cut }
  proved require if page.answer == :split and start is some(cut) { not cut.is_weak() }

  var trail = Trail()
  trail.add(page.content)
  Document {
    number,
    start,
    trail,
    accounts: list_of(page.account()),
    customers: list_of(page.customer()),
    lone_customers: list_of(lone_customer(page)),
    references: list_of(page.reference()),
    dates: list_of(page.statement_date()),
    period_ends: list_of(page.period_end()),
    pages: [page],
  }
}

fn list_of<T>(take reading: T?) -> List<T> {
  if take reading is some(value) { [value] } else { [] }
}

fn lone_customer(page: Page) -> Identifier? {
  if page.account() is none { page.customer() } else { none }
}

pub fn Document.admits(self, page: Page) -> Bool { @admits_account(page) and @admits_date(page) }

// Whether the page's account and customer numbers may be the same as all that they're compared
// with.
pub fn Document.admits_account(self, page: Page) -> Bool {
  may_be_all(@accounts, page.account())
    and may_be_all(@customers, lone_customer(page))
    and may_be_all(@lone_customers, page.customer())
}

fn may_be_all(readings: [Identifier], reading: Identifier?) -> Bool {
  number = reading else return true
  readings.all(known => identifiers.compare(known, number) is not :clearly_different)
}

pub fn Document.admits_date(self, page: Page) -> Bool {
  fits_all(@dates, page.statement_date()) and fits_all(@period_ends, page.period_end())
}

fn fits_all(readings: [StatementDate], reading: StatementDate?) -> Bool {
  date = reading else return true
  readings.all(known => not statement_dates.are_clearly_different(known, date))
}

// Whether the page may be the first of another sender's document, by its letterhead and its
// counter. Unlike a stranger, it may share a number or a balance with this one.
pub fn Document.is_other_senders_start(self, page: Page) -> Bool {
  is_later_page = page.counter() is some(counter) and counter.number > 1
  not is_later_page and @has_other_letterhead(page)
}

// Whether the page has another sender's letterhead, and nothing ties it to the pages so far. Its
// counter makes no difference.
pub fn Document.is_stranger(self, page: Page) -> Bool {
  claim result == is_stranger_to(page, @trail.heading.sender, earlier: @pages)

  @has_other_letterhead(page) and not @is_tied_to(page)
}

fn Document.has_other_letterhead(self, page: Page) -> Bool {
  :printed(clues) = page.content else return false
  if clues.is_small_print or clues.is_filler { return false }
  @heading().sender is some(own)
    and clues.heading.sender is some(other)
    and not senders.are_same(own, other)
}

fn Document.is_tied_to(self, page: Page) -> Bool {
  may_be_any(@accounts, page.account())
    or may_be_any(@customers, page.customer())
    or may_be_any(@references, page.reference())
    or (@trail.carried is some(carried)
      and page.clues()?.balances.brought_forward is some(brought)
      and amounts.may_be_same(carried, brought))
}

fn may_be_any(readings: [Identifier], reading: Identifier?) -> Bool {
  number = reading else return false
  readings.any(known => identifiers.compare(known, number) is not :clearly_different)
}

// The pages that may be its own. A stranger with no counter is never taken for a missing one.
pub fn Document.own_pages(self) -> List<Page> {
  claim every at in 0..@pages.size {
    if @pages[at].counter() is none
        and is_stranger_to(@pages[at], @trail.heading.sender, earlier: @pages[..at]) {
      not result.has(@pages[at])
    }
  }

  claim every page in @pages {
    result.has(page) or (page.counter() is none and @strangers.has(page.position))
  }

  claim every page in result { @pages.has(page) }

  @pages.filter(page => page.counter() is not none or not @strangers.has(page.position))
}

// Whether the page is dated in another month than this document, and nothing explains that.
pub fn Document.is_other_month(self, page: Page) -> Bool {
  :printed(clues) = page.content else return false
  has_same_period = clues.heading.period_end is some(end) and @heading().period_end?.day == end.day
  if has_same_period or clues.is_small_print or clues.is_filler { return false }
  are_in_other_months(@heading().date, clues.heading.date)
    or are_in_other_months(@heading().statement_date?.day, clues.heading.statement_date?.day)
    or are_in_other_months(@heading().period_end?.day, clues.heading.period_end?.day)
}

fn are_in_other_months(a: Date?, b: Date?) -> Bool {
  a is some(own) and b is some(other) and own.year_month() != other.year_month()
}

// Only a blank page, or the scan's first printed one, is added with no decision.
pub fn Document.add(edit self, take page: Page, take decision: Decision? = none) {
  proved require @admits(page)
  proved require match decision {
    none => page.is_blank() or not @trail.has_print
    some(join) => not join.is_cut and join.position == page.position
  }

  proved require if is_other_senders_start(page, @trail.heading.sender) or @is_other_month(page) {
    page.answer == :join or (decision is some(join) and join.is_weak())
  }

  proved require if @is_stranger(page) {
    page.answer == :join or (decision is some(join) and join.is_weak())
  }

  proved require if decision is some(join) and join.is_weak() { page.answer is none }
  proved require if page.answer == :split { page.is_blank() }

  claim @pages == old @pages + [old page]
  claim @weak_joins == old @weak_joins + if_weak(old decision)
  claim @number == old @number and @start == old @start and @end == old @end

  if @is_stranger(page) { @strangers.add(page.position) }
  if take decision is some(join) and join.is_weak() { @weak_joins.push(join) }
  if page.account() is some(account) and not @accounts.has(account) { @accounts.push(account) }
  if page.customer() is some(customer) { @customers.push_unique(customer) }
  if lone_customer(page) is some(customer) { @lone_customers.push_unique(customer) }
  if page.reference() is some(reference) { @references.push_unique(reference) }
  if page.statement_date() is some(date) { @dates.push_unique(date) }
  if page.period_end() is some(end) { @period_ends.push_unique(end) }
  @trail.add(page.content)
  @pages.push(page)

  // Each page has the same ones before it as it had, so a stranger stays one.
  prove every at in 0..(old @pages).size {
    @pages[at] == (old @pages)[at] and @pages[..at] == (old @pages)[..at]
  }

  // And the new page was judged by all of those before it.
  prove if (old self).is_stranger(old page) {
    is_stranger_to(
      @pages[@pages.size - 1],
      @trail.heading.sender,
      earlier: @pages[..@pages.size - 1],
    )
  }
}

pub spec fn if_weak(decision: Decision?) -> [Decision] {
  if decision is some(join) and join.is_weak() { [join] } else { [] }
}

pub fn Document.heading(self) -> read Heading { @trail.heading }
