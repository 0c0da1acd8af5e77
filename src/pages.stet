// A scanned page, and all the clues that can be read from it alone.
import unicode
import ./account_forms
import ./amounts { Balances }
import ./answers { Answer }
import ./counters { Counter }
import ./dates
import ./headings { Heading }
import ./identifiers { Identifier }
import ./lines { Line }
import ./statement_dates { StatementDate }

pub data Page {
  position: Size,   // in the scan, counting from 1
  bytes: List<u8>,  // exactly as they came in
  content: Content,
  answer: Answer? = none,  // what the user said about the boundary before it
}

// A page that's "intentionally left blank" may have a counter.
pub type Content = blank(Counter?) | printed(Clues)

pub data Clues {
  heading: Heading = Heading {},
  counter: Counter? = none,
  balances: Balances = Balances {},
  has_opening: Bool = false,      // a greeting or an opening balance
  has_ending: Bool = false,       // a sign-off, a final total or a closing balance
  is_continuation: Bool = false,  // its top says "continued"
  is_continued: Bool = false,     // its bottom does
  is_small_print: Bool = false,   // it has standard terms, as are printed on backs
  is_filler: Bool = false,        // it has a heading, but says that it's left blank
}

pub fn Page.is_blank(self) -> Bool { @content is :blank(_) }

// Whether it's blank, or has only what's printed on backs, and no counter makes it a page.
pub fn Page.is_back(self) -> Bool {
  if @counter() is not none { return false }
  :printed(clues) = @content else return true
  clues.is_filler or (clues.is_small_print and clues.balances == Balances {})
}

pub fn Page.clues(self) -> Clues? {
  if @content is :printed(clues) { clues } else { none }
}

pub fn Page.account(self) -> Identifier? {
  if @content is :printed(clues) { clues.heading.account } else { none }
}

pub fn Page.customer(self) -> Identifier? {
  if @content is :printed(clues) { clues.heading.customer } else { none }
}

pub fn Page.reference(self) -> Identifier? {
  if @content is :printed(clues) { clues.heading.reference } else { none }
}

pub fn Page.statement_date(self) -> StatementDate? {
  if @content is :printed(clues) { clues.heading.statement_date } else { none }
}

pub fn Page.period_end(self) -> StatementDate? {
  if @content is :printed(clues) { clues.heading.period_end } else { none }
}

pub fn Page.counter(self) -> Counter? {
  match @content {
    :blank(counter) => counter
    :printed(clues) => clues.counter
  }
}

// A first page's counter is often down among the fields of its heading.
const top_margin_lines = 15
const bottom_margin_lines = 6

pub fn read(
  position: Size,
  take bytes: List<u8>,
  order: dates.Order,
  answer: Answer? = none,
) -> Page {
  claim result.position == position and result.bytes == old bytes and result.answer == answer

  content = read_content(without_footer(lines.read(bytes)), order)
  Page { position, bytes, content, answer }
}

const scanner_footers: List<Text> = ["scanned with", "scanned by"]

// A scanner adds its footer to fronts and backs alike, so it says nothing about the paper. There
// may be specks below it.
fn without_footer(take page: List<Line>) -> List<Line> {
  if page.find_last_where(has_word) is some(last) and page[last].starts_with(scanner_footers) {
    _ = page.remove(last)
  }

  page
}

fn has_word(line: Line) -> Bool {
  line.plain.bytes.split_where(byte => not lines.is_alphanumeric(byte)).any(run => run.size >= 4)
}

const blank_notices: List<Text> = [
  "intentionally left blank",
  "intentionally blank",
  "left blank intentionally",
  "deliberately left blank",
  "left blank deliberately",
  "purposely left blank",
  "left blank on purpose",
  "page left blank",
  "page is left blank",
  "page was left blank",
  "page has been left blank",
  "this page is blank",
  "this is a blank page",
]

const ending_labels: List<Text> = amounts.closing_labels
  + ["total due", "amount due", "balance due", "grand total", "total payable"]

const small_print_titles: List<Text> = [
  "terms and conditions",
  "terms & conditions",
  "conditions of sale",
  "important information",
]

const continuation_words: List<Text> = ["continued", "cont'd", "please turn over"]

fn read_content(page: [Line], order: dates.Order) -> Content {
  bottom = page.last_items(bottom_margin_lines)
  counter = counters.find(page.first_items(top_margin_lines) + bottom)
  heading = headings.read(page, order)
  has_amount = page.any(line => line.plain.words().any(word => is_money(word, heading)))
  says_blank = not has_amount and has_blank_notice(page)
  has_fields = heading.account is not none
    or heading.customer is not none
    or heading.statement_date is not none
    or heading.period_end is not none
    or heading.kind is not none
  if not has_fields and not has_amount {
    looks_blank = says_blank or (counter is none and is_only_specks(page))
    if looks_blank and not has_dated_sum(page) { return :blank(counter) }
  }

  middle = page.size.ceil_div(2)
  :printed(Clues {
    heading,
    counter,
    balances: amounts.find_balances(page),
    has_opening: page.any(
      line => headings.is_greeting(line) or has_sum(line, amounts.opening_labels)
    ),
    has_ending: page.any(headings.is_sign_off) or bottom.any(line => has_sum(line, ending_labels)),
    is_continuation: page[..middle].first_items(top_margin_lines).any(says_continued),
    is_continued: page[middle..].last_items(bottom_margin_lines).any(says_continued),
    is_small_print: page.first_items(2).any(line => line.starts_with(small_print_titles)),
    is_filler: says_blank,
  })
}

fn is_money(word: Str, heading: Heading) -> Bool {
  amounts.is_legible(word) and not account_forms.is_dotted_form(word, heading.account)
}

// A taxi's receipt may have little else.
fn has_dated_sum(page: [Line]) -> Bool {
  page.any(amounts.has_whole_sum) and page.any(dates.has_date)
}

const max_notice_page_lines = 8

fn has_blank_notice(page: [Line]) -> Bool {
  if page.size > max_notice_page_lines { return false }
  if page.any(line => headings.is_greeting(line) or headings.is_sign_off(line)) { return false }

  // A notice may run over several lines, but "Page" below "blank" is likelier a counter.
  Line(page.map(line => line.text).join(" ")).has(blank_notices)
    or page.any(line => line.find(["blank page"]).any(found => not found.follows(["a", "the"])))
}

fn has_sum(line: Line, labels: [Text]) -> Bool {
  amounts.first_in(line.plain) is not none and not line.find(labels).all(amounts.is_other_closing)
}

const directions: List<Text> = ["on", "from", "overleaf", "over"]

// "Thank you for your continued custom" doesn't count.
fn says_continued(line: Line) -> Bool {
  line.find(continuation_words).any(found => {
    next = found.after.trim_prefix(" ")
    next.get(0) is not some('a'..='z' | 'A'..='Z')
      or lines.strip_label(next, directions) is not none
  })
}

// Dust, punch holes and show-through are read as scraps that seldom make a word. A stamp such as
// "PAID" on a back is too little to be a page, too.
fn is_only_specks(page: [Line]) -> Bool {
  var in_words = 0
  for line in page {
    for run in unicode.split_where(
      line.text,
      character => not unicode.is_letter(character) and not character.is_digit(),
    ) {
      characters = run.char_list()
      if characters.size >= 4 and Set.of(characters).size >= 3 { in_words += characters.size }
      if in_words >= 12 { return false }
    }
  }

  true
}
