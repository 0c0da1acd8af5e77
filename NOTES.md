# Notes

## Rules that must always hold
"I" is the person who runs the program.

**Splitting**
1. Every page that I scanned is in exactly one document, unchanged and in scanning order.
2. No document has two pages whose headings show clearly different account numbers, statement dates or ends of
   statement periods. That holds even with a house number beside a title, or with groups of four that are two spaces
   apart, in the layouts that README.md gives. Customer numbers count as accounts where either page has no other, and
   are only compared with each other.
3. A blank back never starts a document. Only the scan itself can begin with one.
4. If a boundary was a close call, I'm told to review it.
   - A boundary that falls as I asked, by `--split` or `--join`, is never marked for review, on either side, whatever
     its page has. Nor is a split at a clearly different statement date or period.
   - Otherwise, joining a page that has another letterhead is always a close call if it's page 1 or has no counter,
     or if no number or balance ties it to the earlier pages, which makes it a stranger.
   - So is joining one whose date, statement date or period's end is in another month or year than its document's,
     unless its statement period ends on the same day as the first one on the document's earlier pages.
   - Neither of those two applies to standard terms, or to a page that says it's left blank.
5. I'm told about each page that a document's counters show to be missing, and about none that's there. Sheets that
   are numbered on show only the gaps between them. A stranger with no counter is never taken for a missing page.
6. No other date on a page with a statement date and no greeting changes how it's dated.
7. Each answer of mine is carried out, or I'm told that it wasn't. Rules 2 and 3 outrank an answer, and no other does.

**Writing**

8. I get each document a few pages after it ends, without waiting for the rest of the scan.
9. No file of mine is overwritten.

**The check**

10. A checked month is called missing exactly if none of the account's statements covers it.
11. Every statement is under exactly one account, or `not checked`.
12. Statements never share an account if their numbers are clearly different, or their letterheads are told apart.
    Nor do firms whose letterheads are told apart share a set of invoices.

## Other rules
These are the rules that neither SPEC.md nor README.md gives.

### Input and output
- The last page gets a form feed if it lacked one. Whitespace after the last form feed is a blank page. Empty input
  gives no documents.
- If a run fails partway, the documents that it has saved stay, and it gives no report on the box.

### Blank pages
- A page is blank if it has no account, statement date or period, title or amount, and either says that it's blank or
  has no counter and fewer than 12 characters in words. Here an amount needs two real digits, so `l.0o` is a speck.
- A notice that a page is blank may run over lines, and doesn't count beside a greeting or a sign-off.
- A whole sum needs one real digit, and the date that goes with it is a full one, anywhere on the page. With both, a
  page that says it's blank is printed, but is still taken for a back.
- A scanner's footer is still the last line of text if nothing below it has four letters or digits in a row.
- Blank pages at the start of the scan go in front of the first printed page, in its document. If `--split` names that
  page, they become `0001_blank`. A scan with nothing but blank pages gives one document.

### Where a heading ends
- A heading is a page's first 25 lines of text. It ends early at a transaction, at a total below other amounts, or
  after the line that follows a greeting.
- A transaction has an amount and starts with a date, perhaps after a bar. Its date may be in a later column if the
  next row's is too, and no column is an account number's.
- The values below "Statement date  Account number  Balance" aren't a transaction, nor are those below such a row that
  starts with "Statement period".
- A row below "Date" and an account's label, "Total" or "Due" is a summary and no transaction, unless there's a column
  like "Details". If the next line starts with a date, it needs the account and one other.

### Which number is a page's account
- A page's account is the first in its heading, of those that aren't left out. It has at least three characters, as a
  customer number does, and only a number's first 100 characters are read.
- A year or a phone number after a title, as in "Business Account 0345 740 4404", is only the account if the heading
  has no other under an account's label.
- An IBAN, or a card or policy number, is an "other account" beside a customer number. So two pages with the same one
  aren't split by their customer numbers.
- A name has the customer number if the document has no other account, or only an IBAN, card or policy number that
  comes after it.
- A house number may also be like `14A` or `12-14`, and may follow a dash. After a colon, `#` or `no`, a number is
  never one. A bare `Account`, `for account` and `your account` with a small a are labels, and no titles.
- Two spaces after one of those, or after `Card`, `Policy`, `Credit note`, `Receipt` or `Bill`, what may be a house
  number gives way to a later number with that kind of label, and is otherwise taken.

### Other people's accounts
- A request to pay ends in words like "pay to" or "payee", or has "pay to", "payable to" or the like in a column with
  no number. The payee's account is the one nearest to the sort code, or both if two are as near, but never one labeled
  "Your account". It's left out further down too, even as an IBAN.
- Any number whose label comes right after `Direct Debit` is left out, except where two fields ran together, as in
  `Paid by Direct Debit Account no: 20417733`.
- `Bill to` before an account's label is read like `Invoice to`. Each has to start its column.

### How a number may be printed
- `N°` is read like `No` after any label.
- After an account's label, a sort code and an unbroken number are one account.
- Groups that are two spaces apart are read just as with one, so `2041  7733  GBP` is 20417733. A tab counts as two
  spaces, or as a wider gap in a line that has both. A bar, or a point at the line's end, ends the groups too. Below a
  label, they're only one number if that gives both lines as many columns.
- In a form like `OKAFOR 01` or `KT4410 A`, the name is one word in capitals that's no field's label, and a suffix
  after a space is one or two capitals other than CR or DR. `MAR 2026` is a month and no account.
- An account in brackets is masked or has six characters or more, and isn't a phone number or two years.
- One or two capitals before a number, as in `Account: KT 441099`, are part of it. Three or more, such as `ISA`, are a
  product's name there, and are left out.
- A product's name has no colon, gap of three spaces, sort code label or account number in it. Its last word isn't a
  number.

### Rows of labels
- A row of labels names the account with "number", "no" or "#", gives it no value, and isn't a sentence.
- It gives no account if it, or the line above or below, speaks of a payee or a payment. But if it has as many columns
  as the line below, and no bars, the number under "Account no" is still taken where the heading has no other, unless
  it's with a sort code below a request to pay.
- With "ID" or "ref", only a number right under the label is read. A column headed just "Account" gives no account,
  since it often holds a name or a ledger code.
- An unbroken number under the account's label is taken by itself if a sort code shares its column, or if other words
  come before the label.

### Comparing numbers
- Two numbers are clearly different when misreading can't explain the difference. So 20417733 and 20417734 are, and
  20417733 and 20417738 aren't, since a 3 looks like an 8.
- A misread explains letters for digits, one lost character, or one lookalike digit (two in a number of eight or more).
  If pages with slightly different numbers are joined, a note lists the readings.
- The lookalike digits are 0 and 6, 0 and 9, 1 and 7, 5 and 6, and 8 and any of 0, 3, 5, 6 and 9.
- Zeros in front of a number make no difference.
- A masked number is compared by its end. A number of seven characters or more is compared with the end of one that's
  at least six longer, which is taken for its IBAN.
- Where both numbers have digits before a mask, as many of those as both print are compared as the ends are, with their
  own allowance for misreads. If they differ, the note shows them, as in `4111****7733`.
- Digits before a mask are compared like that with the start of an unmasked number of 15 or 16 digits, some of which
  may be unreadable or read as letters.

### Dates and periods
- A statement date is a full date, so one that's misread into no date at all doesn't count. Nor does a "Last
  statement date". One lookalike digit in either of two printings may explain their difference.
- A range whose start has no year is read as if it had the one that puts it at most a year before the end.
  `1 to 31 March 2026` and `March 1 - 31, 2026` are ranges too. A range is never a letterhead.
- A statement period's last day is the end of its range, even if the start is misread or the range goes on in the next
  line. A single date is the last day too, unless it comes after "from" or before "to".
- `Statement for` only gives a date or a period as a title, and not in a sentence. It may also say "of account" or "the
  month of". With a single day, it gives no period.
- A due date, another event's, or a previous or next statement's doesn't date a page, whether it's after its label or
  below it. Nor does a previous or last closing or review date, though a plain `Closing date` does. Nor does
  `|5 June 2026`, where the bar may be a table's or a misread 1.
- A page with no other date and no greeting is dated by its period's end.

### Counters and missing pages
- An amount or a date after "Page" or "Sheet" is no counter. With no total, nor is a quantity, a house number, or a
  number after "this page", "next page" or "previous page".
- Counters go up to 9999. Repeated and shuffled pages are noted, and never dropped or reordered.
- A document's total is the commonest on its counters, and the lowest of those that tie. A higher one wins unless a
  lookalike digit explains it, which it can't on a page beyond the commonest total.
- "Sheet 2 of" has a total even if the total can't be read, so its document counts from 1.
- A printed page with no counter, other than a stranger, is taken as the next page if that one is absent, with a note
  unless it's page 1. A page that's blank or says so only counts if it has a counter, and terms with no counter or
  balance can only be page 1. Where sheets are numbered on, a page before the first counter has no number.
- Unnumbered terms after "Page 1 of 2" are taken for a back, and page 2 is called missing. But "Continued" before them
  is taken to point to them.

### Strangers
- If a document has no letterhead so far, a page's becomes its own, and the join is only marked if its signs are close.
- A number on any earlier page of the document ties a page to it, if it's of the same kind. A balance only does if it's
  from the last page that has any.
- A stranger with no counter doesn't answer a "Continued" or a balance carried forward, so its document still stops
  partway.

### Answers
- A list has only digits and single commas between them. Zeros in front make no difference, and a number too large for
  64 bits is malformed.
- A `--split` at a blank page isn't moved to the next printed one, and a `--join` at one settles nothing about the page
  after it.
- Answers that aren't carried out are told in page order, each after its page's document is written, and the rest when
  the scan ends or the run fails partway. A run that can't open its scan or its folder only says that.

### The check's accounts and invoices
- A statement's number is compared whether it's an account's or a customer's. A masked one is shown as `7733`, or as
  `4111****7733` if its first digits were printed. `read as` only has each statement's one number.
- A statement with no letterhead may join any sender's account. An invoice with no letterhead or no number is never
  listed.
- Zeros in front of an invoice number make no difference. An invoice joins the first set with its number in which none
  has another sender's letterhead.

### The check's months
- `Statement period: March 2026` and `Statement for March 2026` are a statement's period, so with
  `Statement date: 2 April 2026` it covers March and not April.
- A period or range whose start can't be read adds no months. If its end can only be read one way round, as 04/30/2026
  can, its start is read that way too. `November to January 2026` starts in 2025.

### The check's balances
- A labeled balance on a back or a stranger counts only if the other pages have none for that balance.
- A balance's label with no amount is passed over, and doesn't make a `document` a statement. Of several labeled "New
  balance", the last counts. A "Pending balance" or "Lending balance" is no misread "Ending balance".
- "Prev", "Prior" and "Avg" count like "Previous" and "Average" before a closing or ending balance. Such a balance
  isn't the opening one either, doesn't make a `document` a statement, and is no sign that a document ends.
- An amount is in a label's column if both lines have as many columns, and it's that column's only amount, with at most
  a currency before it.
