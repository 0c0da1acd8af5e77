# Reviews
Each review describes the commit that it names. Bugs 1, 2, 3, 5 and 10 have since been fixed, within the limits that
README.md gives, and so have the short receipt that was judged blank and the `Print date`.

## 2027-01-08, at 373f206
I read the code, and ran the built program on made-up pages:
- `--split` and `--join` on 3,000 random scans. Every page came out once and unchanged, just the answers that
  weren't carried out were told, no settled boundary was marked, and confirming a boundary moved no other.
- Odd lists, 22 forms of dates and periods, amounts, letterheads, copies, and the gaps that README.md names.
- A scan cut short, CRLF, links, its own output as input, a pipe held open, two runs into one folder and a full disk.
- 100,000 pages, a million blank ones and 5 MB of noise, each with 20,000 answers. None crashed or took over 5 s.

Below, each indented line is a page, and ` / ` is a line break. Every run exits with 0 unless it says otherwise.

### Bugs, worst first
**1. A house number beside a title is taken for the account or invoice number, so two accounts are joined.**

    First Bank / Statement of Account     120 High Street / Account number: 20417733 / Page 1 of 2
    First Bank / Statement of Account     120 High Street / Account number: 55129046 / Page 2 of 2

SPEC.md says that clearly different accounts are never joined, so these are two incomplete statements. It gives
`0001_first-bank_statement_acct-120 (scan pages 1-2)`, with no note. `Current Account` as the title does the same.
Conversely, the first page is cut off from its own page 2 if that has no address, and `--join 2` is refused.

    Acme Ltd / INVOICE     14 Mill Lane / Invoice No: 1045 / Date: 3 March 2026 / Total due 84.00
    Acme Ltd / INVOICE     14 Mill Lane / Invoice No: 2291 / Date: 3 March 2026 / Total due 84.00

These are invoices 1045 and 2291. It gives one, `…_invoice_14`, with no note. With `Page 1 of 1` on each they're
parted, but `--check` lists them as `invoice twice`.

**2. Firms whose names share their trade are taken for one sender.**

    Smith Building Supplies Ltd / INVOICE / Invoice No: 1045 / Page 1 of 2
    Jones Building Supplies Ltd / Total due 940.00 / Page 2 of 2

The second page is a stranger, so rule 4 in NOTES.md asks for a review note. It gives one whole invoice from Smith,
with no note. So it does for `TSB Bank plc` and `HSBC Bank plc`, `Leeds Building Society` and `Nationwide Building
Society`, and `Kent County Council` and `Essex County Council`. With `--check`, Smith's and Jones's invoices 1045 are
`invoice twice`. If both call the client's account `OKA001` and the balances are 0.00, Jones's February statement
fills the gap between Smith's January and March, and the account is `complete`.

**3. Another event's date above the statement date dates the statement.** With `--check 2026-03..2026-03`:

    First Bank / Statement / Account number: 20417733 / Next closing date: 31 March 2026 / Statement date: 28 February 2026 / Opening balance   100.00 / Closing balance   100.00 / Page 1 of 1

NOTES.md says that another event's date doesn't date a page, so this is February's, and March is missing. It's named
`0001_2026-03-31_…`, and the account is `complete`. January's, February's and March's statements that each have
`Maturity date: 4 May 2027` there are all named for that day and listed as `twice`, and all three months are called
missing. `Next review date` and `Account open date` do the same.

**4. Pages of two clearly different invoices are joined with no note.**

    Acme Ltd / INVOICE / Invoice No: 1045 / Date: 3 March 2026 / Page 1 of 2
    Acme Ltd / INVOICE / Invoice No: 2291 / Date: 3 March 2026 / Page 2 of 2

Two sheets were lost between them. The pages contradict each other, so this needs a split, or at least the review
that SPEC.md promises for a weakly supported boundary. It gives `0001_2026-03-03_acme-ltd_invoice_1045 (scan pages
1-2)`, unmarked, so nothing shows invoice 2291 or the lost pages.

**5. A receipt from B&Q, M&S, BP, EE, O2 or eBay is filed in another sender's document with no review.**

    Corner Cafe / Two coffees   6.40 / TOTAL   6.40
    B&Q / Screws   12.00 / TOTAL   12.00

README.md says that such a page always gets a review note, and with `Wickes` it's split off and marked. This gives
`0001_corner-cafe_document (scan pages 1-2)`, with no note. Between a statement's pages 1 and 3, the B&Q receipt is
"taken as page 2", the name has neither `_INCOMPLETE` nor `_REVIEW`, and `--check` says `complete`. With a line like
`Leeds Road` below `B&Q`, the two receipts are parted, and the second is named for the road.

**6. An amount with a space after its thousands loses them.**

    First Bank / Statement / Account number: 20417733 / Balance carried forward   1 250.00
    First Bank / Account number: 20417733 / Balance brought forward   9 250.00

The balances differ by 8,000, and with commas this is `_INCOMPLETE_REVIEW`. Here it has no note. With `--check`, a
statement that closes at `1 250.00` and a next one that opens at `9 250.00` are `complete`. The misread `1, 250.00`
before `1,250.00` gives "closes at 250.00, but 0002 opens at 1250.00".

**7. A failed run says that an answer wasn't carried out when it was** (minor). Run it on samples/receipts.txt with
`--join 3 --out NEW >/dev/full`. It exits with 3, having saved scan pages 1-3 as one document with that boundary
settled, so there's nothing to tell. It says "--join 3 wasn't carried out: the run stopped early".

### For the owner to decide
Each of these follows the rules as they're written, and could still hurt.
- **A joined enclosure can hide a lost page.** A statement's pages 1 and 3 of 3 are followed by a surveyor's pages 1
  and 2 of 2. With `--join 3,4`, "page 2 is missing" and `_INCOMPLETE` go, and `--check` says `complete`. Only notes
  on repeated and shuffled pages are left.
- **A statement that's joined to its cover letter drops out of the check.** The document is a `letter`, so it's
  under no account, and not under `not checked` either.
- **`--join` can't vouch for a page.** An unnumbered page 2 with the running title `Card Payments` is still called
  missing after `--join 2`.
- **A short receipt is judged blank.** `CITY TAXI / 12/03/26 / £15` is filed as the back of the page before it, with
  no note, and `--split` is refused.
- **A wrong reading can't be overruled.** `--join` is refused where 20417733 was misread as 20411732, and where an
  invoice's page 2 has the payee's account below `Bank details`.
- **An invoice with no counter that's scanned twice in a row** is one document, with no note and no `invoice twice`.
- **A `Print date` above the statement date dates a statement.** Three months that were printed on one day are
  `twice`, and all three are called missing.
- **Another sender's notice is taken for standard terms** if its second line starts `Important information`. After
  a page with no counter, it's joined with no note.
- The limits that README.md gives are real. Two accounts are joined with no note if they're printed like
  `2041-07-12`, below `31 March 2026  Balance 1,200.00`, or as `204177 2041 7733` below `Sort code Account number`.
  A lone `Sheet 42` that brings a balance in and carries one out has no note. A plain `Period:` beside a statement
  date leaves its earlier months missing.

## 2027-01-08, second review, at f1b5ef8
The code is unchanged, so the bugs above still stand, and aren't repeated here. I read it, and tried on made-up pages:
- Where a counter is printed and what resembles one, titles, stamps, and more forms of accounts, dates and balances.
- UTF-16, Windows-1252, a byte order mark, a box in reverse order, an empty `--out` and a folder as input.
- 500,000 pages of the tests' own lines, spliced and damaged, with `--out` and `--check`. No run failed, and the saved
  documents always added up to the input.
- 7 MB with no form feed, statements of 9,999 pages and 20,000 masked accounts. None took over 2 s.

Pages are written as above, and every run below exits with 0.

### Bugs, worst first
**8. A counter in a row of fields isn't read, so a lost page goes unnoticed.** With `--check 2026-03..2026-03`:

    First Bank / Statement / Account number   Statement date   Page / 20417733   31 March 2026   1 of 3 / Opening balance   100.00
    First Bank / Statement / Account number   Statement date   Page / 20417733   31 March 2026   3 of 3 / Closing balance   90.00

Rule 5 in NOTES.md asks for "page 2 is missing", which `Page 1 of 3` and `Page 3 of 3` get. The account and the date
are read from this row, but the document has no note, and the account is `complete`. So it is with `Page number: 1 of
3`, and with a plain `Page 1 of 3` on line 16, below two addresses and above seven transactions.

**9. Two months are joined with no note if the statement date has a weekday, or is printed like `31MAR26`.**

    First Bank / Account number: 20417733 / Statement date: Tuesday 31 March 2026 / Sheet 41
    First Bank / Account number: 20417733 / Statement date: Thursday 30 April 2026 / Sheet 42

By rule 2 these are two statements, as they are without the weekdays. It gives one, undated and unmarked:
`0001_first-bank_statement_acct-7733 (scan pages 1-2)`. So it does for `31MAR26`, `31MAR2026`, `31-03-26`, `31st of
March 2026` and `March 2026`, and for `31 March 2026` after `Date of statement`, `Statement dated` or `Statement ending`.

**10. Two accounts are joined if two spaces part their numbers' groups.**

    First Bank / Statement / Card number: 4929  1234  5678  7733 / Page 1 of 2
    First Bank / Statement / Card number: 4929  8765  4321  9046 / Page 2 of 2

SPEC.md says that these are never joined, and with single spaces they aren't. It gives `…_acct-4929 (scan pages 1-2)`,
with no note. With `--check`, one card's January and the other's February, with balances of 0.00, are one `complete`
account. `Account number: 2041  7733` and `IBAN: GB29  NWBK  6016  …` are cut short too. Two accounts are also joined
with no note if they're printed like `Account N°: 20417733`, or below `Direct Debit account: 11224455`, though
README.md says that an account that money is paid from is left out.

**11. A time sheet's number is taken for a page counter, and separate invoices are joined.**

    Acme Ltd / INVOICE / Invoice No: 1041 / Date: 3 March 2026 / Time sheet no: 4412 / TOTAL   84.00
    Acme Ltd / INVOICE / Invoice No: 1042 / Date: 3 March 2026 / Time sheet no: 4413 / TOTAL   84.00

These are two whole invoices, and without the time sheets they're parted. It gives `…_invoice_1041 (scan pages 1-2)`,
with no note, so 1042 disappears. `Job sheet no` does the same. Unlike in bug 4, no page was lost, and none has a counter.

**12. A firm's name is taken for the title, and its statements drop out of the check.** With `--check 2026-01..2026-03`:

    Better Energy Ltd / Statement / Account number: 20417733 / Statement date: 31 January 2026 / Opening balance   100.00 / Closing balance   90.00 / Page 1 of 1

February and March are missing, as it says for `First Bank`, and rule 9 puts every statement in the report. This is
named a `letter`, and the report has nothing below its first line. `Lester Bank` does the same, and a statement from
`Bibby Invoice Finance Ltd` is an `invoice`. Two copies of an invoice from `Lester Aldridge LLP` aren't `invoice twice`.

**13. A stamp or a title above the letterhead is taken for the sender.** With `--check 2026-03..2026-03`:

    Acme Ltd / INVOICE / Invoice No: 1045 / Date: 3 March 2026 / Total due   84.00 / Page 1 of 1
    COPY / Acme Ltd / INVOICE / Invoice No: 1045 / Date: 3 March 2026 / Total due   84.00 / Page 1 of 1

One sender and one number make this `invoice twice`. It isn't listed, and the second is named `…_copy_invoice_1045`.
`DUPLICATE`, `PAID` and `COPY INVOICE` do the same. A statement that's stamped `COPY` starts an account of its own, and
its month is called missing from the real one. Conversely, two firms that both start with `VAT INVOICE` or `Private &
Confidential` are one sender, so a stranger's page 2 is joined with no review, against rule 4.

**14. A balance isn't read if something touches it, so a lost page goes unnoticed.**

    First Bank / Statement / Account number: 20417733 / Balance carried forward......1,250.00

With spaces for the dots, this is `_INCOMPLETE`, since it stops partway. Here it has no note. Nor has it with
`GBP1,250.00`, `US$1,250.00` or the overdrawn `1,250.00OD`.

### For the owner to decide
Each of these follows the rules as they're written, or has none, and could still hurt.
- **Text that isn't UTF-8 is misjudged with no warning,** and README.md names no encoding. In UTF-16,
  samples/receipts.txt is one `0001_blank`. In Windows-1252, `£1,250.00` is no amount, so a broken balance has no note.
- **The first amount after a balance's label may be another field's.** With the values below `Opening balance
  Closing balance   Overdraft limit 500.00`, both are read as 500.00, so closing at 250.00 and then opening at 420.00
  is `complete`. `Closing balance (rate 1.25%)   250.00` closes at 1.25, and `Closing balance 31.01   250.00` at 31.01.
- **A summary or a greeting above the account hides it.** Two accounts are joined with no note below `Opening balance
  100.00 / Total paid in 50.00`, or two lines below `Dear Customer`. README.md says that there are just two such limits.
- **Statements within one month are joined with no note** if their sheets run on and they have a plain `Date`, as for
  7, 14 and 21 March. So are those with a `Statement date` of 13 and 18 March.
- **`complete` allows large gaps.** It's said where `1,250.00 DR` is followed by `7,250.00 CR`, and where February's
  only statement is for 1 to 7 February.
- **A statement with a long title can be left out of the check,** even from `not checked`. One was headed `Business
  Current Account Statement`, with a plain `Date` and only balances brought and carried forward.
- **A field's value on a line by itself can be a counter.** `Tax year / 25/26` gives "pages 1-24, 26 are missing".
