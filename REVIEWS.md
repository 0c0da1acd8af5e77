# Reviews

## 2027-01-08, at 373f206
I read the code, and ran the built program on made-up pages:
- `--split` and `--join` on 3,000 random scans. Every page came out once and unchanged, just the answers that
  weren't carried out were told, no settled boundary was marked, and confirming a boundary moved no other.
- Odd lists, 22 forms of dates and periods, amounts, letterheads, copies, and the gaps that README.md names.
- A scan cut short, CRLF, links, its own output as input, a pipe held open, two runs into one folder and a full disk.
- 100,000 pages, a million blank ones and 5 MB of noise, each with 20,000 answers. None crashed or took over 5 s.

Below, each indented line is a page, and ` / ` is a line break. Every run exits with 0 unless it says otherwise.

### Bugs, worst first
**1. A house number beside a title is taken for the account or invoice number, so two accounts are joined.**

    First Bank / Statement of Account     120 High Street / Account number: 20417733 / Page 1 of 2
    First Bank / Statement of Account     120 High Street / Account number: 55129046 / Page 2 of 2

SPEC.md says that clearly different accounts are never joined, so these are two incomplete statements. It gives
`0001_first-bank_statement_acct-120 (scan pages 1-2)`, with no note. `Current Account` as the title does the same.
Conversely, the first page is cut off from its own page 2 if that has no address, and `--join 2` is refused.

    Acme Ltd / INVOICE     14 Mill Lane / Invoice No: 1045 / Date: 3 March 2026 / Total due 84.00
    Acme Ltd / INVOICE     14 Mill Lane / Invoice No: 2291 / Date: 3 March 2026 / Total due 84.00

These are invoices 1045 and 2291. It gives one, `…_invoice_14`, with no note. With `Page 1 of 1` on each they're
parted, but `--check` lists them as `invoice twice`.

**2. Firms whose names share their trade are taken for one sender.**

    Smith Building Supplies Ltd / INVOICE / Invoice No: 1045 / Page 1 of 2
    Jones Building Supplies Ltd / Total due 940.00 / Page 2 of 2

The second page is a stranger, so rule 4 in NOTES.md asks for a review note. It gives one whole invoice from Smith,
with no note. So it does for `TSB Bank plc` and `HSBC Bank plc`, `Leeds Building Society` and `Nationwide Building
Society`, and `Kent County Council` and `Essex County Council`. With `--check`, Smith's and Jones's invoices 1045 are
`invoice twice`. If both call the client's account `OKA001` and the balances are 0.00, Jones's February statement
fills the gap between Smith's January and March, and the account is `complete`.

**3. Another event's date above the statement date dates the statement.** With `--check 2026-03..2026-03`:

    First Bank / Statement / Account number: 20417733 / Next closing date: 31 March 2026 / Statement date: 28 February 2026 / Opening balance   100.00 / Closing balance   100.00 / Page 1 of 1

NOTES.md says that another event's date doesn't date a page, so this is February's, and March is missing. It's named
`0001_2026-03-31_…`, and the account is `complete`. January's, February's and March's statements that each have
`Maturity date: 4 May 2027` there are all named for that day and listed as `twice`, and all three months are called
missing. `Next review date` and `Account open date` do the same.

**4. Pages of two clearly different invoices are joined with no note.**

    Acme Ltd / INVOICE / Invoice No: 1045 / Date: 3 March 2026 / Page 1 of 2
    Acme Ltd / INVOICE / Invoice No: 2291 / Date: 3 March 2026 / Page 2 of 2

Two sheets were lost between them. The pages contradict each other, so this needs a split, or at least the review
that SPEC.md promises for a weakly supported boundary. It gives `0001_2026-03-03_acme-ltd_invoice_1045 (scan pages
1-2)`, unmarked, so nothing shows invoice 2291 or the lost pages.

**5. A receipt from B&Q, M&S, BP, EE, O2 or eBay is filed in another sender's document with no review.**

    Corner Cafe / Two coffees   6.40 / TOTAL   6.40
    B&Q / Screws   12.00 / TOTAL   12.00

README.md says that such a page always gets a review note, and with `Wickes` it's split off and marked. This gives
`0001_corner-cafe_document (scan pages 1-2)`, with no note. Between a statement's pages 1 and 3, the B&Q receipt is
"taken as page 2", the name has neither `_INCOMPLETE` nor `_REVIEW`, and `--check` says `complete`. With a line like
`Leeds Road` below `B&Q`, the two receipts are parted, and the second is named for the road.

**6. An amount with a space after its thousands loses them.**

    First Bank / Statement / Account number: 20417733 / Balance carried forward   1 250.00
    First Bank / Account number: 20417733 / Balance brought forward   9 250.00

The balances differ by 8,000, and with commas this is `_INCOMPLETE_REVIEW`. Here it has no note. With `--check`, a
statement that closes at `1 250.00` and a next one that opens at `9 250.00` are `complete`. The misread `1, 250.00`
before `1,250.00` gives "closes at 250.00, but 0002 opens at 1250.00".

**7. A failed run says that an answer wasn't carried out when it was** (minor). Run it on samples/receipts.txt with
`--join 3 --out NEW >/dev/full`. It exits with 3, having saved scan pages 1-3 as one document with that boundary
settled, so there's nothing to tell. It says "--join 3 wasn't carried out: the run stopped early".

### For the owner to decide
Each of these follows the rules as they're written, and could still hurt.
- **A joined enclosure can hide a lost page.** A statement's pages 1 and 3 of 3 are followed by a surveyor's pages 1
  and 2 of 2. With `--join 3,4`, "page 2 is missing" and `_INCOMPLETE` go, and `--check` says `complete`. Only notes
  on repeated and shuffled pages are left.
- **A statement that's joined to its cover letter drops out of the check.** The document is a `letter`, so it's
  under no account, and not under `not checked` either.
- **`--join` can't vouch for a page.** An unnumbered page 2 with the running title `Card Payments` is still called
  missing after `--join 2`.
- **A short receipt is judged blank.** `CITY TAXI / 12/03/26 / £15` is filed as the back of the page before it, with
  no note, and `--split` is refused.
- **A wrong reading can't be overruled.** `--join` is refused where 20417733 was misread as 20411732, and where an
  invoice's page 2 has the payee's account below `Bank details`.
- **An invoice with no counter that's scanned twice in a row** is one document, with no note and no `invoice twice`.
- **A `Print date` above the statement date dates a statement.** Three months that were printed on one day are
  `twice`, and all three are called missing.
- **Another sender's notice is taken for standard terms** if its second line starts `Important information`. After
  a page with no counter, it's joined with no note.
- The limits that README.md gives are real. Two accounts are joined with no note if they're printed like
  `2041-07-12`, below `31 March 2026  Balance 1,200.00`, or as `204177 2041 7733` below `Sort code Account number`.
  A lone `Sheet 42` that brings a balance in and carries one out has no note. A plain `Period:` beside a statement
  date leaves its earlier months missing.
