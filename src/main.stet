// The command: reads pages as they arrive, and writes each document as soon as it has ended.
import cli
import io
import ./answers { Answers, PageList }
import ./checks { Check }
import ./dates
import ./documents { Document }
import ./filing
import ./months { Months }
import ./pages { Page }
import ./refusals { Refusal }
import ./reports { Report }
import ./splitter { Splitter }

// Splits the text of a scanning run into documents. A form feed ends each page.
data Options {
  file: cli.FileOrDash?,  // the recognized text, or else standard input
  out: cli.File?,  // save each document in this new or empty folder, and print only names and notes
  month_first: Bool,  // read 03/04/2026 as March 4
  check: Months?,  // end with a check that the box covers these months, such as 2026-01..2026-06
  splits: List<PageList>,  // start a document at each of these scan pages, such as 3,17
  joins: List<PageList>,  // put each of these scan pages in the same document as the one before it
}

Options is cli.Cli {
  file as "FILE",
  out as "-o --out FOLDER",
  check as "--check FIRST..LAST",
  splits as "--split PAGES",
  joins as "--join PAGES"
}

// No file is overwritten or removed, since `save_new` fails if its name is taken.
claim never uses files except [files.read, io.make_folders, io.lock, io.save_new]

// Nothing else takes pages from the scan, or saves or prints a document or a check.
claim never uses io.Reader.read_until except [Scan.next_page]
claim never uses io.save_new except [Output.write, Output.write_check]
claim never uses io.write_stdout except [Output.write, Output.write_check, cli.report]

type Failure = read_failed(io.Error) | write_failed(io.Error)

type Scan {
  input: io.Reader,
  order: dates.Order,
  given: Answers,
  page_count: Size = 0,
  pages_read: ProofOnly<List<Page>> = proof_only([]),
}
  claim @page_count == @pages_read.size
  claim every at, page in @pages_read { page.position == at + 1 }
  claim every page in @pages_read { page.answer == @given.get(page.position) }

fn Scan.next_page(edit self) -> Page? {
  // A page is just what the input has before its next form feed.
  claim io.Reader.read_until.calls.size == 1
  claim before io.Reader.read_until(_, delimiter) { delimiter == 0x0c }
  claim if succeeds {
    any io.Reader.read_until returned bytes { bytes == result?.bytes }
  }

  claim if succeeds {
    @pages_read == old @pages_read + if result is some(page) { [page] } else { [] }
  }

  bytes = try (@input.read_until(reports.form_feed) catch e { fail Failure.read_failed(e) })
  @page_count += 1
  page = pages.read(@page_count, bytes, @order, @given.get(@page_count))
  @pages_read = proof_only(@pages_read + [page])
  page
}

fn tell(refused: [Refusal]) {
  claim Log.line.calls.size == refused.size

  for refusal in refused { Log.line("unpile: {refusal.message()}") }
}

type Output {
  folder: Path?,
  check: Check?,
  page_count: Size = 0,
  written: ProofOnly<List<Document>> = proof_only([]),
}
  claim @page_count == @written.flat_map(document => document.pages).size

spec fn Output.pages(self) -> [Page] { @written.flat_map(document => document.pages) }

fn Output.write(edit self, report: Report) {
  claim @folder == old @folder
  claim if succeeds { @written == old @written + [report.document] }
  claim if succeeds {
    match @folder {
      some(folder) =>
        filing.save(folder, report) returned _ and io.printed() == report.cover().bytes
      none => io.printed() == report.cover().bytes + report.body() + ['\n']
    }
  }

  // The check, if there is one, is given each document once.
  claim (@check is none) == (old @check is none)
  claim if succeeds and @check is not none { Check.add.calls.size == 1 }
  claim before Check.add(_, added) { added == report }

  // Its answers that weren't carried out are told.
  claim if succeeds { tell(refusals.in_document(report.document)) returned _ }

  // A document is only listed once it's been saved.
  claim before io.write_stdout(_) { old @folder is none or filing.save returned _ }

  if @folder is some(folder) {
    filing.save(folder, report)
    io.write_stdout(report.cover())
  } else {
    io.write_stdout(concat([report.cover(), report.body(), "\n"]))
  }

  tell(refusals.in_document(report.document))
  if edit @check is some(check) { check.add(report) }
  @page_count += report.document.pages.size
  @written = proof_only(@written + [report.document])
}

fn Output.write_check(self) {
  claim if succeeds and @check is some(check) { io.printed() == check.report().bytes }
  claim if @check is none { io.write_stdout never called and io.save_new never called }

  // With a folder, it's only printed once it's been saved.
  claim before io.write_stdout(printed) {
    @folder is none or any io.save_new(_, saved, _) returned _ { saved == printed }
  }

  report = (@check else return).report()
  if @folder is some(folder) { io.save_new("{folder}/CHECK.notes", report) }
  io.write_stdout(report)
}

fn split(edit scan: Scan, edit output: Output) {
  proved require scan.pages_read == [] and output.written == []

  // The scan is read to its end, and each page is written once, unchanged and in order.
  claim if succeeds {
    last Scan.next_page returned none and output.pages() == scan.pages_read
  }

  // The documents count from 1, and each cut is recorded on both sides.
  claim if succeeds { splitter.is_chain(output.written) }
  claim if succeeds and output.written.first() is some(first) {
    first.number == 1 and first.start is none
  }

  claim if succeeds and output.written.last() is some(last) { last.end is none }

  // The answers stay as they were given, and each document's refusals are told.
  claim identical(scan.given, old scan.given)
  claim if succeeds {
    every document in output.written { tell(refusals.in_document(document)) returned _ }
  }

  // A document that has ended never waits for more input.
  claim before Scan.next_page(_) {
    every Splitter.push returned finished {
      if finished is some(document) {
        any Output.write(_, report) returned _ { report.document == document }
      }
    }
  }

  var pile = Splitter(scan.next_page() else return)
  while scan.next_page() is some(page) {
    invariant output.pages() + pile.held() == scan.pages_read
    invariant every document in output.written { tell(refusals.in_document(document)) returned _ }
    invariant splitter.is_chain(output.written + [pile.next()])
    invariant (output.written + [pile.next()])[0].number == 1
    invariant (output.written + [pile.next()])[0].start is none
    invariant every Splitter.push returned finished {
      if finished is some(document) {
        any Output.write(_, report) returned _ { report.document == document }
      }
    }

    if pile.push(page) is some(document) { output.write(Report(document)) }
  }

  rest = pile.finish()
  spec earlier = output.written
  spec all = rest
  for at, document in take rest {
    invariant output.written == earlier + all[..at]
    invariant every done in output.written { tell(refusals.in_document(done)) returned _ }

    output.write(Report(document))
  }
}

// Splits the scan, and then tells of the answers that no document reached.
fn split_and_tell(edit scan: Scan, edit output: Output) {
  proved require scan.pages_read == [] and output.written == []

  // No answer is dropped in silence.
  claim if succeeds {
    every position, answer in old scan.given {
      position < 1
        or (any document in output.written { refusals.is_carried_out(position, answer, document) })
        or any tell(refused) returned _ { refusals.is_refused(position, answer, refused) }
    }
  }

  // No close call is recorded where a boundary falls as it was asked to.
  claim if succeeds {
    every document in output.written { not document.doubts_an_answer(old scan.given) }
  }

  split(edit scan, edit output) catch e {
    tell(refusals.beyond(output.page_count, scan.given, :run_stopped))
    fail e
  }

  tell(refusals.beyond(output.page_count, scan.given, :scan_ended))

  proof refusals.pages_carry_the_answers(output.written, scan.pages_read, scan.given)
  proof splitter.no_answer_is_doubted(output.written, scan.given)
}

fn write_documents(take scan: Scan, out: Path?, checked: Months?) {
  proved require scan.pages_read == []
  claim before split(_, output) { output.folder == out }
  claim before filing.save(folder, _) { filing.reserve(folder) returned _ }

  // Only a whole scan is reported on.
  claim before Output.write_check(_) { split returned _ }
  claim if succeeds { Output.write_check returned _ }

  _lock: io.Lock? = if out is some(folder) { filing.reserve(folder) } else { none }
  var output = Output { folder: out, check: checked.map(range => Check(range)) }
  split_and_tell(edit scan, edit output)
  output.write_check()
}

fn run(options: Options, given: Answers) {
  input = io.reader_or_stdin(options.file?.path()) catch e { fail Failure.read_failed(e) }
  scan = Scan { input, order: if options.month_first { :month_first } else { :day_first }, given }
  write_documents(scan, options.out?.path(), options.check) catch io.Error(e) {
    fail Failure.write_failed(e)
  }
}

fn main() -> u8 {
  // A run that stopped partway never looks like a success.
  claim if result == 0 { split returned _ or cli.report called }

  options = cli.read<Options>("unpile") catch e { return cli.report(e) }
  given = answers.combine(options.splits, options.joins) catch e {
    return cli.report(cli.invalid("unpile", "--split and --join both have scan page {e.position}"))
  }

  run(options, given) catch failure {
    return match failure {
      :read_failed(e) => io.report(2, "unpile: {e}")
      :write_failed(io.Error { reason: :closed, .. }) => 141
      :write_failed(e) => io.report(3, "unpile: can't write: {e}")
    }
  }

  0
}
