// The command: reads pages as they arrive, and writes each document as soon as it has ended.
import cli
import io
import ./dates
import ./filing
import ./pages { Page }
import ./reports { Report }
import ./splitter { Splitter }

// Splits the text of a scanning run into documents. A form feed ends each page.
data Options {
  file: cli.FileOrDash?,  // the recognized text, or else standard input
  out: cli.File?,  // save each document in this new or empty folder, and print only names and notes
  month_first: Bool,  // read 03/04/2026 as March 4
}

Options is cli.Cli { file as "FILE", out as "-o --out FOLDER" }

type Failure = read_failed(io.Error) | write_failed(io.Error)

type Scan { input: io.Reader, order: dates.Order, page_count: Size = 0 }

fn Scan.next_page(edit self) -> Page? {
  bytes = try (@input.read_until(reports.form_feed) catch e { fail Failure.read_failed(e) })
  @page_count += 1
  pages.read(@page_count, bytes, @order)
}

fn split(take scan: Scan, write: fn(Report) fails io.Error) {
  var splitter = Splitter(scan.next_page() else return)
  while scan.next_page() is some(page) {
    if splitter.push(page) is some(document) { write(Report(document)) }
  }

  for document in splitter.finish() { write(Report(document)) }
}

fn write_documents(take scan: Scan, out: Path?) {
  if out is some(folder) {
    _lock = filing.reserve(folder)
    split(scan, report => {
      filing.save(folder, report)
      io.write_stdout(report.cover())
    })
  } else {
    split(scan, report => io.write_stdout(concat([report.cover(), report.body(), "\n"])))
  }
}

fn run(options: Options) {
  input = io.reader_or_stdin(options.file?.path()) catch e { fail Failure.read_failed(e) }
  scan = Scan { input, order: if options.month_first { :month_first } else { :day_first } }
  write_documents(scan, options.out?.path()) catch io.Error(e) { fail Failure.write_failed(e) }
}

fn main() -> u8 {
  options = cli.read<Options>("unpile") catch e { return cli.report(e) }
  run(options) catch failure {
    return match failure {
      :read_failed(e) => io.report(2, "unpile: {e}")
      :write_failed(io.Error { reason: :closed, .. }) => 141
      :write_failed(e) => io.report(3, "unpile: can't write: {e}")
    }
  }

  0
}
