// The answers that weren't carried out. They're found from the documents as they were written.
import ./answers { Answer, Answers }
import ./documents { Document }

pub table Reason | wording: LogLine {
  blank_page     | "the page is blank, and a blank page never starts a document"
  other_account  | "the page's account or customer number clearly differs from one in the document before it"
  other_date     | "the page's statement date or period clearly differs from one in the document before it"
  scan_ended     | "the scan ends before that page"
  run_stopped    | "the run stopped early"
}

pub data Refusal { position: Int, answer: Answer, reason: Reason }

pub fn Refusal.message(self) -> LogLine {
  "--{@answer.name} {@position} wasn't carried out: {@reason.wording}"
}

pub fn in_document(document: Document) -> List<Refusal> {
  var found = List<Refusal>()
  for at, page in document.pages {
    if at == 0 and page.answer == :join {
      // Of the cuts that overrule an answer, only one at another date or period is sure.
      reason: Reason = if document.start?.certainty == :sure { :other_date } else { :other_account }
      found.push(Refusal { position: page.position, answer: :join, reason })
    } else if at > 0 and page.answer == :split {
      found.push(Refusal { position: page.position, answer: :split, reason: :blank_page })
    }
  }

  found
}

// Refuses each answer beyond the first `page_count` pages.
pub fn beyond(page_count: Size, given: Answers, reason: Reason) -> List<Refusal> {
  given
    .map((position, answer) => Refusal { position, answer, reason })
    .filter(refusal => refusal.position > page_count)
    .sorted_by(refusal => refusal.position)
}
