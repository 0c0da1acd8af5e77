// The answers that weren't carried out. They're found from the documents as they were written.
import ./answers { Answer, Answers }
import ./documents { Document }
import ./pages { Page }

pub table Reason | wording: LogLine {
  blank_page     | "the page is blank, and a blank page never starts a document"
  other_account  | "the page's account or customer number clearly differs from one in the document before it"
  other_date     | "the page's statement date or period clearly differs from one in the document before it"
  scan_ended     | "the scan ends before that page"
  run_stopped    | "the run stopped early"
}

pub data Refusal { position: Int, answer: Answer, reason: Reason }

pub fn Refusal.message(self) -> LogLine {
  "--{@answer.name} {@position} wasn't carried out: {@reason.wording}"
}

pub spec fn is_carried_out(position: Int, answer: Answer, document: Document) -> Bool {
  any at in 0..document.pages.size {
    document.pages[at].position == position and (at == 0) == (answer is :split)
  }
}

pub spec fn is_refused(position: Int, answer: Answer, refused: [Refusal]) -> Bool {
  any refusal in refused { refusal.position == position and refusal.answer == answer }
}

pub fn in_document(document: Document) -> List<Refusal> {
  claim every page in document.pages {
    if page.answer is some(answer) {
      is_carried_out(page.position, answer, document) or is_refused(page.position, answer, result)
    }
  }

  var found = List<Refusal>()
  for at, page in document.pages {
    if at == 0 and page.answer == :join {
      // Of the cuts that overrule an answer, only one at another date or period is sure.
      reason: Reason = if document.start?.certainty == :sure { :other_date } else { :other_account }
      found.push(Refusal { position: page.position, answer: :join, reason })
    } else if at > 0 and page.answer == :split {
      found.push(Refusal { position: page.position, answer: :split, reason: :blank_page })
    }
  }

  found
}

// So `in_document` sees each answer up to the scan's end.
pub proof fn pages_carry_the_answers(found: [Document], scanned: [Page], given: Answers) {
  require found.flat_map(document => document.pages) == scanned
  require every at, page in scanned {
    page.position == at + 1 and page.answer == given.get(page.position)
  }

  claim every document in found {
    every page in document.pages { page.answer == given.get(page.position) }
  }

  claim every position, answer in given {
    if 1 <= position <= scanned.size {
      any document in found {
        any page in document.pages { page.position == position and page.answer == answer }
      }
    }
  }

  prove every position, answer in given {
    if 1 <= position <= scanned.size {
      scanned[position - 1].position == position
        and scanned[position - 1].answer == answer
        and any document in found { document.pages.has(scanned[position - 1]) }
    }
  }
}

// Refuses each answer beyond the first `page_count` pages.
pub fn beyond(page_count: Size, given: Answers, reason: Reason) -> List<Refusal> {
  claim every position, answer in given {
    is_refused(position, answer, result) == (position > page_count)
  }

  given
    .map((position, answer) => Refusal { position, answer, reason })
    .filter(refusal => refusal.position > page_count)
    .sorted_by(refusal => refusal.position)
}
