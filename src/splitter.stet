// Takes pages one at a time, and hands back each document as soon as its end is known.
import ./answers { Answers }
import ./decisions { Certainty, Decision }
import ./documents { Document }
import ./evidence
import ./pages { Clues, Page }

// How many printed pages are read beyond the one that's being placed.
const lookahead = 3

pub type Splitter {
  open: Document,
  waiting: List<Page> = [],  // read, but not yet placed
}
  // A blank back is placed along with the page before it.
  claim if @waiting.size > 0 { not @waiting[0].is_blank() }

  // A document is handed back as soon as it ends, and at most three printed pages wait for a place.
  claim @open.end is none and count_printed(@waiting) <= 3

pub spec fn count_printed(pages: [Page]) -> Int { pages.count(page => not page.is_blank()) }

// The document that will be handed back next, as far as it's known.
pub spec fn Splitter.next(self) -> Document { @open }

// The pages that have been taken and not yet handed back, in order.
pub spec fn Splitter.held(self) -> [Page] { @open.pages + @waiting }

pub spec fn pages_of(document: Document?) -> [Page] {
  if document is some(finished) { finished.pages } else { [] }
}

// Nothing that the open document had recorded is forgotten, and a cut is recorded on both sides.
pub spec fn is_step(before: Document, finished: Document?, after: Document) -> Bool {
  match finished {
    none => after.grew_from(before)
    some(document) => document.grew_from(before) and after.follows(document)
  }
}

spec fn is_recorded(decision: Decision?, document: Document) -> Bool {
  made = decision else return true
  if made.is_cut {
    document.start == made
  } else {
    not made.is_weak() or document.weak_joins.has(made)
  }
}

pub spec fn is_chain(found: [Document]) -> Bool {
  every at in 1..found.size { found[at].follows(found[at - 1]) }
}

pub proof fn no_answer_is_doubted(found: [Document], given: Answers) {
  require is_chain(found)
  require if found.size > 0 { found[0].start is none and found[found.size - 1].end is none }
  require every document in found {
    every page in document.pages { page.answer == given.get(page.position) }
  }

  claim every document in found { not document.doubts_an_answer(given) }

  // A document's end is the next one's start.
  prove every at in 0..found.size - 1 { found[at + 1].follows(found[at]) }
}

pub fn Splitter.new(take first: Page) -> Splitter {
  claim result.held() == [old first]
  claim result.next().number == 1 and result.next().start is none

  Splitter { open: Document.first(first) }
}

pub fn Splitter.push(edit self, take page: Page) -> Document? {
  // No page is lost, repeated, changed or moved.
  claim pages_of(result) + @held() == old @held() + [old page]
  claim is_step(old @open, result, @open)
  claim every judge returned decision { is_recorded(decision, @open) }

  // Until the scan ends, a page is only judged once the next three printed ones are known.
  claim before judge(_, waiting) { count_printed(waiting) == 4 }

  if page.is_blank() {
    if @waiting.is_empty() { @open.add(page) } else { @waiting.push(page) }
    return none
  }

  @waiting.push(page)
  if @waiting.count(waiting => not waiting.is_blank()) > lookahead {
    place_next(edit @open, edit @waiting)
  } else {
    none
  }
}

// Returns the documents that are left at the end of the scan.
pub fn Splitter.finish(take self) -> List<Document> {
  claim result.flat_map(document => document.pages) == old @held()
  claim result.size > 0 and result[0].grew_from(old @open) and result[result.size - 1].end is none
  claim is_chain(result)
  claim every judge returned decision {
    any document in result { is_recorded(decision, document) }
  }

  var finished = List<Document>()
  while not @waiting.is_empty() {
    // The claims above hold of the finished documents together with the open one.
    invariant finished.flat_map(document => document.pages) + @held() == old @held()
    invariant (finished + [@open])[0].grew_from(old @open) and is_chain(finished + [@open])
    invariant every judge returned decision {
      is_recorded(decision, @open) or any document in finished { is_recorded(decision, document) }
    }

    if place_next(edit @open, edit @waiting) is some(document) { finished.push(document) }
  }

  finished.push(@open)
  finished
}

// Places the first waiting page and its blank backs. Returns the document that this ended, if any.
fn place_next(edit open: Document, edit waiting: List<Page>) -> Document? {
  require waiting.size > 0 and not waiting[0].is_blank()
  claim if waiting.size > 0 { not waiting[0].is_blank() }
  claim count_printed(waiting) == count_printed(old waiting) - 1
  claim if old open.end is none { open.end is none }
  claim pages_of(result) + open.pages + waiting == old open.pages + old waiting
  claim is_step(old open, result, open)
  claim every judge returned decision { is_recorded(decision, open) }

  // The page goes where it was judged to belong, and a join is recorded exactly if it's weak.
  spec judged = judge(old open, old waiting)
  claim if judged is some(cut) and cut.is_cut {
    result is some(ended)
      and ended.end == cut
      and ended.weak_joins == old open.weak_joins
      and open.weak_joins == []
  } else {
    result is none and open.weak_joins == old open.weak_joins + documents.if_weak(judged)
  }

  decision = judge(open, waiting)
  page = waiting.remove(0)
  var finished: Document? = none
  if decision is some(cut) and cut.is_cut {
    next = open.cut(page, cut)
    finished = replace(edit open, next)
  } else {
    open.add(page, decision)
  }

  move_blank_backs(edit waiting, edit open)
  finished
}

spec fn clashes(open: Document, page: Page) -> Bool {
  open.pages.any(own => documents.accounts_clash(own, page) or documents.dates_clash(own, page))
}

// Decides about the first waiting page. There's nothing to decide for the scan's first printed
// page, unless it has an answer.
fn judge(open: Document, waiting: [Page]) -> Decision? {
  require waiting.size > 0 and not waiting[0].is_blank()
  claim open.admits(waiting[0]) or (result is some(decision) and decision.is_cut)
  claim if open.trail.has_print { result is not none }
  claim if result is some(decision) { decision.position == waiting[0].position }

  // An answer is carried out, with no review, unless it would join pages that clash.
  spec answer = waiting[0].answer
  spec is_settled = answer == :split or (answer == :join and not clashes(open, waiting[0]))
  claim if is_settled {
    result is some(decision) and decision.is_cut == (answer == :split) and not decision.is_weak()
  }

  // Another statement date or period makes a sure cut, and nothing else is spared a review by rule.
  claim if open.pages.any(page => documents.dates_clash(page, waiting[0])) {
    result is some(decision) and decision.is_cut and not decision.is_weak()
  }

  claim if result?.certainty == :sure and not is_settled {
    open.pages.any(page => documents.dates_clash(page, waiting[0]))
  }

  // Any other page that clashes with none in the document goes where its signs point.
  claim if result is some(decision) and not is_settled {
    decision.is_cut == (decision.signs.sum(sign => sign.weight) > 0 or clashes(open, waiting[0]))
  }

  // What may be another sender's first page is never joined as if that were sure, except by an
  // answer.
  claim if documents.is_other_senders_start(waiting[0], open.heading().sender) and not is_settled {
    result is some(decision) and (decision.is_cut or decision.is_weak())
  }

  // Nor is a stranger, or a page from another month.
  claim if (open.is_stranger(waiting[0]) or open.is_other_month(waiting[0])) and not is_settled {
    result is some(decision) and (decision.is_cut or decision.is_weak())
  }

  is_forced = not open.admits(waiting[0])
  if waiting[0].answer is some(given) and (given is :split or not is_forced) {
    return Decision {
      position: waiting[0].position,
      signs: [],
      is_cut: given is :split,
      certainty: :sure,
    }
  }

  if not is_forced and not open.trail.has_print { return none }
  printed = waiting.filter_map(page => page.clues())
  var signs = evidence.gather(open.trail, printed[0], printed[1..])

  // The signs only compare with the first reading of the account, and a later one may clash.
  if not open.admits_account(waiting[0]) and not signs.has(:account_changes) {
    signs.retain(sign => sign is not :same_account | :account_nearly_same)
    signs.push(:account_changes)
  }

  decisions.decide(waiting[0].position, signs, is_forced, certainty_of(open, waiting[0]))
}

fn certainty_of(open: Document, page: Page) -> Certainty {
  if not open.admits_date(page) { return :sure }
  is_doubtful =
    open.is_other_senders_start(page) or open.is_stranger(page) or open.is_other_month(page)
  if is_doubtful { :doubtful_if_joined } else { :by_signs }
}

fn move_blank_backs(edit waiting: List<Page>, edit document: Document) {
  claim document.pages + waiting == old document.pages + old waiting
  claim if waiting.size > 0 { not waiting[0].is_blank() }
  claim count_printed(waiting) == count_printed(old waiting)
  claim document.grew_from(old document)
  claim document.weak_joins == old document.weak_joins and document.end == old document.end

  var count = 0
  while count < waiting.size and waiting[count].is_blank() {
    document.add(waiting[count])
    count += 1
  }

  waiting.remove_range(0, count)
}
