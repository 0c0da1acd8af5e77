// How a finished document is named and written out.
import text_search
import unicode
import ./documents { Document }
import ./notes { Note }

pub const form_feed: u8 = 0x0c

pub type Report {
  pub readonly document: Document,
  pub readonly name: Text,
  pub readonly notes: List<Note>,
}
  claim @notes == notes.about(@document)

  // A close call or a missing page shows in the name.
  claim if notes.has_close_call(@document) { @name.ends_with("_REVIEW") }
  claim every number: Int {
    if notes.says_missing(@notes, number) {
      @name.ends_with("_INCOMPLETE") or @name.ends_with("_INCOMPLETE_REVIEW")
    }
  }

pub fn Report.new(take document: Document) -> Report {
  claim result.document == old document
  claim result.name == description(old document) + marks(result.notes)

  found = notes.about(document)
  name = description(document) + marks(found)
  Report { document, name, notes: found }
}

pub fn Report.is_marked(self) -> Bool { not marks(@notes).is_empty() }

fn marks(found: [Note]) -> Str {
  claim (result is "_REVIEW" | "_INCOMPLETE_REVIEW") == found.any(note => note.asks_for_review())
  claim (result is "_INCOMPLETE" | "_INCOMPLETE_REVIEW") == found.any(note => {
    note is :missing_pages(_) | :missing_start | :missing_end | :balance_gap(_, _, _)
  })

  is_incomplete = found.any(note => note.is_about_missing_pages())
  match (is_incomplete, found.any(note => note.asks_for_review())) {
    (true, true) => "_INCOMPLETE_REVIEW"
    (true, false) => "_INCOMPLETE"
    (false, true) => "_REVIEW"
    (false, false) => ""
  }
}

// The number in front keeps names distinct, and in scanning order.
fn description(document: Document) -> Text {
  heading = document.heading()
  var parts: List<Text> = [document.number.zero_pad(4)]
  if heading.date is some(date) { parts.push("{date}") }
  if heading.sender is some(sender) { parts.push(slug(sender)) }
  parts.push(
    slug(heading.kind?.title else if document.trail.has_print { "document" } else { "blank" })
  )
  if heading.reference is some(reference) { parts.push(slug(reference.characters)) }
  if heading.filing_number() is some(account) {
    parts.push(slug("acct {account.characters.last_bytes(4)}"))
  }

  parts.join("_")
}

// Documents by the numbers that their names start with.
pub fn list_numbers(numbers: [Size]) -> Text {
  numbers.map(number => number.zero_pad(4)).join(", ")
}

// This keeps a whole name well inside what file systems allow.
const max_slug_bytes = 40

pub fn slug(text: Str) -> Text {
  folded = text_search.fold(text)
  words = unicode.split_where(
    folded,
    character => not unicode.is_letter(character) and not character.is_digit(),
  )
  words.filter(word => not word.is_empty()).join("-").first_bytes(max_slug_bytes).trim_suffix("-")
}

fn Report.first_position(self) -> Size { @document.pages[0].position }
fn Report.last_position(self) -> Size { @document.pages[@document.pages.size - 1].position }

// A line with the document's name and place in the scan, and then a line for each note.
pub fn Report.cover(self) -> Text {
  claim result.bytes == @title_line().bytes + @notes.flat_map(note => note_line(note).bytes)

  var cover = @title_line()
  for at, note in @notes {
    // The proof takes a long search without this.
    invariant cover.bytes
      == @title_line().bytes + @notes[..at].flat_map(done => note_line(done).bytes)

    cover.add(note_line(note))
  }

  cover
}

fn Report.title_line(self) -> Text {
  claim result.starts_with("=== {@name} (")

  (first, last) = (@first_position(), @last_position())
  span = if first == last { "scan page {first}" } else { "scan pages {first}-{last}" }
  blanks = @document.pages.count(page => page.is_blank())
  "=== {@name} ({span}{if blanks > 0 { ", {blanks} blank" } else { "" }})\n"
}

fn note_line(note: Note) -> Text {
  claim result.ends_with(": {note.message()}\n")
  claim result.starts_with("    review: ") == note.asks_for_review()

  "    {if note.asks_for_review() { "review" } else { "note" }}: {note.message()}\n"
}

// The pages as they were scanned, each with a form feed after it.
pub fn Report.body(self) -> List<u8> {
  claim result == @document.pages.flat_map(page => page.bytes + [form_feed])

  var body = List<u8>()
  for page in @document.pages {
    body.extend(page.bytes)
    body.push(form_feed)
  }

  body
}
