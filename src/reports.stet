// How a finished document is named and written out.
import text_search
import unicode
import ./documents { Document }
import ./notes { Note }

pub const form_feed: u8 = 0x0c

pub data Report { document: Document, name: Text, notes: List<Note> }

pub fn Report.new(take document: Document) -> Report {
  found = notes.about(document)
  name = name_of(document, found)
  Report { document, name, notes: found }
}

// The number in front keeps names distinct, and in scanning order.
fn name_of(document: Document, found: [Note]) -> Text {
  heading = document.heading()
  var parts: List<Text> = [document.number.zero_pad(4)]
  if heading.date is some(date) { parts.push("{date}") }
  if heading.sender is some(sender) { parts.push(slug(sender)) }
  parts.push(
    slug(heading.kind?.title else if document.trail.has_print { "document" } else { "blank" })
  )
  if heading.reference is some(reference) { parts.push(slug(reference.characters)) }
  if heading.account is some(account) {
    parts.push(slug("acct {account.characters.last_bytes(4)}"))
  }

  if found.any(note => note.is_about_missing_pages()) { parts.push("INCOMPLETE") }
  if found.any(note => note.asks_for_review()) { parts.push("REVIEW") }
  parts.join("_")
}

// This keeps a whole name well inside what file systems allow.
const max_slug_bytes = 40

fn slug(text: Str) -> Text {
  folded = text_search.fold(text)
  words = unicode.split_where(
    folded,
    character => not unicode.is_letter(character) and not character.is_digit(),
  )
  words.filter(word => not word.is_empty()).join("-").first_bytes(max_slug_bytes).trim_suffix("-")
}

fn Report.first_position(self) -> Size { @document.pages[0].position }
fn Report.last_position(self) -> Size { @document.pages[@document.pages.size - 1].position }

// A line with the document's name and place in the scan, and then a line for each note.
pub fn Report.cover(self) -> Text {
  (first, last) = (@first_position(), @last_position())
  span = if first == last { "scan page {first}" } else { "scan pages {first}-{last}" }
  blanks = @document.pages.count(page => page.is_blank())
  var cover = "=== {@name} ({span}{if blanks > 0 { ", {blanks} blank" } else { "" }})\n"
  for note in @notes {
    cover.add("    {if note.asks_for_review() { "review" } else { "note" }}: {note.message()}\n")
  }

  cover
}

// The pages as they were scanned, each with a form feed after it.
pub fn Report.body(self) -> List<u8> {
  claim result == @document.pages.flat_map(page => page.bytes + [form_feed])

  var body = List<u8>()
  for page in @document.pages {
    body.extend(page.bytes)
    body.push(form_feed)
  }

  body
}
