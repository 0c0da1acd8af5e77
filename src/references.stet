// The number of the invoice, credit note or receipt that a page is part of.
import ./candidates
import ./identifiers { Identifier }
import ./lines { Found, Line }
import ./number_labels
import ./printed_numbers

// After one of these, the number is another document's.
const mentioning_words: List<Text> = [
  "our", "your", "the", "of", "for", "to", "on", "previous", "original",
]

pub fn find(heading: [Line]) -> Identifier? {
  candidates.find(heading, number_labels.reference, found => {
    if found.follows(mentioning_words) { none } else { candidates.weigh(found, read) }
  })
}

// After a bare "Invoice", a bar may just divide a letterhead.
fn read(found: Found) -> Identifier? {
  value = number_labels.skip_number_word(found.value())
  is_bare = found.after.trim_start().starts_with("|")
  printed_numbers.read(if is_bare { value } else { value.trim_prefix("| ").trim_start() })
}
