// A helper for tests that need documents.
import ./answers { Answers }
import ./documents { Document }
import ./pages
import ./splitter { Splitter }

pub fn split(texts: [Text], given: Answers = Map()) -> List<Document> {
  first = texts.first() else return []
  var pile = Splitter(pages.read(1, first.bytes, :day_first)), found = List<Document>()
  for at in 1..texts.size {
    if pile.push(pages.read(at + 1, texts[at].bytes, :day_first, given.get(at + 1)))
        is some(document) {
      found.push(document)
    }
  }

  found + pile.finish()
}
