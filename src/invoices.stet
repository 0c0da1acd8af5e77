// Finds the invoices that are in a box more than once.
import ./documents { Document }
import ./senders { Sender }

pub data Invoice {
  document: Size,
  sender: Text,
  number: List<u8>,  // with digits for the letters that may stand for them
}

pub fn read(document: Document) -> Invoice? {
  heading = document.heading()
  if heading.kind != :invoice { return none }
  Invoice {
    document: document.number,
    sender: try heading.sender,
    number: (try heading.reference).as_digits(),
  }
}

data Copies { senders: List<Sender>, documents: List<Size> }

// Gives the documents in each set with one sender and one number, all in scanning order.
pub fn repeated(scanned: [Invoice]) -> List<List<Size>> {
  var by_number = Map<List<u8>, List<Copies>>()
  for invoice in scanned {
    edit sets = by_number.get_or_insert(invoice.number, [])
    sender = Sender(invoice.sender)
    if edit sets.first_where(set => set.senders.all(known => known.may_be(sender)))
        is some(copies) {
      copies.senders.push_unique(sender)
      copies.documents.push(invoice.document)
    } else {
      sets.push(Copies { senders: [sender], documents: [invoice.document] })
    }
  }

  var found = List<List<Size>>()
  for _, sets in by_number {
    for copies in sets {
      if copies.documents.size > 1 { found.push(copies.documents) }
    }
  }

  found.sorted()
}
