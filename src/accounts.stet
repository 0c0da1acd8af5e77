// Sorts a box's statements into accounts.
import ./headings
import ./identifiers { Identifier }
import ./number_index { NumberIndex }
import ./statements { Statement }

pub type Account {
  pub readonly statements: List<Statement>,  // in scanning order

  // Each reading once, so that a new statement needn't be compared with every statement.
  pub readonly numbers: List<Identifier>,
  pub readonly senders: List<Text>,
}

// Each statement joins the first account that admits it, or else starts one.
pub fn group(scanned: [Statement]) -> List<Account> {
  var accounts = List<Account>(), first_numbers = NumberIndex()
  for statement in scanned {
    near = first_numbers.near(statement.number)
    if near.filter(at => accounts[at].admits(statement)).min() is some(first) {
      accounts[first].add(statement)
    } else {
      first_numbers.add(statement.number, accounts.size)
      accounts.push(Account(statement))
    }
  }

  accounts
}

fn Account.new(first: Statement) -> Account {
  senders: List<Text> = if first.sender is some(sender) { [sender] } else { [] }
  Account { statements: [first], numbers: [first.number], senders }
}

fn Account.admits(self, statement: Statement) -> Bool {
  @numbers.all(known => identifiers.compare(known, statement.number) is not :clearly_different)
    and match statement.sender {
      some(sender) => @senders.all(known => headings.are_same_sender(known, sender))
      none => true
    }
}

fn Account.add(edit self, statement: Statement) {
  @statements.push(statement)
  @numbers.push_unique(statement.number)
  if statement.sender is some(sender) { @senders.push_unique(sender) }
}

// Those of one date stay in scanning order.
pub fn Account.by_date(self) -> List<Statement> {
  @statements.sorted_by(statement => statement.date)
}
