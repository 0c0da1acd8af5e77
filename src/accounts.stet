// Sorts a box's statements into accounts.
import ./identifiers { Identifier }
import ./number_index { NumberIndex }
import ./senders { Sender }
import ./statements { Statement }

pub type Account {
  pub readonly statements: List<Statement>,  // in scanning order

  // Each reading once, so that a new statement needn't be compared with every statement.
  pub readonly numbers: List<Identifier>,
  senders: List<Sender>,
}
  claim @statements.size > 0

  // Statements with clearly different numbers never share an account.
  claim every later in 0..@statements.size {
    every earlier in 0..later {
      identifiers.compare(@statements[earlier].number, @statements[later].number)
        is not :clearly_different
    }
  }
  claim every statement in @statements { @numbers.has(statement.number) }

  // Nor do statements with different senders' letterheads.
  claim every later in 0..@statements.size {
    every earlier in 0..later {
      if @statements[earlier].sender is some(a) and @statements[later].sender is some(b) {
        not senders.are_told_apart(a, b)
      }
    }
  }
  claim every statement in @statements {
    if statement.sender is some(name) { senders.is_among(name, @senders) }
  }

pub spec fn times_in(listed: [Statement], statement: Statement) -> Int {
  listed.count(other => other == statement)
}

// Each statement joins the first account that admits it, or else starts one.
pub fn group(scanned: [Statement]) -> List<Account> {
  // No statement is lost, repeated or made up.
  claim every statement: Statement {
    result.sum(account => times_in(account.statements, statement)) == times_in(scanned, statement)
  }

  var accounts = List<Account>(), first_numbers = NumberIndex()
  for statement in scanned {
    sender = statement.sender.map(letterhead => Sender(letterhead))
    near = first_numbers.near(statement.number)
    if near.filter(at => accounts[at].admits(statement, sender)).min() is some(first) {
      accounts[first].add(statement, sender)
    } else {
      first_numbers.add(statement.number, accounts.size)
      accounts.push(Account(statement, sender))
    }
  }

  accounts
}

spec fn is_sender_of(statement: Statement, sender: Sender?) -> Bool {
  if statement.sender is some(name) {
    Sender(name) returns _ and sender == Sender(name)
  } else {
    true
  }
}

fn Account.new(first: Statement, sender: Sender?) -> Account {
  proved require is_sender_of(first, sender)

  Account {
    statements: [first],
    numbers: [first.number],
    senders: if sender is some(own) { [own] } else { [] },
  }
}

fn Account.admits(self, statement: Statement, sender: Sender?) -> Bool {
  if sender is some(own) and not @senders.all(known => known.may_be(own)) { return false }
  @numbers.all(known => identifiers.compare(known, statement.number) is not :clearly_different)
}

fn Account.add(edit self, statement: Statement, sender: Sender?) {
  proved require every known in @numbers {
    identifiers.compare(known, statement.number) is not :clearly_different
  }

  proved require is_sender_of(statement, sender)
  proved require if sender is some(own) {
    every known in @senders { known.may_be(own) }
  }

  // Each earlier letterhead is among the senders that this one was compared with.
  prove every earlier in @statements {
    if earlier.sender is some(a) and statement.sender is some(b) {
      not senders.are_told_apart(a, b)
    }
  }

  @statements.push(statement)
  @numbers.push_unique(statement.number)
  if sender is some(own) { @senders.push_unique(own) }
}

// Those of one date stay in scanning order.
pub fn Account.by_date(self) -> List<Statement> {
  claim is_permutation(result, @statements)

  @statements.sorted_by(statement => statement.date)
}
