// What the person who has looked at the paper says about its boundaries.

// An answer is about the boundary before a page.
pub type Answer = split | join

// By the page's position in the scan.
pub type Answers = Map<Int, Answer>

// The value of one --split or --join.
pub data PageList { positions: List<Int> }

pub PageList is Shown {
  fn text(self) -> Text { @positions.map(position => "{position}").join(",") }
}

pub PageList is FromText {
  misfit = "must be scan page numbers of 2 or more, with commas between, as in 3,17"

  fn read(text: Str) -> PageList? {
    var positions = List<Int>()
    for digits in text.split(',') {
      position = try digits.parse_digits(10)
      if position < 2 { return none }
      positions.push(position)
    }

    PageList { positions }
  }
}

pub data InBothLists { position: Int }

spec fn is_listed(position: Int, lists: [PageList]) -> Bool {
  any list in lists { list.positions.has(position) }
}

pub fn combine(splits: [PageList], joins: [PageList]) -> Answers {
  claim fails == any position: Int { is_listed(position, splits) and is_listed(position, joins) }
  claim if succeeds {
    every position: Int {
      (result.get(position) == :split) == is_listed(position, splits)
        and (result.get(position) == :join) == is_listed(position, joins)
    }
  }

  split_pages = splits.flat_map(list => list.positions)
  join_pages = joins.flat_map(list => list.positions)
  var given: Answers = Map()
  for at, page in split_pages {
    invariant every position: Int {
      given.get(position) == if split_pages[..at].has(position) { some(Answer.split) } else { none }
    }

    given[page] = :split
  }

  for at, page in join_pages {
    invariant every position: Int {
      (given.get(position) == :split) == split_pages.has(position)
        and (given.get(position) == :join) == join_pages[..at].has(position)
    }

    if given.get(page) == :split { fail InBothLists { position: page } }
    given[page] = :join
  }

  given
}
