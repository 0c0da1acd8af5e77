// What the person who has looked at the paper says about its boundaries.

// An answer is about the boundary before a page.
pub type Answer = split | join

// By the page's position in the scan.
pub type Answers = Map<Int, Answer>

// The value of one --split or --join.
pub data PageList { positions: List<Int> }

pub PageList is Shown {
  fn text(self) -> Text { @positions.map(position => "{position}").join(",") }
}

pub PageList is FromText {
  misfit = "must be scan page numbers of 2 or more, with commas between, as in 3,17"

  fn read(text: Str) -> PageList? {
    var positions = List<Int>()
    for digits in text.split(',') {
      position = try digits.parse_digits(10)
      if position < 2 { return none }
      positions.push(position)
    }

    PageList { positions }
  }
}

pub data InBothLists { position: Int }

pub fn combine(splits: [PageList], joins: [PageList]) -> Answers {
  var given: Answers = Map()
  for position in splits.flat_map(list => list.positions) { given[position] = :split }
  for position in joins.flat_map(list => list.positions) {
    if given.get(position) == :split { fail InBothLists { position } }
    given[position] = :join
  }

  given
}
