// Finds the few numbers, among many, that a reading has to be compared with. It relies on which
// misreads `identifiers.compare` allows.
import ./identifiers { Identifier }
import ./misreads

// Numbers are compared by their ends, so they're kept backward, and sorted.
pub type NumberIndex { entries: List<Entry> = [] }

data Entry { backward: List<u8>, place: Size }

pub fn NumberIndex.new() -> NumberIndex { NumberIndex {} }

pub fn NumberIndex.add(edit self, number: Identifier, place: Size) {
  backward = identifiers.shapes(number.characters).reversed()
  at = @entries.partition_point(entry => entry.backward <= backward)
  @entries.insert(at, Entry { backward, place })
}

// Gives the place of each number that isn't clearly different from this one, and of a few that are.
// They're in no order, and may be repeated.
pub fn NumberIndex.near(self, number: Identifier) -> List<Size> {
  var places = List<Size>()
  backward = identifiers.shapes(number.characters).reversed()
  search(@entries, depth: 0, rest: backward, allowance: max_misreads, edit places)
  places
}

// A lost character uses up both.
const max_misreads = 2

// The entries share their first `depth` characters, which fit what came before `rest`.
fn search(entries: [Entry], depth: Size, rest: [u8], allowance: Int, edit places: List<Size>) {
  if allowance < 0 { return }
  if rest.is_empty() {
    places += entries.map(entry => entry.place)
    return
  }

  search(entries, depth, rest[1..], allowance - max_misreads, edit places)
  var left = entries
  while not left.is_empty() {
    next = left[0].backward.get(depth)
    branch = left[..left.partition_point(entry => entry.backward.get(depth) == next)]
    left = left[branch.size..]
    character = next else {
      places += branch.map(entry => entry.place)
      continue
    }

    search(branch, depth + 1, rest, allowance - max_misreads, edit places)
    if character == rest[0] {
      search(branch, depth + 1, rest[1..], allowance, edit places)
    } else if character == '?'
        or rest[0] == '?'
        or misreads.are_confusable_digits(character, rest[0]) {
      search(branch, depth + 1, rest[1..], allowance - 1, edit places)
    }
  }
}
