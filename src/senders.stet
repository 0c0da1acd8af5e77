// Whether two letterheads are one sender's. The rule is `Sender.may_be`. The check compares each
// name with many, so it keeps their `Sender`s, while splitting compares a pair at a time by
// `are_same`.
import text_search
import unicode
import ./misreads

const letter_count = 26

// A name in a form that's quick to compare. Its pairs of neighboring letters are kept as bits if
// they're ASCII.
pub type Sender {
  name: Text,  // without case or accents
  wordings: List<Wording>,
  pair_count: Size,
  ascii_pairs: [u64; 11],
  other_pairs: List<(u8, u8)>,  // sorted
}

pub fn Sender.new(letterhead: Str) -> Sender {
  name = text_search.fold(letterhead)
  pairs = misreads.letter_pairs(name)
  var sender = Sender {
    name,
    wordings: wordings(name),
    pair_count: pairs.size,
    ascii_pairs: [0; 11],
    other_pairs: [],
  }

  for (first, second) in pairs {
    if first is 'a'..='z' and second is 'a'..='z' {
      bit = Int(first - 'a') * letter_count + Int(second - 'a')
      sender.ascii_pairs[bit / 64] |= 1 << (bit % 64)
    } else {
      sender.other_pairs.push((first, second))
    }
  }

  sender.other_pairs.sort()
  sender
}

// Whether two names are the same but for misreads, or one is a shortened form of the other. Firms
// in one trade share most of their letters, so one's first word also has to be in the other.
pub fn Sender.may_be(self, other: Sender) -> Bool {
  @shares_pairs_with(other)
    and @wordings.any(a => other.wordings.any(b => a.has_start_of(b) or b.has_start_of(a)))
}

// The same rule, for two letterheads as they were read.
pub fn are_same(a: Str, b: Str) -> Bool { a == b or Sender(a).may_be(Sender(b)) }

pub spec fn are_told_apart(a: Str, b: Str) -> Bool {
  Sender(a) returns _
    and Sender(b) returns _
    and Sender(a).may_be(Sender(b)) returns _
    and not Sender(a).may_be(Sender(b))
}

pub spec fn is_among(letterhead: Str, known: [Sender]) -> Bool {
  Sender(letterhead) returns _ and known.has(Sender(letterhead))
}

// Whether the longer name has three quarters of the shorter's pairs of neighboring letters.
fn Sender.shares_pairs_with(self, other: Sender) -> Bool {
  shared = count_shared(@ascii_pairs, other.ascii_pairs)
    + @other_pairs.count(pair => other.has_other_pair(pair))
  if shared == 0 { return @pair_count == 0 and @name == other.name }
  shared * 4 >= min(@pair_count, other.pair_count) * 3
}

fn Sender.has_other_pair(self, pair: (u8, u8)) -> Bool {
  @other_pairs.get(@other_pairs.partition_point(own => own < pair)) == pair
}

fn count_shared(a: [u64], b: [u64]) -> Int {
  var count = 0
  for at, bits in a { count += (bits & b[at]).count_ones() }
  count
}

// The shapes of a name's letters. Any space may have been lost, so they're kept with none.
data Wording {
  letters: List<Char>,
  ends: List<Size>,  // where each word ends
}

// A name is compared without its "The". With no space after it, that may be part of the first word.
fn wordings(name: Str) -> List<Wording> {
  if misreads.match_phrase(name.first_bytes(3), "the") is none { return [Wording(name)] }
  rest = name[3..]
  if rest.starts_with(" ") { [Wording(rest.trim())] } else { [Wording(name), Wording(rest)] }
}

fn Wording.new(name: Str) -> Wording {
  var wording = Wording { letters: [], ends: [] }
  for word in name.split(' ') {
    shapes = misreads.shapes(word).utf8_lossy().char_list()
    wording.letters += shapes.filter(shape => unicode.is_letter(shape) or shape is '0'..='9' | '&')
    wording.ends.push(wording.letters.size)
  }

  wording
}

// Two letters start too many other names, as "BP" does "BPP Holdings".
const min_run_on_size = 3

// Whether the other's first word is one of these words, or several that ran together. Or else all
// of the other name may run on into the rest of this one, as in "Northgate" and "NORTHGATEBANK".
fn Wording.has_start_of(self, other: Wording) -> Bool {
  first = other.letters[..other.ends[0]]
  var start = 0
  for at, word_end in @ends {
    allows_typo = are_long_words(first.size, word_end - start)
    if @ends[at..].any(end => are_alike(first, @letters[start..end], allows_typo)) { return true }
    start = word_end
  }

  size = other.letters.size
  min_run_on_size <= size <= @letters.size
    and are_alike(other.letters, @letters[..size], are_long_words(first.size, @ends[0]))
}

// One of them may have lost a letter.
fn are_long_words(size: Int, other_size: Int) -> Bool {
  max(size, other_size) >= misreads.long_word_size
    and min(size, other_size) >= misreads.long_word_size - 1
}

// A typo is one letter that's wrong, lost or added.
fn are_alike(a: [Char], b: [Char], allows_typo: Bool) -> Bool {
  if (a.size - b.size).abs() > 1 { return false }
  var at = 0
  while at < a.size and at < b.size and a[at] == b[at] { at += 1 }
  rest = max(a.size, b.size) - at
  rest == 0 or (allows_typo and a.last_items(rest - 1) == b.last_items(rest - 1))
}
