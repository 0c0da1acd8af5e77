// Senders' names, in a form that's quick to compare with many others.
import text_search
import ./misreads

const letter_count = 26

// Its pairs of neighboring letters are kept as bits if they're ASCII.
pub type Sender {
  name: Text,  // without case or accents
  pair_count: Size,
  ascii_pairs: [u64; 11],
  other_pairs: Set<(u8, u8)>,
}

pub fn Sender.new(letterhead: Str) -> Sender {
  name = text_search.fold(letterhead)
  pairs = misreads.letter_pairs(name)
  var sender = Sender { name, pair_count: pairs.size, ascii_pairs: [0; 11], other_pairs: Set() }
  for (first, second) in pairs {
    if first is 'a'..='z' and second is 'a'..='z' {
      bit = Int(first - 'a') * letter_count + Int(second - 'a')
      sender.ascii_pairs[bit / 64] |= 1 << (bit % 64)
    } else {
      sender.other_pairs.add((first, second))
    }
  }

  sender
}

// Whether two names are the same but for misreads, or one is a shortened form of the other. That's
// so if the longer has three quarters of the shorter's pairs of neighboring letters.
pub fn Sender.may_be(self, other: Sender) -> Bool {
  shared = count_shared(@ascii_pairs, other.ascii_pairs)
    + @other_pairs.count(pair => other.other_pairs.has(pair))
  if shared == 0 { return @pair_count == 0 and @name == other.name }
  shared * 4 >= min(@pair_count, other.pair_count) * 3
}

fn count_shared(a: [u64], b: [u64]) -> Int {
  var count = 0
  for at, bits in a { count += (bits & b[at]).count_ones() }
  count
}
