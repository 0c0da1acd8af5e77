import random

test "names match when they're misread or shortened" {
  same = each("N0RTHGATE BANK", "Northgale Bank plc", "Northgate")
  expect Sender("Northgate Bank plc").may_be(Sender(same))
  expect not Sender("Northgate Bank").may_be(Sender(each("Harbor Bank", "Northern Gas", "")))
}

// The plain version, with no bits.
fn are_similar_names(a: Str, b: Str) -> Bool {
  (first, second) = (misreads.letter_pairs(a), misreads.letter_pairs(b))
  shared = first.count(pair => second.has(pair))
  a == b or (shared > 0 and shared * 4 >= min(first.size, second.size) * 3)
}

test "names match as their sets of pairs do" (seed: u64) {
  var rng = random.new(seed)
  parts = ["a", "Z", "zz", "Bank", "First ", "rn", "m", "é", "Банк", "7", ""]
  names = List.filled_by(12, _ => List.filled_by(3, _ => parts[rng.below(parts.size)]).join(""))
  for a in names {
    for b in names {
      expect Sender(a).may_be(Sender(b))
        == are_similar_names(text_search.fold(a), text_search.fold(b))
    }
  }
}
