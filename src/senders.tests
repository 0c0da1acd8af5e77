import random
import ./picks { pick }

test "names match when they're misread or shortened" {
  same = each("N0RTHGATE BANK", "Northgale Bank plc", "Northgate")
  expect Sender("Northgate Bank plc").may_be(Sender(same))
  expect not Sender("Northgate Bank").may_be(Sender(each("Harbor Bank", "Northern Gas", "")))
}

// The plain version, with no bits.
fn are_similar_names(a: Str, b: Str) -> Bool {
  (first, second) = (misreads.letter_pairs(a), misreads.letter_pairs(b))
  shared = first.count(pair => second.has(pair))
  a == b or (shared > 0 and shared * 4 >= min(first.size, second.size) * 3)
}

test "names match as their sets of pairs do" (seed: u64) {
  var rng = random.new(seed)
  parts = ["a", "Z", "zz", "Bank", "First ", "rn", "m", "é", "Банк", "7", ""]
  names = List.filled_by(12, _ => List.filled_by(3, _ => pick(edit rng, parts)).join(""))
  for a in names {
    for b in names {
      is_similar = are_similar_names(text_search.fold(a), text_search.fold(b))
      expect Sender(a).shares_pairs_with(Sender(b)) == is_similar

      // Only their first words can part similar names.
      is_same = Sender(a).may_be(Sender(b))
      expect is_same == Sender(b).may_be(Sender(a)) and is_same == are_same(a, b)
      if a.cut(' ').0 == b.cut(' ').0 or not is_similar { expect is_same == is_similar }
    }
  }
}

fn are_one_firm(a: Str, b: Str) -> Bool {
  Sender("{a} Building Supplies Ltd").may_be(Sender("{b} Building Supplies Ltd"))
}

test "a first word is found anywhere in the other name, past misreads and lost spaces" {
  (a, b) = each(
    ("Smith", "J. Smith"),
    ("Smith", "5MITH,"),
    ("The Smith", "Tbe Smith"),
    ("Smith-Jones", "Smith Jones"),
    ("B&Q", "B & Q"),
    ("Northgate", "North gate"),
    ("Northgate", "Morthgate"),
    ("Northgate", "Northgates"),
    ("Humber", "Humbr"),
    ("Theatre", "Leeds Theatre"),
    ("Сбербанк", "Сбербак"),
  )
  expect are_one_firm(a, b) and are_one_firm(b, a)
  expect Sender(each("Northgate", "Northgale Bank")).may_be(Sender("THEN0RTHGATEBANKPLC"))
}

test "part of a word, or a short word with another letter, isn't the first word" {
  (a, b) = each(
    ("The Smith", "The Jones"),
    ("Smith", "Smithson"),
    ("Smith", "Smyth"),
    ("Hill Farm", "HallFarm"),
    ("B&Q", "B&M"),
    ("A2", "A3"),
    ("ВТБ", "ВЭБ"),
  )
  expect not are_one_firm(a, b) and not are_one_firm(b, a)
  expect not Sender("BT").may_be(Sender(each("BTG plc", "Debt Recovery", "BP")))
}
