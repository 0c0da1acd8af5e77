import random { Rng }
import ./picks { pick }

// Changes, drops or adds a character, or masks the start.
fn damage(edit rng: Rng, number: Identifier) -> Identifier {
  (text, other) = (number.characters, pick(edit rng, ["0", "3", "8", "B", "4", "?"]))
  at = rng.below(text.size + 1)
  rest = text[min(at + 1, text.size)..]
  match rng.below(7) {
    0 => Identifier { characters: rest, is_masked: true }
    1 => Identifier { ..number, characters: "{text[..at]}{rest}" }
    2 => Identifier { ..number, characters: "{text[..at]}{other}{text[at..]}" }
    else => Identifier { ..number, characters: "{text[..at]}{other}{rest}" }
  }
}

test "each number that may be the same is found" (seed: u64) {
  var rng = random.new(seed), index = NumberIndex()
  var numbers = ["80356933", "GB29NWBK60161380356933"].map(characters => Identifier { characters })
  for _ in 0..40 { numbers.push(damage(edit rng, pick(edit rng, numbers))) }

  for place, number in numbers { index.add(number, place) }
  for number in numbers {
    near = index.near(number)
    for place, other in numbers {
      expect near.has(place) or identifiers.compare(other, number) is :clearly_different
    }
  }
}

test "few of a run of numbers are found" {
  var index = NumberIndex()
  for place in 0..10_000 {
    index.add(Identifier { characters: "{20_410_000 + place}" }, place)
  }

  near = index.near(Identifier { characters: "20417733" })
  expect near.has(7733) and near.size < 50
}
