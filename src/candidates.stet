// Searches a heading for the best number that has one of some labels.
import ./house_numbers
import ./identifiers { Identifier }
import ./lines { Found, Line }
import ./payees
import ./printed_numbers

pub fn find(
  heading: [Line],
  labels: [Text],
  is_excluded: fn(Found) -> Bool,
  min_size: Int,
  read_value: fn(Found) -> Identifier?,
) -> Identifier? {
  var doubtful: Identifier? = none
  for line in heading {
    for found in line.find(labels) {
      if is_part_of_a_number(found.label) { continue }
      if is_excluded(found) or payees.is_about_a_payment(found) { continue }
      identifier = read_value(found) else continue
      if identifier.characters.size < min_size or is_year_in_title(found, identifier) { continue }
      match house_numbers.standing(found) {
        :own => return identifier
        :doubtful => doubtful = doubtful else identifier
        :house_number => {}
      }
    }
  }

  doubtful
}

// "8111" has the shape of "Bill".
fn is_part_of_a_number(label: Str) -> Bool {
  label.bytes.count(byte => byte.is_digit()) * 2 > label.size
}

// As in "Statement of Account 2026".
fn is_year_in_title(found: Found, identifier: Identifier) -> Bool {
  found.follows(["of", "privacy"]) and printed_numbers.is_year(identifier)
}
