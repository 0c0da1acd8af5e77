// A product's name may come before the number, as in "Account: Business Current 20417733".
part of account_forms

const max_product_words = 3

fn read_after_product(found: Found) -> Identifier? {
  has_colon = found.after.trim_start().get(0) is some(':' | ';')
  if not has_colon or lines.strip_label(found.label, ["account"]) != "" { return none }
  value = found.value()
  var name_size = 0
  for _ in 0..max_product_words {
    start = value.skip(name_size, " ")
    name_size = start + value[start..].find_or_end(' ')
    if printed_numbers.read_unbroken(value[name_size..].trim_start().cut(' ').0) is some(number) {
      return if is_product_name(value[..name_size]) { number } else { none }
    }
  }

  none
}

fn is_product_name(name: Str) -> Bool {
  line = Line(name)
  is_prefix = name.size <= 2 and printed_numbers.is_letter_code(name)  // as in "KT 441099"
  is_first_group = name.words().last()?.parse_digits(10) is not none   // as in "20 417733"
  is_account = printed_numbers.read(number_labels.skip_number_word(name)) is some(code)
    and code.characters.size >= min_size
    and not printed_numbers.is_misread_word(code.characters)
  runs_into_a_field =
    name.has(':') or name.contains(columns.wide_gap) or line.has(number_labels.sort_code)
  not (is_prefix
    or is_first_group
    or is_account
    or runs_into_a_field
    or payees.describes_a_payment(line))
}
