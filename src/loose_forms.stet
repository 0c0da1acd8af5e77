// Forms of an account that could also be an amount, a date or other text, and so are only read
// where their label or their brackets make them plain.
part of account_forms

// Reads "123.456.78", "OKAFOR 01", "KT4410 A", "4410-a" or "001 - 20417733", if it fills the rest
// of its column after more than a bare "Account". It's none if the usual reading is enough.
fn read_loose_form(found: Found, value: Str) -> Identifier? {
  // A bar that's still there is one that `after_bar` refused.
  if not number_labels.is_full(found) or value.starts_with("|") { return none }
  row = columns.at_gaps_and_clear_bars(
    Line(printed_numbers.close_groups(value.first_bytes(sort_codes.max_shared_value_bytes)))
  )
  column = (try row.first()).plain.trim_end_chars(printed_numbers.closing_marks)
  if column.size > number_labels.max_context_bytes or has_other_field(column) { return none }

  (front, suffix) = split_suffix(column)
  joined = front.replace(" - ", "-")
  (name, number) = split_name(joined)
  groups = number.split_in(ascii_set(" -./"))
  if not groups.all(is_number_group) or not number.words().all(printed_numbers.has_digit) {
    return none
  }

  whole = Identifier {
    characters: printed_numbers.restore_digits(name)
      + groups.map(printed_numbers.restore_digits).join("")
      + suffix,
  }

  if printed_numbers.read(value) is some(usual) and (usual.is_masked or usual == whole) {
    return none
  }

  whole
}

// Whether a word is this account, printed as 123.456.78 is. Then it only looks like an amount.
pub fn is_dotted_form(word: Str, account: Identifier?) -> Bool {
  word.count(".") >= 2
    and account?.characters == printed_numbers.restore_digits(
      word.trim_chars(printed_numbers.word_edges).replace(".", "")
    )
}

fn is_number_group(group: Str) -> Bool {
  if group.is_empty() or group.skip(0, printed_numbers.group_bytes) < group.size { return false }
  group.bytes.all(misreads.is_digit_like)
    or (printed_numbers.has_digit(group) and not printed_numbers.is_misread_word(group))
}

// An amount or a month may only come first as it does in "123.456.78" and "MAR 001".
fn has_other_field(column: Str) -> Bool {
  if dates.read_prefix(column, :day_first) is not none { return true }
  if amounts.read_prefix(column) is not none and column.count(".") < 2 { return true }
  if dates.read_whole_months(column) is not none { return true }
  for at, byte in column.bytes {
    if byte != ' ' { continue }
    rest = column[at + 1..]
    if printed_numbers.begins_other_field(rest) or sort_codes.is_sort_code(rest) { return true }
  }

  false
}

const letters = ascii_set_where(byte => byte.is_letter())

// Takes the letters off "KT4410 A" or "4410-a". After a space, more than two are a word or a
// currency.
fn split_suffix(column: Str) -> (Str, Text) {
  front = column.trim_end_chars(letters)
  suffix = column[front.size..]
  if front.ends_with(" ") {
    is_code =
      suffix.size <= 2 and printed_numbers.is_letter_code(suffix) and suffix is not "CR" | "DR"
    return if is_code { (front.trim_end_chars(ascii_set(" -")), suffix) } else { (column, "") }
  }

  is_linked = front.last_bytes(1) is "-" | "/" | "."
  if not is_linked or not printed_numbers.is_letter_code(suffix.upper_ascii()) {
    return (column, "")
  }

  // As in "4410-Ol".
  is_misread = suffix.has('l') and suffix.bytes.all(misreads.is_digit_like)
  (
    front[..front.size - 1],
    if is_misread { printed_numbers.restore_digits(suffix) } else { suffix.upper_ascii() },
  )
}

const name_bytes = ascii_set_where(byte => byte is 'A'..='Z' | '0' | '1' | '5' | '8' | 'l')

// After a blank field, one of these with a number is the next field.
const other_field_names: List<Text> = column_titles
  + number_labels.sort_code
  + number_labels.reference
  + [
    "page", "sheet", "statement", "date", "balance", "order", "phone", "telephone", "customer",
    "policy",
  ]

// Takes the name off "OKAFOR 01".
fn split_name(text: Str) -> (Str, Str) {
  (name, some(number)) = text.cut_in(ascii_set(" -/")) else return ("", text)
  is_name =
    name.skip(0, name_bytes) == name.size and lines.strip_label(name, other_field_names) is none
  if is_name { (name, number) } else { ("", text) }
}

// Reads "(20417733)". Brackets after a title may also hold a year, a count or a phone number.
fn read_bracketed(value: Str) -> Identifier? {
  (inside, some(_)) = (try value.strip_prefix("(")).first_bytes(number_labels.max_context_bytes)
      .cut(')')
    else return none

  account = try printed_numbers.read(inside.trim())
  is_number = account.characters.size >= printed_numbers.min_unbroken_size
    and not printed_numbers.is_phone_number(account, first_word: inside.trim().cut(' ').0)
    and not is_pair_of_years(inside)
  if account.is_masked or is_number { account } else { none }
}

// As in "2025/26".
fn is_pair_of_years(text: Str) -> Bool {
  (first, some(second)) = text.cut_in(ascii_set("-/")) else return false
  first.to_int() is some(year) and 1900 <= year < 2100 and "{year + 1}".ends_with(second)
}
