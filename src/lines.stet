// A line of recognized text, and the search for labels in it.
import text_search
import ./columns
import ./misreads

pub data Line {
  text: Text,   // as it was printed, with ordinary spaces
  plain: Text,  // the same in ASCII, with one byte for each character
}

// A label as it was found in a line, and what stands on each side of it.
pub data Found { before: Str, label: Str, after: Str }

// Returns the lines of a page that have something on them.
pub fn read(page: [u8]) -> List<Line> {
  page.utf8_lossy().lines().map(text => Line(text)).filter(line => not line.text.is_empty())
}

pub fn Line.new(printed: Str) -> Line {
  // A tab separates columns, as two spaces do. In a line with both, it's the wider gap.
  has_both = printed.has('\t') and printed.trim().contains(columns.gap)
  tab: Str = if has_both { columns.wide_gap } else { columns.gap }
  var text = "", plain = ""
  for character in printed.chars {
    if character == '\t' {
      text.add(tab)
      plain.add(tab)
    } else if is_spacing(character) {
      text.push(' ')
      plain.push(' ')
    } else {
      text.push_char(character)
      plain.push_char(nearest_ascii(character, before: plain))
    }
  }

  Line { text: text.trim(), plain: plain.trim() }
}

fn is_spacing(character: Char) -> Bool {
  character is '\u{a0}' | '\u{2000}'..='\u{200b}' | '\u{202f}' | '\u{feff}'
    or character.is_unsafe_to_print()
}

fn nearest_ascii(character: Char, before: Str) -> Char {
  match character {
    ' '..='~' => character
    '\u{2010}'..='\u{2015}' | '−' => '-'
    '•' | '●' | '·' | '×' | '…' => '*'
    '£' | '€' | '¥' | '₹' => '$'
    '№' => '#'
    '°' | 'º' if before.last_bytes(1) is "N" | "n" => 'o'  // as in "Account N°"
    else => {
      folded = text_search.fold("{character}")
      if folded.size == 1 { Char(folded[0]) } else { '?' }
    }
  }
}

// Drops the bar that a table's row starts with.
pub fn Line.without_edge(self) -> Line { Line(@text.trim_prefix("| ")) }

// Returns each place where one of the labels begins a word. Where several fit, the first wins.
pub fn Line.find(self, labels: [Text]) -> List<Found> {
  var places = List<Found>()
  for at in 0..@plain.size {
    if @plain[at] == ' ' or (at > 0 and is_alphanumeric(@plain[at - 1])) { continue }
    if strip_label(@plain[at..], labels) is some(after) {
      places.push(Found {
        before: @plain[..at],
        label: @plain[at..@plain.size - after.size],
        after,
      })
    }
  }

  places
}

pub fn Line.has(self, labels: [Text]) -> Bool { not @find(labels).is_empty() }

pub fn Line.starts_with(self, labels: [Text]) -> Bool { strip_label(@plain, labels) is not none }

// Whether the line has one of the labels, and nothing else but its punctuation.
pub fn Line.is_label(self, labels: [Text]) -> Bool {
  strip_label(@plain, labels) is some(rest) and skip_punctuation(rest).is_empty()
}

// Returns the rest of a text that begins with one of the labels.
pub fn strip_label(text: Str, labels: [Text]) -> Str? {
  for label in labels {
    if misreads.match_phrase(text, label) is some(end) { return text[end..] }
  }

  none
}

pub fn Found.is_one_of(self, labels: [Text]) -> Bool { strip_label(@label, labels) == "" }

// What follows the label and its punctuation.
pub fn Found.value(self) -> Str { skip_punctuation(@after) }

// The same, where a table's bar may come first. In "Date: |5 June", it may be a misread 1.
pub fn Found.cell_value(self) -> Str {
  cell = @value().strip_prefix("|") else return @value()
  has_lone_digit = cell.get(0) is some('0'..='9') and cell.get(1) is not some('0'..='9')
  if has_lone_digit and not @after.starts_with("|") { @value() } else { cell.trim_start() }
}

const label_punctuation = ascii_set(" .:;#-_")

pub fn skip_punctuation(text: Str) -> Str { text[text.skip(0, label_punctuation)..] }

// Whether one of these words comes just before the label, in the same column.
pub fn Found.follows(self, words: [Text]) -> Bool {
  ends_with_word(@before.trim_suffix(" "), words)
}

const max_phrase_bytes = 40

// The same for phrases of several words.
pub fn Found.follows_phrase(self, phrases: [Text]) -> Bool {
  Line(columns.before_label(self, max_phrase_bytes))
    .find(phrases)
    .any(found => found.after.is_empty())
}

pub fn Found.follows_a_word(self) -> Bool {
  @before.trim_suffix(" ").bytes.last() is some(byte) and byte.is_letter()
}

pub fn ends_with_word(text: Str, words: [Text]) -> Bool {
  var start = text.size
  while start > 0 and is_alphanumeric(text[start - 1]) { start -= 1 }
  strip_label(text[start..], words) is not none
}

pub fn is_alphanumeric(byte: u8) -> Bool { byte.is_letter() or byte.is_digit() }

pub fn is_prose(text: Str) -> Bool { text.words().list().count(word => word[0] is 'a'..='z') >= 3 }
