// Where a column ends. A gap always ends one. A bar may be a table's rule or a misread 1, so
// there's a way to split a line for each view of its bars.
import ./lines { Found, Line }

pub const gap: Text = " ".repeat(2)

// A gap may also part the groups of one number, as in "2041  7733". A wide gap never does.
pub const wide_gap: Text = " ".repeat(3)

// With a space on each side, a bar is no misread 1.
pub const clear_bar = " | "

// Splits a line at its gaps, and at no bar.
pub fn at_gaps(line: Line) -> List<Line> {
  line.text.split_text(gap).filter(column => not column.is_blank()).map(column => Line(column))
}

pub fn at_gaps_and_clear_bars(line: Line) -> List<Line> {
  at_gaps(Line(" {line.text} ".replace(clear_bar, wide_gap)))
}

pub fn at_gaps_and_all_bars(line: Line) -> List<Line> { at_gaps(Line(line.text.replace("|", gap))) }

// A text up to its first gap.
pub fn first(text: Str) -> Str { text.cut_text(gap).0 }

// A text up to its first wide gap or clear bar, which is as far as a number's groups may go.
pub fn first_with_groups(text: Str) -> Str { text.cut_text(wide_gap).0.cut_text(clear_bar).0 }

// What comes before a label in its own column. The limit keeps the work for a long line small.
pub fn before_label(found: Found, max_bytes: Size) -> Str {
  before = found.before.last_bytes(max_bytes)
  before.cut_last_text(gap).1 else before
}

// Whether what follows a label is in the next column.
pub fn ends_at_label(found: Found) -> Bool { found.after.starts_with(gap) }
