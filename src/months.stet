// The months that a box should cover.
import time { YearMonth }

const max_months = 120

pub data Months { first: YearMonth, last: YearMonth }

pub Months is Shown {
  fn text(self) -> Text { "{@first}..{@last}" }
}

pub Months is FromText {
  misfit = "must be 1 to 120 months, from the first to the last, as in 2026-01..2026-06"

  fn read(text: Str) -> Months? {
    (start, end) = text.cut_text("..")
    (first, last) = (try YearMonth.parse(start), try YearMonth.parse(try end))
    if 0 <= first.months_until(last) < max_months { Months { first, last } } else { none }
  }
}

// `YearMonth.through` gives the same, but the prover can't tell which months are in that.
pub fn Months.list(self) -> List<YearMonth> {
  claim every month: YearMonth { result.has(month) == (@first <= month <= @last) }

  var listed = List<YearMonth>(), next = @first
  while next < @last {
    invariant @first <= next and (next == @first or next <= @last)
    invariant every month: YearMonth { listed.has(month) == (@first <= month < next) }

    listed.push(next)
    next = next.plus_months(1) else panic("a month before another has a next one")
  }

  if next == @last { listed.push(next) }
  listed
}
