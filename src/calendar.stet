// Months, and spans of them. A month is a number, so that it can index a list with an entry for
// each.
import time { YearMonth }

pub const first_year = 1950
pub const month_count = 1800  // from 1950-01 through 2099-12

pub type Month = Int where 0 <= it < month_count

pub spec fn number(date: YearMonth) -> Int { (Int(date.year) - 1950) * 12 + Int(date.month) - 1 }

pub fn month_of(date: YearMonth) -> Month? {
  claim if 1950 <= date.year <= 2099 { result == number(date) } else { result is none }

  Month.of((Int(date.year) - first_year) * 12 + Int(date.month) - 1)
}

pub fn year_month(month: Month) -> YearMonth {
  claim number(result) == month

  YearMonth { year: first_year + month / 12, month: month % 12 + 1 }
}

// Both ends are included. It's written 2024-01/2024-06, or 2024-03 if it's a single month.
pub data Span { first: Month, last: Month } where first <= last

pub fn Span.covers(self, month: Int) -> Bool { @first <= month <= @last }

pub fn Span.contains(self, other: Span) -> Bool { @first <= other.first and other.last <= @last }

pub fn Span.overlaps(self, other: Span) -> Bool { @first <= other.last and other.first <= @last }

pub Span is Shown {
  fn text(self) -> Text {
    if @first == @last { return "{year_month(@first)}" }
    "{year_month(@first)}/{year_month(@last)}"
  }
}

pub Span is FromText {
  misfit = "must be a month such as 2024-03 or a span such as 2024-01/2024-06, from 1950 to 2099"

  fn read(text: Str) -> Span? {
    (start, end) = text.cut('/')
    first = try month_of(try YearMonth.parse(start))
    last = try month_of(try YearMonth.parse(end else start))
    if first <= last { Span { first, last } } else { none }
  }
}

// ## Lists of spans

pub spec fn is_in(spans: [Span], month: Int) -> Bool {
  any span in spans { span.first <= month <= span.last }
}

// They're in order, and no two could be joined.
pub spec fn are_runs(spans: [Span]) -> Bool {
  every at in 1..spans.size { spans[at - 1].last + 1 < spans[at].first }
}

// Joins the chosen months into spans.
pub fn runs(chosen: [Bool]) -> List<Span> {
  require chosen.size == month_count

  claim are_runs(result)
  claim every month, is_chosen in chosen { is_in(result, month) == is_chosen }

  var spans = List<Span>()
  for month in 0..month_count {
    if not chosen[month] { continue }

    if edit spans.last() is some(span) and span.last == month - 1 {
      span.last = month
    } else {
      spans.push(Span { first: month, last: month })
    }
  }

  spans
}
