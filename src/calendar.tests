expect Span.read("1950-01") == Span { first: 0, last: 0 }
expect Span.read("1950-12/1951-01") == Span { first: 11, last: 12 }
expect Span.read("1950-01/2099-12") == Span { first: 0, last: 1799 }

test "a span that's malformed, backward or out of range is refused" {
  text = each(
    "",
    "2024",
    "2024-13",
    "2024-00",
    "2024-01-15",
    "2024-01/",
    "/2024-01",
    "2024-02/2024-01",
    "2024-01/2024-02/2024-03",
    "1949-12",
    "2024-01/2100-01",
  )
  expect Span.read(text) is none
}

test "a span reads back as it was written" (span: Span) { expect Span.read("{span}") == span }

test "spans overlap and contain each other as their months do" {
  (first, other_first) = (each(0..3), each(0..3))
  a = Span { first, last: first + each(0..3) }
  b = Span { first: other_first, last: other_first + each(0..3) }
  months = [0, 1, 2, 3, 4]
  expect a.overlaps(b) == months.any(month => a.covers(month) and b.covers(month))
  expect a.contains(b) == months.all(month => a.covers(month) or not b.covers(month))
}
