fn grant(award_id: Int, first: Int, last: Int, cents: Cents) -> Grant {
  Grant { award_id, months: Span { first, last }, cents }
}

test "a revision replaces only the months that it names, even with nothing" {
  found = in_force([grant(1, 1, 4, 800), grant(2, 2, 3, 950), grant(3, 3, 3, 0)])
  expect found[..6].map(month => month?.cents) == [none, 800, 950, 0, 800, none]
  expect found[..6].map(month => month?.award_id) == [none, 1, 2, 3, 1, none]
}

expect in_force([]).all(month => month is none)
expect in_force([grant(1, 0, 1799, 5)]).all(month => month?.cents == 5)
