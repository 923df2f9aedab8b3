fn decided(id: Int, day: Int) -> Award {
  Award {
    id,
    reference: "A-1",
    decided_on: Date.of(2026, 5, day) else panic("that's a date"),
    periods: json.AsText<List<Period>>([
      Period { months: Span { first: 0, last: 2 }, monthly: 812.50 },
    ]),
    entered_by: 1,
    entered_at: Moment.epoch(),
  }
}

test "awards apply in the order of their dates, and then of their entry" {
  found = grants([decided(3, 20), decided(1, 20), decided(2, 10)])
  expect found.map(grant => grant.award_id) == [2, 1, 3]
  expect found[0].cents == 81_250
}
