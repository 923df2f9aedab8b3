import ./examples { credit }

test "a deduction counts toward its own months, or else toward the notice's" {
  notice = Notice {
    id: 7,
    reference: "N-1",
    issued_on: Date.of(2026, 6, 1) else panic("that's a date"),
    months: Span { first: 3, last: 5 },
    paid: 1500,
    deductions: json.AsText<List<Deduction>>([
      Deduction { reason: "Fee", amount: 200.25 },
      Deduction { reason: "Premium", amount: 50, months: Span { first: 4, last: 4 } },
    ]),
    entered_by: 1,
    entered_at: Moment.epoch(),
  }

  lines = notice.lines([])
  expect lines.map(line => line.credit)
    == [credit(3, 5, 150_000), credit(3, 5, 20_025), credit(4, 4, 5000)]
  expect lines.map(line => line.deducted_for else "") == ["", "Fee", "Premium"]
}
