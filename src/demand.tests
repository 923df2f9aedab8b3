import ./compare
import ./model

// The file has one award, with an amount for each month, and a notice for each payment.
fn whole_demand(awards: [Int], payments: [model.Payment]) -> Demand {
  periods = List.filled_by(awards.size, month => model.Payment {
    one_end: month,
    other_end: month,
    cents: awards[month],
  })

  file = model.File {
    awards: [model.Award { day: 1, periods }],
    notices: payments.map(payment => model.Notice { payment, deductions: [] }),
  }

  Demand(Client { id: 1, name: "Rosa Diaz", caseworker_id: 1 }, Ledger(compare.papers(file)))
}

test "each item is owed under every valid division, and no month or payment is in two" {
  set_time_limit(120s)
  for seed in 0..500 {
    (awards, payments) = model.random_case(seed)
    outcomes = model.outcomes(awards, payments)
    demand = whole_demand(awards, payments)
    expect demand.total.units == outcomes[0].sum()

    var months_seen = Set<Int>(), notices_seen = Set<Int>()
    for item in demand.items {
      months = item.months.map(entry => Int(entry.month.month) - 1)
      expect item.owed > 0 and item.owed == item.awarded - item.credits.sum(line => line.amount)
      expect outcomes.all(left => months.sum(month => left[month]) == item.owed.units)
      for line in item.credits { expect notices_seen.add(line.notice_id) }

      for at, month in months {
        expect months_seen.add(month)
        expect outcomes.any(left => left[month] > 0)
        expect (item.months[at].status is :certainly_underpaid)
          == outcomes.all(left => left[month] > 0)
      }
    }
  }
}

test "a notice that paid nothing doesn't join its months into one item" {
  demand = whole_demand([3, 4], [model.Payment { one_end: 0, other_end: 1, cents: 0 }])
  expect demand.items.map(item => item.owed.units) == [3, 4]
}
