import time { Date }
import ./award { Award, Period }
import ./ledger { Papers }
import ./model
import ./notice { Deduction, Notice }

fn demand_for(awards: [Int], payments: [model.Payment]) -> Demand {
  (day, entered_at) = (time.date(Moment.epoch()), Moment.epoch())
  periods = List.filled_by(awards.size, month => Period {
    months: Span { first: month, last: month },
    monthly: Money.units(awards[month]),
  })

  granted = Award {
    id: 1,
    reference: "A",
    decided_on: day,
    periods: json.AsText(periods),
    entered_by: 1,
    entered_at,
  }

  notices = List.filled_by(payments.size, id => Notice {
    id,
    reference: "N",
    issued_on: day,
    months: Span { first: payments[id].first(), last: payments[id].last() },
    paid: Money.units(payments[id].cents),
    deductions: json.AsText(List<Deduction>()),
    entered_by: 1,
    entered_at,
  })

  client = Client { id: 1, name: "Rosa Diaz", caseworker_id: 1 }
  Demand(client, Ledger(Papers { awards: [granted], notices, disputes: [] }))
}

test "each item is owed under every valid division, and no month or payment is in two" {
  set_time_limit(120s)
  for seed in 0..500 {
    (awards, payments) = model.random_case(seed)
    outcomes = model.outcomes(awards, payments)
    demand = demand_for(awards, payments)
    expect demand.total.units == outcomes[0].sum()

    var months_seen = Set<Int>(), notices_seen = Set<Int>()
    for item in demand.items {
      months = item.months.map(entry => Int(entry.month.month) - 1)
      expect item.owed > 0 and item.owed == item.awarded - item.credits.sum(line => line.amount)
      expect outcomes.all(left => months.sum(month => left[month]) == item.owed.units)
      for line in item.credits { expect notices_seen.add(line.notice_id) }

      for at, month in months {
        expect months_seen.add(month)
        expect outcomes.any(left => left[month] > 0)
        expect (item.months[at].status is :certainly_underpaid)
          == outcomes.all(left => left[month] > 0)
      }
    }
  }
}

test "a notice that paid nothing doesn't join its months into one item" {
  demand = demand_for([3, 4], [model.Payment { one_end: 0, other_end: 1, cents: 0 }])
  expect demand.items.map(item => item.owed.units) == [3, 4]
}
