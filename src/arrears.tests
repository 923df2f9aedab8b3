import ./examples { credit, dues }
import ./model

fn ranges(arrears: Arrears, count: Int) -> List<(Int, Int)> {
  List.filled_by(count, month => (arrears.least_owed(month), arrears.most_owed(month)))
}

test "a lump sum can leave money owed, with no one month certainly underpaid" {
  arrears = Arrears(dues([800, 800, 800]), [credit(0, 2, 2000)])
  expect arrears.best.outstanding == 400
  expect ranges(arrears, 3) == [(0, 400), (0, 400), (0, 400)]
}

test "a month is certainly underpaid if all that covers it is a cent too little" {
  arrears = Arrears(dues([800, 799]), [credit(0, 1, 799)])
  expect ranges(arrears, 2) == [(1, 800), (0, 799)]
}

test "overlapping notices can settle a month that neither names alone" {
  arrears = Arrears(dues([100, 100, 100]), [credit(0, 1, 200), credit(1, 2, 60)])
  expect ranges(arrears, 3) == [(0, 0), (0, 0), (40, 40)]
}

test "an overpayment is unapplied, and offsets no other month" {
  arrears = Arrears(dues([100, 100]), [credit(0, 0, 250), credit(5, 9, 7)])
  expect arrears.best.outstanding == 100 and arrears.unapplied() == 157
  expect ranges(arrears, 2) == [(0, 0), (100, 100)]
}

test "a credit counts in full toward some of its months, since it may all have gone to them" {
  arrears = Arrears(dues([800, 800, 800]), [credit(0, 2, 1000)])
  expect arrears.within(Span { first: 0, last: 0 }).best.outstanding == 0
  expect arrears.within(Span { first: 0, last: 1 }).best.outstanding == 600
  expect arrears.within(Span { first: 1, last: 2 }).best.outstanding == 600
  expect arrears.within(Span { first: 0, last: 2 }).best.outstanding == 1400
}

test "a credit that's more than its asked months need offsets no other asked month" {
  arrears = Arrears(dues([800, 800, 800]), [credit(0, 1, 1500)])
  expect arrears.within(Span { first: 1, last: 2 }).best.outstanding == 800
}

fn expect_same_as_model(awards: [Int], payments: [model.Payment]) {
  outcomes = model.outcomes(awards, payments)
  credits = payments.map(payment => credit(payment.first(), payment.last(), payment.cents))
  arrears = Arrears(dues(awards.map(cents => Cents(cents))), credits)

  expect arrears.best.outstanding == outcomes[0].sum()
  for month in 0..model.months {
    left = outcomes.map(outcome => outcome[month])
    expect arrears.least_owed(month) == left.min()
    expect arrears.most_owed(month) == left.max()
    expect arrears.best.may_be_short[month] == left.any(cents => cents > 0)
  }

  for first in 0..model.months {
    for last in first..model.months {
      asked = List.filled_by(last - first + 1, at => first + at)
      (kindest, found) = (model.kindest_to(outcomes, asked), arrears.within(Span { first, last }))
      expect found.best.outstanding == asked.sum(month => kindest[0][month])
      for month in 0..model.months {
        expect found.best.may_be_short[month]
          == (asked.has(month) and kindest.any(left => left[month] > 0))
      }
    }
  }
}

test "the amounts are those found by trying every division" (
  awards: [model.Few; model.months],
  payments: [model.Payment; 4],
) {
  expect_same_as_model(awards.map(cents => Int(cents)), payments)
}

test "so are those of evenly drawn cases" {
  set_time_limit(120s)
  for seed in 0..1000 {
    (awards, payments) = model.random_case(seed)
    expect_same_as_model(awards, payments)
  }
}
