import ./examples { credit, dues }

test "a lump sum makes way for a payment that names one month" {
  division = divide(dues([100, 100, 100]), [credit(0, 2, 150), credit(0, 0, 100)])
  expect division.still_owed[..3] == [0, 0, 50]
  expect division.shares == [
    Share { credit: 1, month: 0, cents: 100 },
    Share { credit: 0, month: 1, cents: 100 },
    Share { credit: 0, month: 2, cents: 50 },
  ]
}

test "an overpayment doesn't spill into a month that its notice doesn't cover" {
  expect divide(dues([100, 100, 100]), [credit(1, 1, 900)]).still_owed[..3] == [100, 0, 100]
}

test "a payment skips months with no award, up to the last month there is" {
  var due = dues([0, 0, 40])
  due[1799] = 70
  division = divide(due, [credit(0, 1799, 100), credit(0, 1799, 100)])
  expect division.shares.map(share => (share.month, share.cents))
    == [(2, 40), (1799, 60), (1799, 10)]
}

expect divide(dues([100]), []).still_owed[0] == 100
