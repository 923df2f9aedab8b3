import ./examples { credit, dues }

fn choose(months: [Int]) -> List<Bool> {
  List.filled_by(calendar.month_count, month => months.has(month))
}

test "a credit is subtracted once if it reaches any chosen month" {
  due = dues([100, 200, 400, 800])
  credits = [credit(0, 2, 250), credit(1, 1, 30), credit(3, 9, 7)]
  expect shortfall(due, credits, choose([])) == 0
  expect shortfall(due, credits, choose([0])) == -150
  expect shortfall(due, credits, choose([0, 2])) == 250
  expect shortfall(due, credits, choose([0, 1, 2, 3])) == 1213
}
