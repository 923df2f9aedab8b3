import ./access { Client }
import ./compare
import ./model

test "the reports on a file with revisions and deductions are the model's" {
  set_time_limit(120s)
  client = Client { id: 1, name: "Rosa Diaz", caseworker_id: 1 }
  for seed in 0..500 {
    file = model.random_file(seed)
    worked_out = Ledger(compare.papers(file))
    compare.expect_statement(file, Statement(client, worked_out))
    compare.expect_demand(file, Demand(client, worked_out))
  }
}

test "so are the reports on a file with disputes" {
  set_time_limit(120s)
  client = Client { id: 1, name: "Rosa Diaz", caseworker_id: 1 }
  var with_both = 0, partly_filled = 0
  for seed in 0..500 {
    file = model.random_file_with_disputes(seed)
    worked_out = Ledger(compare.papers(file))
    compare.expect_statement(file, Statement(client, worked_out))
    compare.expect_demand(file, Demand(client, worked_out))

    open = file.standing().filter(other => other.conceded is none).sum(other => other.cents)
    expect 0 <= worked_out.at_stake <= open
    if worked_out.at_stake > 0 and worked_out.conceded > 0 { with_both += 1 }
    if 0 < worked_out.at_stake < open { partly_filled += 1 }
  }

  // The drawn files reach the cases that matter.
  expect with_both >= 10 and partly_filled >= 10
}

test "a demand for any span of months is the model's, with the whole demand's background" {
  set_time_limit(120s)
  client = Client { id: 1, name: "Rosa Diaz", caseworker_id: 1 }
  var partial_items = 0
  for seed in 0..200 {
    file = model.random_file_with_disputes(seed)
    worked_out = Ledger(compare.papers(file))
    whole = Demand(client, worked_out)
    for asked in compare.all_spans() {
      found = Demand(client, worked_out, asked)
      compare.expect_demand(file, found, asked)
      expect found.unapplied == whole.unapplied
      expect found.months_without_award == whole.months_without_award

      if List
          .filled_by(model.months, month => month)
          .all(month => asked.covers(month) or file.award_for(month) is none) {
        expect found == Demand { ..whole, months: asked, split_items: some([]) }
      }

      partial_items += found.items.count(item => not whole.items.has(item))
    }
  }

  // The drawn spans often cut through an item of the whole demand, and still have some of it owed.
  expect partial_items >= 100
}
