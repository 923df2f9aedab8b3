import ./access { Client }
import ./compare
import ./model

test "the reports on a file with revisions and deductions are the model's" {
  set_time_limit(120s)
  client = Client { id: 1, name: "Rosa Diaz", caseworker_id: 1 }
  for seed in 0..500 {
    file = model.random_file(seed)
    worked_out = Ledger(compare.papers(file))
    compare.expect_statement(file, Statement(client, worked_out))
    compare.expect_demand(file, Demand(client, worked_out))
  }
}
