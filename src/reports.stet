// The routes that say what's owed.
import server/db
import server/http { MaybeStaff, Staff }
import server/verbs { Verbs }
import ./access
import ./demand { Demand }
import ./ledger { Ledger }
import ./statement { Statement }

pub fn add_routes(edit router: http.Router<Text>) {
  router.read("GET /clients/:id/statement", show_statement)
  router.read("GET /clients/:id/demand", show_demand)
}

// A long file takes a while to work out, so that's done once the database has been let go.
fn show_statement(user: MaybeStaff<Text>, request: http.Request, id: Int) -> Statement {
  (client, papers) = db.snapshot(tx => {
    file = access.open_file(edit tx, user, id)
    (file.client, ledger.read_papers(edit tx, file))
  })

  request.compute(() => Statement(client, Ledger(papers)))
}

fn show_demand(lawyer: Staff<Text>, request: http.Request, id: Int) -> Demand {
  (client, papers) = db.snapshot(tx => {
    file = access.open_any_file(edit tx, lawyer, id)
    (file.client, ledger.read_papers(edit tx, file))
  })

  request.compute(() => Demand(client, Ledger(papers)))
}
