// The routes that say what's owed.
import json { Json }
import sql { Row }
import server/db { Page }
import server/http { MaybeStaff, Staff }
import server/verbs { Verbs }
import ./access
import ./demand { Demand }
import ./fields { Paging }
import ./ledger { Ledger }
import ./money { Money }
import ./papers
import ./statement { Statement }

pub fn add_routes(edit router: http.Router<Text>) {
  router.read("GET /clients/:id/statement", show_statement)
  router.read("GET /clients/:id/demand", show_demand)
  router.read("GET /ranking", rank_clients)
}

// A long file takes a while to work out, so that's done once the database has been let go.
fn show_statement(user: MaybeStaff<Text>, request: http.Request, id: Int) -> Statement {
  (client, found) = db.snapshot(tx => {
    file = access.open_file(edit tx, user, id)
    (file.client, papers.read(edit tx, file))
  })

  request.compute(() => Statement(client, Ledger(found)))
}

fn show_demand(lawyer: Staff<Text>, request: http.Request, id: Int) -> Demand {
  (client, found) = db.snapshot(tx => {
    file = access.open_any_file(edit tx, lawyer, id)
    (file.client, papers.read(edit tx, file))
  })

  request.compute(() => Demand(client, Ledger(found)))
}

data RankedClient is Json, Row { id: Int, name: Text, caseworker_id: Int, outstanding: Money }

fn rank_clients(lawyer: Staff<Text>, paging: Paging) -> Page<RankedClient> {
  db.page<RankedClient>(access.all_clients(lawyer), "outstanding desc, id desc", paging.page())
}
