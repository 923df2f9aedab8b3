// The routes that say what's owed.
import json { Json }
import sql { Row }
import server/db { Page }
import server/http
import server/verbs { Verbs }
import ./access { Bearer, Lawyer, User }
import ./calendar { Span }
import ./demand { Demand }
import ./fields { Paging }
import ./ledger { Ledger }
import ./money { Money }
import ./papers
import ./statement { Statement }

pub fn add_routes(edit router: http.Router<Bearer>) {
  router.read("GET /clients/:id/statement", show_statement)
  router.read("GET /clients/:id/demand", show_demand)
  router.read("GET /ranking", rank_clients)
}

// A long file takes a while to work out, so that's done once the database has been let go.
fn show_statement(user: User, request: http.Request, id: Int) -> Statement {
  (client, found) = db.snapshot(tx => {
    file = access.open_file(edit tx, user, id)
    (file.client, papers.read(edit tx, file))
  })

  request.compute(() => Statement(client, Ledger(found)))
}

// An empty `months` is refused, and isn't taken for the whole file.
data Asked { months: Span? }
Asked is http.Query { null_is_none = false }

fn show_demand(lawyer: Lawyer, request: http.Request, id: Int, asked: Asked) -> Demand {
  (client, found) = db.snapshot(tx => {
    file = access.open_any_file(edit tx, lawyer, id)
    (file.client, papers.read(edit tx, file))
  })

  request.compute(() => Demand(client, Ledger(found), asked.months))
}

data RankedClient is Row {
  id: Int,
  name: Text,
  caseworker_id: Int,
  outstanding: Money,
  at_stake: Money,
  with_disputes: Money = 0,  // the sum of those two, which is only read to page by
  months_without_award: List<Span>,
}

RankedClient is Json { skip with_disputes }

type Order = outstanding | with_disputes
data Ranking is http.Query { order: Order = :outstanding }

fn rank_clients(lawyer: Lawyer, ranking: Ranking, paging: Paging) -> Page<RankedClient> {
  order: sql.Order<RankedClient> = match ranking.order {
    :outstanding => "outstanding desc, id desc"
    :with_disputes => "with_disputes desc, id desc"
  }

  db.page<RankedClient>(access.all_clients(lawyer), order, paging.page())
}
