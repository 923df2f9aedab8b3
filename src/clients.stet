// The clinic's clients. Each is assigned to one caseworker.
import error
import json { Json }
import server/db { Page, Tx }
import server/http { Created }
import server/row
import server/verbs { Verbs }
import ./access { Bearer, Client, Lawyer, User }
import ./fields { Added, Label, Paging }

pub fn add_routes(edit router: http.Router<Bearer>) {
  router.change("POST /clients", add_client)
  router.read("GET /clients", list_clients)
  router.query("GET /clients/:id", show_client)

  // This honors its idempotency key, so that a late retry can't undo a newer assignment.
  router.change("PUT /clients/:id/caseworker", reassign)
}

data NewClient is Json { name: Label }

fn add_client(user: User, edit tx: Tx, new: NewClient) -> Created<Added> {
  Created(row.required(tx.execute_one<Added>("""
    insert into {access.clients(user)} (name, caseworker_id)
    values ({new.name}, {user.account_id}) returning id
    """)))
}

fn list_clients(user: User, paging: Paging) -> Page<Client> {
  db.page<Client>(access.clients(user), "id", paging.page())
}

fn show_client(user: User, edit tx: Tx, id: Int) -> Client {
  access.open_file(edit tx, user, id).client
}

data Assignment is Json { caseworker_id: Int }

fn reassign(lawyer: Lawyer, edit tx: Tx, id: Int, new: Assignment) {
  accounts = access.accounts_for_staff(lawyer)
  found = tx.one<Int>("select id from {accounts} where id = {new.caseworker_id}")
  caseworker_id = error.check_field("caseworker_id", found, "isn't an account")
  tx.must_change(
    "update {access.all_clients(lawyer)} set caseworker_id = {caseworker_id} where id = {id}"
  )
}
