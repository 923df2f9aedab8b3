// Supervising lawyers add accounts, and hand out their tokens.
import error
import json { Json }
import sql { Row }
import server/auth
import server/db { Page, Tx }
import server/http { Created }
import server/row
import server/verbs { Verbs }
import ./access { Bearer, Lawyer, Role }
import ./fields { Added, Label, Paging }

pub fn add_routes(edit router: http.Router<Bearer>) {
  router.change("POST /accounts", add_account)
  router.read("GET /accounts", list_accounts)

  // A token is never stored, so a retry can't be sent the same one. It gets a new one.
  router.change("POST /accounts/:id/token", replace_token, key: :ignored)

  // Revoking twice does no harm, and the first reply would say nothing of a token issued since.
  router.change("DELETE /accounts/:id/token", revoke_token, key: :ignored)
}

data NewAccount is Json { name: Label, role: Role }

fn add_account(lawyer: Lawyer, edit tx: Tx, new: NewAccount) -> Created<Added> {
  Created(row.required(tx.execute_one<Added>("""
    insert into {access.accounts_for_staff(lawyer)} (name, role) values ({new.name}, {new.role})
    returning *
    """)))
}

data Account is Json, Row { id: Int, name: Text, role: Role }

fn list_accounts(lawyer: Lawyer, paging: Paging) -> Page<Account> {
  db.page<Account>(access.accounts_for_staff(lawyer), "id", paging.page())
}

// The account's last token stops working.
fn replace_token(lawyer: Lawyer, edit tx: Tx, id: Int) -> http.Response {
  token = auth.new_token()
  save_token(edit tx, lawyer, id, token.hash)
  http.json_with_token(201, "token", token)
}

// For someone who has left. The account stays, since the records that they entered name it.
fn revoke_token(lawyer: Lawyer, edit tx: Tx, id: Int) { save_token(edit tx, lawyer, id, none) }

// `must_change` fails with 404 if no row matches.
fn save_token(edit tx: Tx, lawyer: Lawyer, id: Int, hash: [u8; 32]?) {
  if id == access.admin_id {
    fail error.conflict(
      "To change the admin's token, restart with a new ADMIN_TOKEN.",
      code: "admin_token",
    )
  }

  tx.must_change(
    "update {access.accounts_for_staff(lawyer)} set token_hash = {hash} where id = {id}"
  )
}
