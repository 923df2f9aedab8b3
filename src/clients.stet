// The clinic's clients. Each is assigned to one caseworker.
import json { Json }
import server/db { Tx }
import server/http { Created, MaybeStaff }
import server/row
import server/verbs { Verbs }
import ./access
import ./fields { Added, Label }

pub fn add_routes(edit router: http.Router<Text>) { router.change("POST /clients", add_client) }

data NewClient is Json { name: Label }

fn add_client(user: MaybeStaff<Text>, edit tx: Tx, new: NewClient) -> Created<Added> {
  Created(row.required(tx.execute_one<Added>("""
    insert into {access.clients(user)} (name, caseworker_id)
    values ({new.name}, {access.account_id(user)}) returning id
    """)))
}
