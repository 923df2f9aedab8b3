// Who is calling, and which rows they may reach. A statement takes each table from one of these
// functions, so a handler can't forget whose the rows are.

import error
import json { Json }
import keys
import sql { Row }
import server/auth
import server/db { Tx }
import server/http { MaybeStaff, Staff }
import server/tables

// ## Callers
// A handler that takes a Staff is for supervising lawyers. One that takes a MaybeStaff is for
// caseworkers too.

// In order of rank, since the library knows a role by its number.
pub type Role = caseworker | lawyer
pub Role is Json
pub Role is Row

// The first migration adds this account, which has a lawyer's role.
const admin_id: Str = "1"

data TokenOwner is Row { id: Int, role: Role }

// The admin's token is a setting. Every other is stored, as its hash.
pub fn sign_in(request: http.SignInRequest, admin_token: keys.Key) -> auth.SignIn<Text> {
  proof = auth.verify_key("ADMIN_TOKEN", request.bearer(), admin_token) catch e {
    return auth.key_unavailable(e)
  }

  if proof is not none {
    return auth.by_proof_lookup(proof, _ => :found(copy admin_id, Int(Role.lawyer)))
  }

  auth.by_hash(request.bearer(), hash => {
    owner = Accounts.whole().find_by_token<TokenOwner>("token_hash", hash) else return :unknown
    :found("{owner.id}", Int(owner.role))
  })
}

// ## Tables

pub type Accounts {}
Accounts is tables.Shared { name = "account" }

pub type Clients {}
Clients is tables.Shared { name = "client" }

pub type Awards {}

Awards is tables.OfParent {
  Parent = Clients
  name = "award"
  parent_column = "client_id"
}

pub type Notices {}

Notices is tables.OfParent {
  Parent = Clients
  name = "notice"
  parent_column = "client_id"
}

pub fn accounts_for_staff(_lawyer: Staff<Text>) -> sql.Writable<Accounts, sql.Everyone> {
  Accounts.rows()
}

pub fn account_id(user: MaybeStaff<Text>) -> Int {
  user.caller.id.to_int() else panic("sign_in names each caller by their account's number")
}

// A lawyer reaches every client, and a caseworker only their own.
pub fn clients(user: MaybeStaff<Text>) -> sql.Writable<Clients, sql.Everyone> {
  if user.staff is not none { return Clients.rows() }
  Clients.rows().restrict_to("caseworker_id = {account_id(user)}")
}

pub fn all_clients(_lawyer: Staff<Text>) -> sql.Writable<Clients, sql.Everyone> { Clients.rows() }

// ## A client's file

pub data Client is Json, Row { id: Int, name: Text, caseworker_id: Int }

// Only this module makes one, so whoever holds it may work on this client.
pub type File { pub readonly client: Client }

// Another caseworker's client gets 404, as if they didn't exist.
pub fn open_file(edit tx: Tx, user: MaybeStaff<Text>, id: Int) -> File {
  File { client: error.found(tx.find<Client>(clients(user), id)) }
}

pub fn open_any_file(edit tx: Tx, lawyer: Staff<Text>, id: Int) -> File {
  File { client: error.found(tx.find<Client>(all_clients(lawyer), id)) }
}

pub fn awards(file: File) -> sql.Rows<Awards> { writable_awards(file).read_only() }

pub fn notices(file: File) -> sql.Rows<Notices> { writable_notices(file).read_only() }

// package.stet keeps these three for src/papers, which saves the client's total after each write.
pub fn writable_awards(file: File) -> sql.Writable<Awards> {
  Awards.under(Clients.rows().as_parents()).writable().under_parent(file.client.id)
}

pub fn writable_notices(file: File) -> sql.Writable<Notices> {
  Notices.under(Clients.rows().as_parents()).writable().under_parent(file.client.id)
}

pub fn client_row(file: File) -> sql.Writable<Clients, sql.Everyone> {
  Clients.rows().where("id = {file.client.id}")
}
