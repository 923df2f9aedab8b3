// Who is calling, and which rows they may reach. A statement takes each table from one of these
// functions, so a handler can't forget whose the rows are.

import error
import json { Json }
import keys
import sql { Row }
import server/auth
import server/db { Tx }
import server/http { MaybeStaff, Staff }
import server/tables
import server/verbs

// ## Callers
// A handler that takes a Lawyer is for supervising lawyers. One that takes a User is for
// caseworkers too.

// In order of rank, since the library knows a role by its number.
pub type Role = caseworker | lawyer
pub Role is Json
pub Role is Row

// The first migration adds this account, which has a lawyer's role.
pub const admin_id = 1

// Whose token a request came with. The admin's is a setting. Every other is stored, as its hash.
pub type Bearer { account_id: Int, token_hash: [u8; 32]? }

fn Bearer.name(self) -> Text { "{@account_id}" }

data TokenOwner is Row { id: Int, role: Role }

pub fn sign_in(request: http.SignInRequest, admin_token: keys.Key) -> auth.SignIn<Bearer> {
  proof = auth.verify_key("ADMIN_TOKEN", request.bearer(), admin_token) catch e {
    return auth.key_unavailable(e)
  }

  if proof is not none {
    admin = Bearer { account_id: admin_id, token_hash: none }
    return auth.by_proof_lookup_with_id(
      proof,
      _ => :found(admin, Int(Role.lawyer)),
      bearer => bearer.name(),
    )
  }

  auth.by_hash_with_id(request.bearer(), find_bearer, bearer => bearer.name())
}

fn find_bearer(take hash: [u8; 32]) -> auth.LookupResult<Bearer> {
  owner = Accounts.whole().find_by_token<TokenOwner>("token_hash", hash) else return :unknown
  :found(Bearer { account_id: owner.id, token_hash: hash }, Int(owner.role))
}

pub check User { pub account_id: Int, is_lawyer: Bool }

pub User is verbs.Caller<Bearer> {
  checks = ["token"]
  fn admit(take by: MaybeStaff<Bearer>, _given: (), edit tx: Tx) -> User {
    check_token(edit tx, by.caller.id)
    User { account_id: by.caller.id.account_id, is_lawyer: by.staff is not none }
  }
}

pub check Lawyer { pub account_id: Int }

pub Lawyer is verbs.Caller<Bearer> {
  checks = ["token"]
  fn admit(take by: Staff<Bearer>, _given: (), edit tx: Tx) -> Lawyer {
    check_token(edit tx, by.id)
    Lawyer { account_id: by.id.account_id }
  }
}

// A token may have been revoked or replaced since `sign_in` found it. This runs in a write's own
// transaction, so the write either comes before that or is refused.
fn check_token(edit tx: Tx, bearer: Bearer) {
  hash = bearer.token_hash else return
  if tx.one<Int>("select id from {Accounts.rows()} where token_hash = {hash}") is none {
    fail error.new(401, code: "token_ended")
  }
}

// ## Tables

pub type Accounts {}
Accounts is tables.Shared { name = "account" }

pub type Clients {}
Clients is tables.Shared { name = "client" }

pub type Awards {}

Awards is tables.OfParent {
  Parent = Clients
  name = "award"
  parent_column = "client_id"
}

pub type Notices {}

Notices is tables.OfParent {
  Parent = Clients
  name = "notice"
  parent_column = "client_id"
}

pub type Disputes {}

Disputes is tables.OfParent {
  Parent = Clients
  name = "dispute"
  parent_column = "client_id"
  mentions = ["notice_id"]  // It's always the same client's notice.
}

pub fn accounts_for_staff(_lawyer: Lawyer) -> sql.Writable<Accounts, sql.Everyone> {
  Accounts.rows()
}

// A lawyer reaches every client, and a caseworker only their own.
pub fn clients(user: User) -> sql.Writable<Clients, sql.Everyone> {
  if user.is_lawyer { return Clients.rows() }
  Clients.rows().restrict_to("caseworker_id = {user.account_id}")
}

pub fn all_clients(_lawyer: Lawyer) -> sql.Writable<Clients, sql.Everyone> { Clients.rows() }

// ## A client's file

pub data Client is Json, Row { id: Int, name: Text, caseworker_id: Int }

// Only this module makes one, so whoever holds it may work on this client.
pub type File { pub readonly client: Client }

// Another caseworker's client gets 404, as if they didn't exist.
pub fn open_file(edit tx: Tx, user: User, id: Int) -> File {
  File { client: error.found(tx.find<Client>(clients(user), id)) }
}

pub fn open_any_file(edit tx: Tx, lawyer: Lawyer, id: Int) -> File {
  File { client: error.found(tx.find<Client>(all_clients(lawyer), id)) }
}

pub fn awards(file: File) -> sql.Rows<Awards> { writable_awards(file).read_only() }

pub fn notices(file: File) -> sql.Rows<Notices> { writable_notices(file).read_only() }

pub fn disputes(file: File) -> sql.Rows<Disputes> { writable_disputes(file).read_only() }

// package.stet keeps these four for src/papers, which saves the client's summary after each write.
pub fn writable_awards(file: File) -> sql.Writable<Awards> {
  Awards.under(Clients.rows().as_parents()).writable().under_parent(file.client.id)
}

pub fn writable_notices(file: File) -> sql.Writable<Notices> {
  Notices.under(Clients.rows().as_parents()).writable().under_parent(file.client.id)
}

pub fn writable_disputes(file: File) -> sql.Writable<Disputes> {
  Disputes.under(Clients.rows().as_parents()).writable().under_parent(file.client.id)
}

pub fn client_row(file: File) -> sql.Writable<Clients, sql.Everyone> {
  Clients.rows().where("id = {file.client.id}")
}
