// The routes by which the clinic keeps a client's file. An entry is never edited or deleted. A
// mistake is voided and entered again, so the file still shows what an earlier demand was based on.
// A handler only says who may call it and opens the file. Every other refusal is in src/papers.
import server/db { Page, Tx }
import server/http { Created }
import server/verbs { Verbs }
import ./access { Bearer, Lawyer, User }
import ./award { Award, NewAward }
import ./dispute { Dispute, NewDispute, NewOutcome }
import ./fields { Added, Paging }
import ./notice { NewNotice, Notice }
import ./papers

pub fn add_routes(edit router: http.Router<Bearer>) {
  router.change("POST /clients/:id/awards", add_award)
  router.query("GET /clients/:id/awards", list_awards)
  router.change("POST /clients/:id/awards/:award_id/void", void_award)
  router.change("POST /clients/:id/notices", add_notice)
  router.query("GET /clients/:id/notices", list_notices)
  router.change("POST /clients/:id/notices/:notice_id/void", void_notice)
  router.change("POST /clients/:id/disputes", add_dispute)
  router.query("GET /clients/:id/disputes", list_disputes)
  router.change("POST /clients/:id/disputes/:dispute_id/outcome", decide_dispute)
  router.change("POST /clients/:id/disputes/:dispute_id/void", void_dispute)
}

// ## Awards

fn add_award(user: User, edit tx: Tx, id: Int, new: NewAward) -> Created<Added> {
  file = access.open_file(edit tx, user, id)
  Created(papers.change(edit tx, file, user.account_id, :add_award(new)))
}

fn list_awards(user: User, edit tx: Tx, id: Int, paging: Paging) -> Page<Award> {
  file = access.open_file(edit tx, user, id)
  tx.page<Award>(access.awards(file), "id", paging.page())
}

fn void_award(user: User, edit tx: Tx, id: Int, award_id: Int) {
  file = access.open_file(edit tx, user, id)
  _ = papers.change(edit tx, file, user.account_id, :void_award(award_id))
}

// ## Notices

fn add_notice(user: User, edit tx: Tx, id: Int, new: NewNotice) -> Created<Added> {
  file = access.open_file(edit tx, user, id)
  Created(papers.change(edit tx, file, user.account_id, :add_notice(new)))
}

fn list_notices(user: User, edit tx: Tx, id: Int, paging: Paging) -> Page<Notice> {
  file = access.open_file(edit tx, user, id)
  tx.page<Notice>(access.notices(file), "id", paging.page())
}

fn void_notice(user: User, edit tx: Tx, id: Int, notice_id: Int) {
  file = access.open_file(edit tx, user, id)
  _ = papers.change(edit tx, file, user.account_id, :void_notice(notice_id))
}

// ## Disputes

fn add_dispute(lawyer: Lawyer, edit tx: Tx, id: Int, new: NewDispute) -> Created<Added> {
  file = access.open_any_file(edit tx, lawyer, id)
  Created(papers.change(edit tx, file, lawyer.account_id, :add_dispute(new)))
}

fn list_disputes(user: User, edit tx: Tx, id: Int, paging: Paging) -> Page<Dispute> {
  file = access.open_file(edit tx, user, id)
  tx.page<Dispute>(access.disputes(file), "id", paging.page())
}

fn decide_dispute(lawyer: Lawyer, edit tx: Tx, id: Int, dispute_id: Int, new: NewOutcome) {
  file = access.open_any_file(edit tx, lawyer, id)
  _ = papers.change(edit tx, file, lawyer.account_id, :decide_dispute(dispute_id, new))
}

fn void_dispute(lawyer: Lawyer, edit tx: Tx, id: Int, dispute_id: Int) {
  file = access.open_any_file(edit tx, lawyer, id)
  _ = papers.change(edit tx, file, lawyer.account_id, :void_dispute(dispute_id))
}
