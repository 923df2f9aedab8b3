// The routes by which the clinic keeps a client's file. An entry is never edited or deleted. A
// mistake is voided and entered again, so the file still shows what an earlier demand was based on.
import error
import time { Date }
import server/db { Page, Tx }
import server/http { Created }
import server/row
import server/verbs { Verbs }
import ./access { Bearer, Lawyer, User }
import ./award { Award, NewAward }
import ./calendar
import ./dispute { Dispute, NewDispute, NewOutcome }
import ./fields { Added, Paging }
import ./notice { NewNotice, Notice }
import ./papers

pub fn add_routes(edit router: http.Router<Bearer>) {
  router.change("POST /clients/:id/awards", add_award)
  router.query("GET /clients/:id/awards", list_awards)
  router.change("POST /clients/:id/awards/:award_id/void", void_award)
  router.change("POST /clients/:id/notices", add_notice)
  router.query("GET /clients/:id/notices", list_notices)
  router.change("POST /clients/:id/notices/:notice_id/void", void_notice)
  router.change("POST /clients/:id/disputes", add_dispute)
  router.query("GET /clients/:id/disputes", list_disputes)
  router.change("POST /clients/:id/disputes/:dispute_id/outcome", decide_dispute)
  router.change("POST /clients/:id/disputes/:dispute_id/void", void_dispute)
}

// The latest date that it is anywhere, since the clinic's time zone isn't known.
fn today() -> Date { time.date(Clock.now() + 14h) }

// Awards apply in the order of their dates, so a mistyped year could undo a revision.
fn check_date(date: Date) {
  error.check(
    calendar.first_year <= date.year and date <= today(),
    "The date has to be from 1950 to today.",
    code: "impossible_date",
  )
}

// ## Awards

const max_awards = 100  // for each client

fn add_award(user: User, edit tx: Tx, id: Int, new: NewAward) -> Created<Added> {
  file = access.open_file(edit tx, user, id)
  check_date(new.decided_on)
  this_month = today().year_month()
  error.check(
    new.periods.all(period => calendar.year_month(period.months.last) <= this_month),
    "A month that hasn't begun can't be in arrears.",
    code: "future_month",
  )

  awards = access.awards(file)
  count = row.required(tx.one<Int>("select count(*) from {awards} where voided_at is null"))
  if count >= max_awards {
    fail error.conflict("This client has too many awards.", code: "too_many_awards")
  }

  Created(papers.change(edit tx, file, user.account_id, :add_award(new)))
}

fn list_awards(user: User, edit tx: Tx, id: Int, paging: Paging) -> Page<Award> {
  file = access.open_file(edit tx, user, id)
  tx.page<Award>(access.awards(file), "id", paging.page())
}

fn void_award(user: User, edit tx: Tx, id: Int, award_id: Int) {
  file = access.open_file(edit tx, user, id)
  _ = papers.change(edit tx, file, user.account_id, :void_award(award_id))
}

// ## Notices

const max_notices = 2000  // for each client

fn add_notice(user: User, edit tx: Tx, id: Int, new: NewNotice) -> Created<Added> {
  file = access.open_file(edit tx, user, id)
  check_date(new.issued_on)
  error.check(
    notice.are_within(new.deductions_to_save(), new.months),
    "A deduction names a month that its notice doesn't cover.",
    code: "deduction_outside_notice",
  )

  notices = access.notices(file)
  count = row.required(tx.one<Int>("select count(*) from {notices} where voided_at is null"))
  if count >= max_notices {
    fail error.conflict("This client has too many notices.", code: "too_many_notices")
  }

  Created(papers.change(edit tx, file, user.account_id, :add_notice(new)))
}

fn list_notices(user: User, edit tx: Tx, id: Int, paging: Paging) -> Page<Notice> {
  file = access.open_file(edit tx, user, id)
  tx.page<Notice>(access.notices(file), "id", paging.page())
}

fn void_notice(user: User, edit tx: Tx, id: Int, notice_id: Int) {
  file = access.open_file(edit tx, user, id)
  _ = papers.change(edit tx, file, user.account_id, :void_notice(notice_id))
}

// ## Disputes

fn add_dispute(lawyer: Lawyer, edit tx: Tx, id: Int, new: NewDispute) -> Created<Added> {
  file = access.open_any_file(edit tx, lawyer, id)
  Created(papers.change(edit tx, file, lawyer.account_id, :add_dispute(new)))
}

fn list_disputes(user: User, edit tx: Tx, id: Int, paging: Paging) -> Page<Dispute> {
  file = access.open_file(edit tx, user, id)
  tx.page<Dispute>(access.disputes(file), "id", paging.page())
}

fn decide_dispute(lawyer: Lawyer, edit tx: Tx, id: Int, dispute_id: Int, new: NewOutcome) {
  file = access.open_any_file(edit tx, lawyer, id)
  found = error.found(
    tx.one<Dispute>(
      "select * from {access.disputes(file)} where id = {dispute_id} and voided_at is null"
    )
  )
  check_date(new.decided_on)
  error.check(new.conceded <= found.amount, "That's more than was disputed.", code: "over_conceded")
  if found.outcome is not none {
    fail error.conflict("That dispute has already been decided.", code: "already_decided")
  }

  _ = papers.change(edit tx, file, lawyer.account_id, :decide_dispute(dispute_id, new))
}

fn void_dispute(lawyer: Lawyer, edit tx: Tx, id: Int, dispute_id: Int) {
  file = access.open_any_file(edit tx, lawyer, id)
  _ = papers.change(edit tx, file, lawyer.account_id, :void_dispute(dispute_id))
}
