// Reads and changes a client's stored awards, notices and disputes. The ranking reads a summary of
// them from the client's row, so every change ends by saving that again.
//
// Each case of `Change` has one function here, which makes all of its checks and then its one
// write. The checks are in the order that NOTES.md gives their refusals. A new kind of entry needs
// a case and such a function for each thing that can be done to it, and a handler in src/entries.
import error
import json
import sql
import time { Date }
import server/db { Tx }
import server/row
import ./access { File }
import ./award { Award, NewAward }
import ./calendar { Span }
import ./dispute { Dispute, NewDispute, NewOutcome, Outcome }
import ./fields { Added }
import ./ledger { Ledger, Papers }
import ./money { Money }
import ./notice { NewNotice, Notice }

pub fn read(edit tx: Tx, file: File) -> Papers {
  Papers {
    awards: tx.all<Award>("select * from {access.awards(file)} where voided_at is null"),
    notices: tx.all<Notice>(
      "select * from {access.notices(file)} where voided_at is null order by id"
    ),
    disputes: read_disputes(edit tx, file),
  }
}

fn read_disputes(edit tx: Tx, file: File) -> List<Dispute> {
  tx.all<Dispute>("select * from {access.disputes(file)} where voided_at is null order by id")
}

pub type Change =
  | add_award(NewAward)
  | void_award(Int)
  | add_notice(NewNotice)
  | void_notice(Int)
  | add_dispute(NewDispute)
  | decide_dispute(id: Int, outcome: NewOutcome)
  | void_dispute(Int)

// The only way to write an award, a notice or a dispute. Returns the entry that it wrote.
pub fn change(edit tx: Tx, file: File, account_id: Int, wanted: Change) -> Added {
  claim if succeeds { write(_, file, account_id, wanted) returned _ }

  // Each write is followed by saving a summary of the papers as they're read after it.
  claim if succeeds {
    after write(_, _, _, _) returned _ { read(_, file) returned _ }
  }

  claim if succeeds {
    after read(_, _) returned _ { save_summary(_, file, _, _, _) returned _ }
  }

  claim before save_summary(_, _, cents, at_stake, months) {
    last read(_, file) returned found
      and cents == Ledger(found).arrears.best.outstanding
      and at_stake == Ledger(found).at_stake
      and months == Ledger(found).months_without_award
  }

  entry = write(edit tx, file, account_id, wanted)
  ledger = Ledger(read(edit tx, file))
  save_summary(
    edit tx,
    file,
    ledger.arrears.best.outstanding,
    ledger.at_stake,
    ledger.months_without_award,
  )
  entry
}

fn write(edit tx: Tx, file: File, account_id: Int, wanted: Change) -> Added {
  match wanted {
    :add_award(new) => add_award(edit tx, file, account_id, new)
    :void_award(id) => void_award(edit tx, file, account_id, id)
    :add_notice(new) => add_notice(edit tx, file, account_id, new)
    :void_notice(id) => void_notice(edit tx, file, account_id, id)
    :add_dispute(new) => add_dispute(edit tx, file, account_id, new)
    :decide_dispute(id, new) => decide_dispute(edit tx, file, account_id, id, new)
    :void_dispute(id) => void_dispute(edit tx, file, account_id, id)
  }
}

fn save_summary(edit tx: Tx, file: File, cents: Int, at_stake: Int, months_without_award: [Span]) {
  tx.must_change("""
    update {access.client_row(file)}
    set outstanding = {Money.units(cents)}, at_stake = {Money.units(at_stake)},
      months_without_award = {months_without_award}::text[]
    """)
}

// ## Awards

const max_awards = 100  // for each client

fn add_award(edit tx: Tx, file: File, account_id: Int, new: NewAward) -> Added {
  claim if succeeds { award.first_clash(_, new) returned none }

  check_date(new.decided_on)
  this_month = today().year_month()
  error.check(
    new.periods.all(period => calendar.year_month(period.months.last) <= this_month),
    "A month that hasn't begun can't be in arrears.",
    code: "future_month",
  )

  awards = access.writable_awards(file)
  if count_unvoided(edit tx, awards) >= max_awards {
    fail error.conflict("This client has too many awards.", code: "too_many_awards")
  }

  same_day = tx.all<Award>(
    "select * from {awards} where voided_at is null and decided_on = {new.decided_on}"
  )
  if award.first_clash(same_day, new) is some(id) {
    fail error.conflict(
      "Award {id} was decided on the same day, and names one or more of these months.",
      code: "same_day_award",
    )
  }

  row.required(tx.execute_one<Added>("""
    insert into {awards} (reference, decided_on, periods, entered_by)
    values ({new.reference}, {new.decided_on}, {json.AsText(new.periods)}, {account_id})
    returning id
    """))
}

fn void_award(edit tx: Tx, file: File, account_id: Int, id: Int) -> Added {
  void(edit tx, access.writable_awards(file), account_id, id)
}

// ## Notices

const max_notices = 2000  // for each client

fn add_notice(edit tx: Tx, file: File, account_id: Int, new: NewNotice) -> Added {
  claim if succeeds { notice.first_repeated(_, new) returned none }

  check_date(new.issued_on)
  deductions = new.deductions_to_save()
  error.check(
    notice.are_within(deductions, new.months),
    "A deduction names a month that its notice doesn't cover.",
    code: "deduction_outside_notice",
  )

  notices = access.writable_notices(file)
  if count_unvoided(edit tx, notices) >= max_notices {
    fail error.conflict("This client has too many notices.", code: "too_many_notices")
  }

  on_file = tx.all<notice.ReferenceOnFile>(
    "select id, reference, reference_key from {notices} where voided_at is null"
  )
  if notice.first_repeated(on_file, new) is some(id) {
    fail error.conflict(
      "Notice {id} reads the same. If this really is another notice, add a letter to its reference.",
      code: "duplicate_notice",
    )
  }

  // A conflict can only be with a notice that's arriving at once, and then Postgres has us run
  // again.
  row.required(tx.execute_one<Added>("""
    insert into {notices} (reference, reference_key, issued_on, months, paid, deductions, entered_by)
    values ({new.reference}, {new.reference_key()}, {new.issued_on}, {new.months},
      {new.paid}, {json.AsText(deductions)}, {account_id})
    on conflict (reference_key) where voided_at is null do nothing returning id
    """))
}

// A corrected notice has a new id, so its disputes and their concessions wouldn't follow it.
fn void_notice(edit tx: Tx, file: File, account_id: Int, id: Int) -> Added {
  if read_disputes(edit tx, file).any(found => found.notice_id == id) {
    fail error.conflict("Void that notice's disputes first.", code: "notice_disputed")
  }

  void(edit tx, access.writable_notices(file), account_id, id)
}

// ## Disputes

const max_disputes = 200  // for each client

fn add_dispute(edit tx: Tx, file: File, account_id: Int, new: NewDispute) -> Added {
  claim if succeeds { dispute.has_room(_, _, new) returned true }
  claim if succeeds { dispute.first_repeated(_, new) returned none }

  paper = error.found(
    tx.one<Notice>(
      "select * from {access.notices(file)} where id = {new.notice_id} and voided_at is null"
    )
  )
  deducted = error.found(paper.deductions.value.get(new.deduction)?.amount)
  on_file = read_disputes(edit tx, file)
  if not dispute.has_room(deducted, on_file, new) {
    fail error.conflict(
      "That's more than is left to dispute of the deduction.",
      code: "over_disputed",
    )
  }

  if on_file.size >= max_disputes {
    fail error.conflict("This client has too many disputes.", code: "too_many_disputes")
  }

  if dispute.first_repeated(on_file, new) is some(id) {
    fail error.conflict(
      "Dispute {id} is for the same amount of that deduction, on the same grounds.",
      code: "duplicate_dispute",
    )
  }

  row.required(tx.execute_one<Added>("""
    insert into {access.writable_disputes(file)} (notice_id, deduction, amount, grounds, entered_by)
    values ({new.notice_id}, {new.deduction}, {new.amount}, {new.grounds}, {account_id})
    returning id
    """))
}

fn decide_dispute(edit tx: Tx, file: File, account_id: Int, id: Int, new: NewOutcome) -> Added {
  found = error.found(
    tx.one<Dispute>("select * from {access.disputes(file)} where id = {id} and voided_at is null")
  )
  check_date(new.decided_on)
  error.check(new.conceded <= found.amount, "That's more than was disputed.", code: "over_conceded")
  if found.outcome is not none {
    fail error.conflict("That dispute has already been decided.", code: "already_decided")
  }

  outcome = Outcome {
    decided_on: new.decided_on,
    conceded: new.conceded,
    entered_by: account_id,
    entered_at: Clock.now(),
  }

  row.required(tx.execute_one<Added>("""
    update {access.writable_disputes(file)} set outcome = {json.AsText(outcome)}
    where id = {id} returning id
    """))
}

fn void_dispute(edit tx: Tx, file: File, account_id: Int, id: Int) -> Added {
  void(edit tx, access.writable_disputes(file), account_id, id)
}

// ## Steps that the changes share

// The latest date that it is anywhere, since the clinic's time zone isn't known.
fn today() -> Date { time.date(Clock.now() + 14h) }

// Awards apply in the order of their dates, so a mistyped year could undo a revision.
fn check_date(date: Date) {
  error.check(
    calendar.first_year <= date.year and date <= today(),
    "The date has to be from 1950 to today.",
    code: "impossible_date",
  )
}

fn count_unvoided<T: sql.Named>(edit tx: Tx, entries: sql.Writable<T>) -> Int {
  row.required(tx.one<Int>("select count(*) from {entries} where voided_at is null"))
}

// Fails with 404 if there's no such entry, or it's already voided.
fn void<T: sql.Named>(edit tx: Tx, entries: sql.Writable<T>, account_id: Int, id: Int) -> Added {
  error.found(tx.execute_one<Added>("""
    update {entries} set voided_by = {account_id}, voided_at = now()
    where id = {id} and voided_at is null returning id
    """))
}
