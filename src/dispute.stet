// A challenge to one of a notice's deductions, as a lawyer enters it.
import format
import json { Json }
import sql { Row }
import time { Date }
import ./calendar { Span }
import ./fields { Label }
import ./money { Amount }
import ./notice { Concession, Notice }
import ./spelling

pub type DisputedAmount = Amount where it > 0, "must be above 0"

pub data NewDispute is Json {
  notice_id: Int,
  deduction: Int,
  amount: DisputedAmount,
  grounds: Label,
}

pub data NewOutcome is Json { decided_on: Date, conceded: Amount }

pub data Outcome is Json { decided_on: Date, conceded: Amount, entered_by: Int, entered_at: Moment }

pub data Dispute is Json, Row {
  id: Int,
  notice_id: Int,
  deduction: Int,  // its place in the notice, from 0
  amount: Amount,
  grounds: Text,
  entered_by: Int,
  entered_at: Moment,
  outcome: json.AsText<Outcome>? = none,  // It's open until it has one.
  voided_by: Int? = none,
  voided_at: Moment? = none,
}

// What it has won, or may still win. No other dispute can have that part of the deduction.
fn Dispute.most_won(self) -> Amount { @outcome?.value.conceded else @amount }

// A deduction's open amounts, plus what's been conceded of it.
pub spec fn open_and_conceded(disputes: [Dispute], notice_id: Int, deduction: Int) -> Int {
  notice.given_up(conceded_if_won(disputes), notice_id, deduction)
}

// Whether the other disputes leave enough of the deduction for the new one.
pub fn has_room(deducted: Amount, disputes: [Dispute], new: NewDispute) -> Bool {
  claim result
    == (open_and_conceded(disputes, new.notice_id, new.deduction) + new.amount.units
      <= deducted.units)

  taken = disputes.sum(other => {
    is_same = other.notice_id == new.notice_id and other.deduction == new.deduction
    if is_same { other.most_won().units } else { 0 }
  })

  taken + new.amount.units <= deducted.units
}

// Returns the lowest id of the disputes that the new one repeats. One that was lost may be raised
// again, since it concedes nothing that could be demanded twice.
pub fn first_repeated(disputes: [Dispute], new: NewDispute) -> Int? {
  claim every other in disputes {
    if is_in_force_for(other, new)
        and spelling.as_read(other.grounds) == spelling.as_read(new.grounds) {
      result is some(id) and id <= other.id
    }
  }

  claim if result is some(id) {
    any other in disputes {
      other.id == id
        and is_in_force_for(other, new)
        and spelling.as_read(other.grounds) == spelling.as_read(new.grounds)
    }
  }

  grounds = spelling.as_read(new.grounds)
  disputes
    .filter(other => {
      (other.notice_id, other.deduction, other.amount) == (new.notice_id, new.deduction, new.amount)
        and other.most_won() > 0
        and spelling.as_read(other.grounds) == grounds
    })
    .map(other => other.id)
    .min()
}

// It's for the same amount of the same deduction, and is open or won more than 0.
spec fn is_in_force_for(dispute: Dispute, new: NewDispute) -> Bool {
  dispute.notice_id == new.notice_id
    and dispute.deduction == new.deduction
    and dispute.amount.units == new.amount.units
    and if dispute.outcome is some(outcome) { outcome.value.conceded.units > 0 } else { true }
}

// ## What's conceded

// Only an outcome concedes anything, and only of its dispute's deduction.
pub spec fn conceded_so_far(disputes: [Dispute]) -> [Concession] {
  disputes.map(dispute => Concession {
    notice_id: dispute.notice_id,
    deduction: dispute.deduction,
    cents: if dispute.outcome is some(outcome) { outcome.value.conceded.units } else { 0 },
  })
}

pub fn concessions(disputes: [Dispute]) -> List<Concession> {
  claim result == conceded_so_far(disputes)

  disputes.map(dispute => dispute.concession(dispute.outcome?.value.conceded else 0))
}

// As if every open dispute were conceded in full.
pub spec fn conceded_if_won(disputes: [Dispute]) -> [Concession] {
  disputes.map(dispute => Concession {
    notice_id: dispute.notice_id,
    deduction: dispute.deduction,
    cents: if dispute.outcome is some(outcome) {
      outcome.value.conceded.units
    } else {
      dispute.amount.units
    },
  })
}

pub fn concessions_if_won(disputes: [Dispute]) -> List<Concession> {
  claim result == conceded_if_won(disputes)

  disputes.map(dispute => dispute.concession(dispute.most_won()))
}

fn Dispute.concession(self, amount: Amount) -> Concession {
  Concession { notice_id: @notice_id, deduction: @deduction, cents: amount.units }
}

// ## In a demand

// A dispute, with its deduction described as a credit is.
pub data DisputeLine is Json {
  dispute: format.Flat<Dispute>,
  reference: Text,
  months: Span,
  deducted_for: Text,
}

pub spec fn shows(line: DisputeLine, dispute: Dispute, notices: [Notice]) -> Bool {
  line.dispute.value == dispute and any paper in notices {
    paper.id == dispute.notice_id
      and paper.deductions.value.get(dispute.deduction) is some(deduction)
      and line.reference == paper.reference
      and line.months == (deduction.months else paper.months)
      and line.deducted_for == deduction.reason
  }
}

pub fn DisputeLine.new(dispute: Dispute, notices: [Notice]) -> DisputeLine {
  claim shows(result, dispute, notices)

  paper = notices.first_where(other => other.id == dispute.notice_id)
    else panic("a disputed notice can't be voided")
  deduction = paper.deductions.value[dispute.deduction]
  DisputeLine {
    dispute: format.Flat(dispute),
    reference: paper.reference,
    months: deduction.months else paper.months,
    deducted_for: deduction.reason,
  }
}
