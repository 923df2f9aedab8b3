// A challenge to one of a notice's deductions, as a lawyer enters it.
import json { Json }
import sql { Row }
import time { Date }
import ./fields { Label }
import ./money { Amount }
import ./notice { Concession }

pub type DisputedAmount = Amount where it > 0, "must be above 0"

pub data NewDispute is Json {
  notice_id: Int,
  deduction: Int,
  amount: DisputedAmount,
  grounds: Label,
}

pub data NewOutcome is Json { decided_on: Date, conceded: Amount }

pub data Outcome is Json { decided_on: Date, conceded: Amount, entered_by: Int, entered_at: Moment }

pub data Dispute is Json, Row {
  id: Int,
  notice_id: Int,
  deduction: Int,  // its place in the notice, from 0
  amount: Amount,
  grounds: Text,
  entered_by: Int,
  entered_at: Moment,
  outcome: json.AsText<Outcome>? = none,  // It's open until it has one.
  voided_by: Int? = none,
  voided_at: Moment? = none,
}

// What it has won, or may still win. No other dispute can have that part of the deduction.
fn Dispute.most_won(self) -> Amount { @outcome?.value.conceded else @amount }

// Whether the other disputes leave enough of the deduction for the new one.
pub fn has_room(deducted: Amount, disputes: [Dispute], new: NewDispute) -> Bool {
  taken = disputes.sum(other => {
    is_same = other.notice_id == new.notice_id and other.deduction == new.deduction
    if is_same { other.most_won().units } else { 0 }
  })

  taken + new.amount.units <= deducted.units
}

// ## What's conceded

// Only an outcome concedes anything, and only of its dispute's deduction.
pub spec fn conceded_so_far(disputes: [Dispute]) -> [Concession] {
  disputes.map(dispute => Concession {
    notice_id: dispute.notice_id,
    deduction: dispute.deduction,
    cents: if dispute.outcome is some(outcome) { outcome.value.conceded.units } else { 0 },
  })
}

pub fn concessions(disputes: [Dispute]) -> List<Concession> {
  claim result == conceded_so_far(disputes)

  disputes.map(dispute => dispute.concession(dispute.outcome?.value.conceded else 0))
}

// As if every open dispute were conceded in full.
pub fn concessions_if_won(disputes: [Dispute]) -> List<Concession> {
  disputes.map(dispute => dispute.concession(dispute.most_won()))
}

fn Dispute.concession(self, amount: Amount) -> Concession {
  Concession { notice_id: @notice_id, deduction: @deduction, cents: amount.units }
}
