// A challenge to one of a notice's deductions, as a lawyer enters it.
import json { Json }
import sql { Row }
import time { Date }
import ./fields { Label }
import ./money { Amount }

pub type DisputedAmount = Amount where it > 0, "must be above 0"

pub data NewDispute is Json {
  notice_id: Int,
  deduction: Int,
  amount: DisputedAmount,
  grounds: Label,
}

pub data NewOutcome is Json { decided_on: Date, conceded: Amount }

pub data Outcome is Json { decided_on: Date, conceded: Amount, entered_by: Int, entered_at: Moment }

pub data Dispute is Json, Row {
  id: Int,
  notice_id: Int,
  deduction: Int,  // its place in the notice, from 0
  amount: Amount,
  grounds: Text,
  entered_by: Int,
  entered_at: Moment,
  outcome: json.AsText<Outcome>? = none,  // It's open until it has one.
  voided_by: Int? = none,
  voided_at: Moment? = none,
}

// What it has won, or may still win. No other dispute can have that part of the deduction.
fn Dispute.most_won(self) -> Amount { @outcome?.value.conceded else @amount }

// Whether the other disputes leave enough of the deduction for the new one.
pub fn has_room(deducted: Amount, disputes: [Dispute], new: NewDispute) -> Bool {
  taken = disputes.sum(other => {
    is_same = other.notice_id == new.notice_id and other.deduction == new.deduction
    if is_same { other.most_won().units } else { 0 }
  })

  taken + new.amount.units <= deducted.units
}
