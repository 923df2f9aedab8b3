// A challenge to one of a notice's deductions, as a lawyer enters it.
import json { Json }
import sql { Row }
import ./fields { Label }
import ./money { Amount }

pub type DisputedAmount = Amount where it > 0, "must be above 0"

pub data NewDispute is Json {
  notice_id: Int,
  deduction: Int,
  amount: DisputedAmount,
  grounds: Label,
}

pub data Dispute is Json, Row {
  id: Int,
  notice_id: Int,
  deduction: Int,  // its place in the notice, from 0
  amount: Amount,
  grounds: Text,
  entered_by: Int,
  entered_at: Moment,
  voided_by: Int? = none,
  voided_at: Moment? = none,
}

// Whether the other disputes leave enough of the deduction for the new one.
pub fn has_room(deducted: Amount, disputes: [Dispute], new: NewDispute) -> Bool {
  taken = disputes.sum(other => {
    is_same = other.notice_id == new.notice_id and other.deduction == new.deduction
    if is_same { other.amount.units } else { 0 }
  })

  taken + new.amount.units <= deducted.units
}
