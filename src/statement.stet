// Where a client stands, month by month.
import json { Json }
import time { YearMonth }
import ./access { Client }
import ./calendar { Month, Span, month_count }
import ./division { Share, can_leave, is_allowed, is_valid, owed }
import ./ledger { Ledger }
import ./money { Money }

pub data Statement is Json {
  client: Client,
  awarded: Money,
  paid: Money,
  deducted: Money,  // less what's conceded
  conceded: Money,
  unapplied: Money,
  outstanding: Money,
  at_stake: Money,
  months: List<MonthOwed>,
  months_without_award: List<Span>,
}

pub type Status = settled | uncertain | certainly_underpaid

pub data MonthOwed is Json {
  month: YearMonth,
  award_id: Int,
  awarded: Money,
  least_owed: Money,
  most_owed: Money,
  status: Status,
}

pub fn Statement.new(client: Client, ledger: Ledger) -> Statement {
  spec awarded = range_list(0, month_count).filter(month => ledger.in_force[month] is not none)

  // It has every month that an award names, once and in order, and no other.
  claim result.months.map(entry => calendar.number(entry.month)) == awarded
  claim every at, entry in result.months { entry == MonthOwed(ledger, awarded[at]) }

  claim result.client == client and result.outstanding.units == ledger.arrears.best.outstanding
  claim result.awarded.units == result.months.sum(entry => entry.awarded.units)
  claim result.paid.units
    == ledger.lines.filter(line => line.deducted_for is none).sum(line => line.credit.cents)
  claim result.deducted.units
    == ledger.lines.filter(line => line.deducted_for is not none).sum(line => line.credit.cents)
  claim result.outstanding.units
    == result.awarded.units - (result.paid.units + result.deducted.units - result.unapplied.units)
  claim result.conceded.units == ledger.conceded and result.at_stake.units == ledger.at_stake
  claim result.months_without_award == ledger.months_without_award

  arrears = ledger.arrears
  paid = ledger.lines.sum(line => if line.deducted_for is none { line.credit.cents } else { 0 })
  all_months = List.filled_by(month_count, month => month)
  prove all_months == range_list(0, month_count)
  awarded_months = all_months.filter(month => ledger.in_force[month] is not none)
  prove awarded_months == awarded
  prove arrears.credits.sum(credit => credit.cents) == ledger.lines.sum(line => line.credit.cents)
  proof filter_sum(ledger.lines, line => line.deducted_for is not none, line => line.credit.cents)
  proof filter_sum(ledger.lines, line => line.deducted_for is none, line => line.credit.cents)
  Statement {
    client,
    awarded: Money.units(arrears.due.sum()),
    paid: Money.units(paid),
    deducted: Money.units(arrears.credits.sum(credit => credit.cents) - paid),
    conceded: Money.units(ledger.conceded),
    unapplied: Money.units(arrears.unapplied()),
    outstanding: Money.units(arrears.best.outstanding),
    at_stake: Money.units(ledger.at_stake),
    months: awarded_months.map(month => MonthOwed(ledger, month)),
    months_without_award: ledger.months_without_award,
  }
}

// The month has to have an award.
pub fn MonthOwed.new(ledger: Ledger, month: Month) -> MonthOwed {
  spec due = ledger.arrears.due
  spec credits = ledger.arrears.credits

  claim calendar.number(result.month) == month and result.awarded.units == due[month]
  claim ledger.in_force[month]?.award_id == result.award_id

  // No valid division leaves less or more owed than we show.
  claim every shares: List<Share> {
    if is_valid(due, credits, shares) {
      result.least_owed.units <= owed(due, shares, month) <= result.most_owed.units
    }
  }

  // One leaves the least that we show, and one leaves the most.
  claim can_leave(due, credits, month, result.least_owed.units)
  claim can_leave(due, credits, month, result.most_owed.units)

  // We call a month certainly underpaid unless a valid division covers it, and settled unless one
  // leaves it short.
  claim result.status is :certainly_underpaid or can_leave(due, credits, month, 0)
  claim result.status is :settled or result.most_owed.units > 0

  // No division could cover a month that we call certainly underpaid.
  claim every shares: List<Share> {
    if result.status is :certainly_underpaid and is_allowed(due, credits, shares) {
      owed(due, shares, month) > 0
    }
  }

  // Every valid division covers a month that we call settled.
  claim every shares: List<Share> {
    if result.status is :settled and is_valid(due, credits, shares) {
      owed(due, shares, month) == 0
    }
  }

  arrears = ledger.arrears
  grant = ledger.in_force[month] else panic("the month has an award")
  (least, most) = (arrears.least_owed(month), arrears.most_owed(month))
  MonthOwed {
    month: calendar.year_month(month),
    award_id: grant.award_id,
    awarded: Money.units(grant.cents),
    least_owed: Money.units(least),
    most_owed: Money.units(most),
    status: if least > 0 { :certainly_underpaid } else if most > 0 { :uncertain } else { :settled },
  }
}
