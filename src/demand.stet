// What to ask the agency for, in items that each stand alone.
import json { Json }
import ./access { Client }
import ./arrears { Arrears }
import ./calendar { Month, Span, month_count }
import ./division { Share, is_allowed }
import ./ledger { Ledger }
import ./money { Money }
import ./notice { Line }
import ./shortfall { owed_in, shortfall }
import ./statement { MonthOwed }

pub data Demand is Json { client: Client, total: Money, items: List<Item> }

// One month, or several that share a payment. `owed` is their awards less their credits, so it's
// certain even if nobody can say which of the months is short.
pub data Item is Json {
  months: List<MonthOwed>,
  awarded: Money,
  credits: List<CreditLine>,
  owed: Money,
}

pub data CreditLine is Json {
  notice_id: Int,
  reference: Text,
  months: Span,
  amount: Money,
  deducted_for: Text?,
}

pub fn Demand.new(client: Client, ledger: Ledger) -> Demand {
  claim result.total.units == ledger.arrears.outstanding
  claim result.items.sum(item => item.owed) == result.total

  items = linked_months(ledger.arrears).map(months => Item(ledger, months))
  total = Money.units(ledger.arrears.outstanding)
  if items.sum(item => item.owed) != total { panic("a demand's items add up to its total") }
  Demand { client, total, items }
}

fn Item.new(ledger: Ledger, months: [Month]) -> Item {
  claim result.months.size == months.size
  claim every at, month in months { result.months[at].month == calendar.year_month(month) }

  // No division leaves these months less short than we demand.
  claim every shares: List<Share> {
    if is_allowed(ledger.arrears.due, ledger.arrears.credits, shares) {
      owed_in(ledger.arrears.due, shares, choose(months)) >= result.owed.units
    }
  }

  arrears = ledger.arrears
  Item {
    months: months.map(month => MonthOwed(ledger, month)),
    awarded: Money.units(months.sum(month => arrears.due[month])),
    credits: ledger.lines.filter(line => counts_toward(line, months)).map(line => CreditLine(line)),
    owed: Money.units(shortfall(arrears.due, arrears.credits, choose(months))),
  }
}

fn choose(months: [Month]) -> List<Bool> {
  claim result.size == month_count
  claim every month, is_chosen in result { is_chosen == months.has(month) }

  List.filled_by(month_count, month => months.has(month))
}

fn counts_toward(line: Line, months: [Month]) -> Bool {
  line.credit.cents > 0 and months.any(month => line.credit.months.covers(month))
}

fn CreditLine.new(line: Line) -> CreditLine {
  CreditLine {
    notice_id: line.notice_id,
    reference: line.reference,
    months: line.credit.months,
    amount: Money.units(line.credit.cents),
    deducted_for: line.deducted_for,
  }
}

// Splits the months that may be short into the smallest groups that share no credit.
fn linked_months(arrears: Arrears) -> List<List<Month>> {
  var groups = List<List<Month>>()
  for month in 0..month_count {
    if not arrears.may_be_short[month] { continue }

    if edit groups.last() is some(group) and share_a_credit(arrears, group[group.size - 1], month) {
      group.push(month)
    } else {
      groups.push([month])
    }
  }

  groups
}

fn share_a_credit(arrears: Arrears, one: Month, other: Month) -> Bool {
  arrears.credits.any(
    credit => credit.cents > 0 and credit.months.covers(one) and credit.months.covers(other)
  )
}
