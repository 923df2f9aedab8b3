// What to ask the agency for, in items that each stand alone.
import json { Json }
import ./access { Client }
import ./calendar { Month, Span, month_count }
import ./division { Credit, Share, is_allowed, is_valid, owed }
import ./groups { are_apart, is_ascending, linked_months }
import ./ledger { Ledger }
import ./money { Money }
import ./notice { Line }
import ./shortfall { owed_in, shortfall }
import ./statement { MonthOwed }

pub data Demand is Json { client: Client, total: Money, items: List<Item> }

// One month, or several that share a payment. `owed` is their awards less their credits, so it's
// certain even if nobody can say which of the months is short.
pub data Item is Json {
  months: List<MonthOwed>,
  awarded: Money,
  credits: List<CreditLine>,
  owed: Money,
}

pub data CreditLine is Json {
  notice_id: Int,
  reference: Text,
  months: Span,
  amount: Money,
  deducted_for: Text?,
}

spec fn months_of(item: Item) -> [Int] { item.months.map(entry => calendar.number(entry.month)) }

// Every month of the first comes before those of the second, and they list no credit in common.
spec fn are_separate(first: Item, second: Item) -> Bool {
  (every earlier in months_of(first) {
    every later in months_of(second) { earlier < later }
  }) and every line in first.credits { not second.credits.has(line) }
}

pub fn Demand.new(client: Client, ledger: Ledger) -> Demand {
  spec due = ledger.arrears.due
  spec credits = ledger.arrears.credits

  claim result.client == client and result.total.units == ledger.arrears.outstanding
  claim result.items.sum(item => item.owed) == result.total

  // No month, payment or deduction is in two items, and no item has a month twice.
  claim every j, item in result.items {
    every i in 0..j { are_separate(result.items[i], item) }
  }

  claim every item in result.items { is_ascending(months_of(item)) }

  // Each month that a valid division leaves short is in an item.
  claim every shares: List<Share> {
    every month in 0..month_count {
      if is_valid(due, credits, shares) and owed(due, shares, month) > 0 {
        any item in result.items { months_of(item).has(month) }
      }
    }
  }

  linked = linked_months(ledger.arrears)
  items = linked.map(months => Item(ledger, months))
  prove every at, item in items {
    months_of(item) == linked[at] and lists_credits(ledger, item, linked[at])
  }

  prove every j, item in items {
    every i in 0..j { are_separate(items[i], item) }
  } by {
    apart_items(ledger, items[i], linked[i], item, linked[j])
  }

  prove every month in 0..month_count {
    if ledger.arrears.may_be_short[month] {
      any item in items { months_of(item).has(month) }
    }
  }

  total = Money.units(ledger.arrears.outstanding)
  if items.sum(item => item.owed) != total { panic("a demand's items add up to its total") }
  Demand { client, total, items }
}

fn Item.new(ledger: Ledger, months: [Month]) -> Item {
  claim months_of(result) == months
  claim every at, month in months { result.months[at] == MonthOwed(ledger, month) }
  claim lists_credits(ledger, result, months)

  // No division leaves these months less short than we demand.
  claim every shares: List<Share> {
    if is_allowed(ledger.arrears.due, ledger.arrears.credits, shares) {
      owed_in(ledger.arrears.due, shares, choose(months)) >= result.owed.units
    }
  }

  arrears = ledger.arrears
  Item {
    months: months.map(month => MonthOwed(ledger, month)),
    awarded: Money.units(months.sum(month => arrears.due[month])),
    credits: ledger.lines.filter(line => counts_toward(line, months)).map(line => CreditLine(line)),
    owed: Money.units(shortfall(arrears.due, arrears.credits, choose(months))),
  }
}

// The item lists each payment and deduction that could count toward its months, once.
spec fn lists_credits(ledger: Ledger, item: Item, months: [Month]) -> Bool {
  usable = ledger.lines.filter(line => could_pay(line.credit, months))
  item.credits.size == usable.size
    and every at, listed in item.credits { shows(listed, usable[at]) }
}

spec fn could_pay(credit: Credit, months: [Month]) -> Bool {
  credit.cents > 0 and any month in months { credit.months.first <= month <= credit.months.last }
}

spec fn shows(listed: CreditLine, line: Line) -> Bool {
  listed.notice_id == line.notice_id
    and listed.reference == line.reference
    and listed.deducted_for == line.deducted_for
    and listed.months == line.credit.months
    and listed.amount.units == line.credit.cents
}

fn choose(months: [Month]) -> List<Bool> {
  claim result.size == month_count
  claim every month, is_chosen in result { is_chosen == months.has(month) }

  List.filled_by(month_count, month => months.has(month))
}

fn counts_toward(line: Line, months: [Month]) -> Bool {
  claim result == could_pay(line.credit, months)

  line.credit.cents > 0 and months.any(month => line.credit.months.covers(month))
}

fn CreditLine.new(line: Line) -> CreditLine {
  CreditLine {
    notice_id: line.notice_id,
    reference: line.reference,
    months: line.credit.months,
    amount: Money.units(line.credit.cents),
    deducted_for: line.deducted_for,
  }
}

// ## The proof

proof fn apart_items(ledger: Ledger, first: Item, firsts: [Month], second: Item, seconds: [Month]) {
  require months_of(first) == firsts, lists_credits(ledger, first, firsts)
  require months_of(second) == seconds, lists_credits(ledger, second, seconds)
  require every earlier in firsts {
    every later in seconds { are_apart(ledger.arrears.credits, earlier, later) }
  }

  claim are_separate(first, second)

  filter_is(ledger.lines, line => could_pay(line.credit, firsts))
  filter_is(ledger.lines, line => could_pay(line.credit, seconds))
  prove every line in ledger.lines {
    not (could_pay(line.credit, firsts) and could_pay(line.credit, seconds))
  }
}
