// What to ask the agency for, in items that each stand alone. The claims here are what a demand
// promises. The steps that prove them are in src/demand_item.stet and src/groups.stet.
import json { Json }
import ./access { Client }
import ./calendar { Span, month_count }
import ./demand_item {
  CreditLine, Item, adds_up, are_items_of, are_separate, deductions_outside, left_owed,
  lists_credits, months_of, shows,
}
import ./dispute { DisputeLine }
import ./division { Share, cut_to, is_allowed, is_least_owed, is_valid, owed }
import ./groups { is_ascending, is_split, lie_in, linked_months }
import ./ledger { Ledger }
import ./money { Money }
import ./notice { Line }
import ./split_item { SplitItem, describes, lists_splits, split_items }
import ./statement { MonthOwed, Statement }

pub data Demand is Json {
  client: Client,
  months: Span? = none,  // those that were asked for, unless it's the whole demand
  total: Money,
  items: List<Item>,
  split_items: List<SplitItem>? = none,  // only in a demand for some months
  other_deductions: List<CreditLine>,    // those in no item, which the lawyer may still dispute
  disputes: List<DisputeLine>,
  conceded: Money,
  at_stake: Money,
  unapplied: Money,
  months_without_award: List<Span>,
}

// If `asked` is given, the total and the items are for those months alone.
pub fn Demand.new(client: Client, ledger: Ledger, asked: Span? = none) -> Demand {
  spec due = ledger.arrears.due
  spec asked_due = if asked is some(months) { cut_to(due, months) } else { due }
  spec credits = ledger.arrears.credits

  claim result.client == client and result.months == asked
  claim if asked is none { result.total.units == ledger.arrears.best.outstanding }
  claim result.items.sum(item => item.owed.units) == result.total.units

  // For some months, we demand nothing that the agency may have paid, and leave out nothing that it
  // certainly owes.
  claim if asked is some(months) { is_least_owed(due, credits, months, result.total.units) }

  // No item has any other month.
  claim if asked is some(months) {
    every item in result.items {
      every month in months_of(item) { months.first <= month <= months.last }
    }
  }

  // Every division leaves an item's months at least as short as we demand. A valid one among the
  // months that were asked for leaves exactly that.
  claim every item in result.items {
    every shares: List<Share> {
      if is_allowed(due, credits, shares) { left_owed(due, shares, item) >= item.owed.units }
    }
  }

  claim every item in result.items {
    every shares: List<Share> {
      if is_valid(asked_due, credits, shares) { left_owed(due, shares, item) == item.owed.units }
    }
  }

  // That amount can be checked from the item alone, whose months are as the statement shows them.
  claim every item in result.items {
    adds_up(item) and lists_credits(ledger, item, months_of(item))
  }

  claim every item in result.items {
    every entry in item.months {
      any month in 0..month_count { entry == MonthOwed(ledger, month) }
    }
  }

  // No month, payment or deduction is in two items, and no item has a month twice.
  claim every j, item in result.items {
    every i in 0..j { are_separate(result.items[i], item) }
  }

  claim every item in result.items { is_ascending(months_of(item)) }

  // Each month that was asked for, and that such a division leaves short, is in an item.
  claim every shares: List<Share> {
    every month in 0..month_count {
      if is_valid(asked_due, credits, shares) and owed(asked_due, shares, month) > 0 {
        any item in result.items { months_of(item).has(month) }
      }
    }
  }

  // The lawyer is shown each deduction, whatever is left owed for its months.
  claim every line in ledger.lines {
    if line.deducted_for is not none { lists(result, line) }
  }

  // The lawyer is given the statement's warnings.
  claim result.unapplied == Statement(client, ledger).unapplied
  claim result.months_without_award == Statement(client, ledger).months_without_award

  // It lists the disputes, and agrees with the statement on what they're worth.
  claim result.disputes == ledger.disputes
  claim result.conceded == Statement(client, ledger).conceded
  claim result.at_stake == Statement(client, ledger).at_stake

  // The whole demand has an item for each group of months, and one for some months lists the groups
  // that it splits. The rules below, which compare the two, rest on this.
  claim if asked is some(months) {
    result.split_items is some(list)
      and lists_splits(list, ledger.arrears, linked_months(ledger.arrears), months)
  } else {
    result.split_items is none
      and are_items_of(result.items, ledger.arrears, linked_months(ledger.arrears))
  }

  arrears = if asked is some(months) { ledger.arrears.within(months) } else { ledger.arrears }
  linked = linked_months(arrears)
  items = linked.map(months => Item(ledger, months))
  prove arrears.due == asked_due and arrears.credits == credits
  proof demand_item.items_stand_alone(ledger, arrears, linked, items)

  Demand {
    client,
    months: asked,
    total: Money.units(arrears.best.outstanding),
    items,
    split_items: asked.map(months => split_items(ledger.arrears, months)),
    other_deductions: deductions_outside(ledger, linked),
    disputes: ledger.disputes,
    conceded: Money.units(ledger.conceded),
    at_stake: Money.units(ledger.at_stake),
    unapplied: Money.units(ledger.arrears.unapplied()),
    months_without_award: ledger.months_without_award,
  }
}

spec fn lists(demand: Demand, line: Line) -> Bool {
  (any listed in demand.other_deductions { shows(listed, line) }) or any item in demand.items {
    any listed in item.credits { shows(listed, line) }
  }
}

// ## How a demand for some months compares with the whole demand

// Months that take in every awarded one get the whole demand.
pub proof fn all_awarded_months(client: Client, ledger: Ledger, asked: Span) {
  require every month, grant in ledger.in_force {
    if grant is not none { asked.first <= month <= asked.last }
  }

  claim if Demand(client, ledger, asked) returns part and Demand(client, ledger) returns whole {
    part.items == whole.items and part.total == whole.total
  }
}

// A demand for some months lists each item of the whole demand that it splits, and no other.
pub proof fn split_items_are_listed(client: Client, ledger: Ledger, asked: Span) {
  claim if Demand(client, ledger, asked) returns part and Demand(client, ledger) returns whole {
    part.split_items is some(list)
      and (every item in whole.items {
        if is_split(months_of(item), asked) {
          any listed in list { describes(listed, months_of(item), item.owed.units) }
        }
      })
      and every listed in list {
        any item in whole.items {
          is_split(months_of(item), asked) and describes(listed, months_of(item), item.owed.units)
        }
      }
  }
}

// A demand that has no `split_items` to warn of gives up nothing: it asks for all that the whole
// demand does for those months.
pub proof fn nothing_is_given_up(client: Client, ledger: Ledger, asked: Span) {
  claim if Demand(client, ledger, asked) returns part and Demand(client, ledger) returns whole {
    (part.split_items is some(listed) and listed.size > 0)
      or part.total.units
        == whole.items.sum(item => if lie_in(months_of(item), asked) { item.owed.units } else { 0 })
  }

  if Demand(client, ledger, asked) returns part
      and Demand(client, ledger) returns whole
      and linked_months(ledger.arrears) returns linked
      and part.split_items is some(listed)
      and listed.size == 0 {
    demand_item.least_is_whole_items(ledger.arrears, linked, whole.items, asked, part.total.units)
  }
}
