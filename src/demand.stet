// What to ask the agency for, in items that each stand alone.
import json { Json }
import ./access { Client }
import ./arrears { Arrears }
import ./calendar { Month, Span, month_count }
import ./dispute { DisputeLine }
import ./division { Credit, Share, cut_to, is_allowed, is_least_owed, is_valid, owed }
import ./groups { are_apart, choice_of, group_owed, is_ascending, is_split, lie_in, linked_months }
import ./ledger { Ledger }
import ./money { Cents, Money }
import ./notice { Line }
import ./shortfall { is_chosen, owed_in, shortfall, uncovered, usable }
import ./statement { MonthOwed, Statement }

pub data Demand is Json {
  client: Client,
  months: Span? = none,  // those that were asked for, unless it's the whole demand
  total: Money,
  items: List<Item>,
  split_items: List<SplitItem>? = none,  // only in a demand for some months
  other_deductions: List<CreditLine>,    // those in no item, which the lawyer may still dispute
  disputes: List<DisputeLine>,
  conceded: Money,
  at_stake: Money,
  unapplied: Money,
  months_without_award: List<Span>,
}

// One month, or several that share a payment. `owed` is their awards less their credits, so it's
// certain even if nobody can say which of the months is short.
pub data Item is Json {
  months: List<MonthOwed>,
  awarded: Money,
  credits: List<CreditLine>,
  owed: Money,
}

// An item of the whole demand that has months both inside and outside those that were asked for.
// Demands for its parts may add up to less than it's owed.
pub data SplitItem is Json { months: Span, owed: Money }

pub data CreditLine is Json {
  notice_id: Int,
  reference: Text,
  months: Span,
  amount: Money,
  deducted_for: Text?,
}

spec fn months_of(item: Item) -> [Int] { item.months.map(entry => calendar.number(entry.month)) }

spec fn left_owed(due: [Cents], shares: [Share], item: Item) -> Int {
  months_of(item).sum(month => owed(due, shares, month))
}

spec fn adds_up(item: Item) -> Bool {
  item.awarded.units == item.months.sum(entry => entry.awarded.units)
    and item.owed.units == item.awarded.units - item.credits.sum(line => line.amount.units)
}

// Every month of the first comes before those of the second, and they list no credit in common.
spec fn are_separate(first: Item, second: Item) -> Bool {
  (every earlier in months_of(first) {
    every later in months_of(second) { earlier < later }
  }) and every line in first.credits { not second.credits.has(line) }
}

spec fn lists(demand: Demand, line: Line) -> Bool {
  (any listed in demand.other_deductions { shows(listed, line) }) or any item in demand.items {
    any listed in item.credits { shows(listed, line) }
  }
}

// If `asked` is given, the total and the items are for those months alone.
pub fn Demand.new(client: Client, ledger: Ledger, asked: Span? = none) -> Demand {
  spec due = ledger.arrears.due
  spec asked_due = if asked is some(months) { cut_to(due, months) } else { due }
  spec credits = ledger.arrears.credits

  claim result.client == client and result.months == asked
  claim if asked is none { result.total.units == ledger.arrears.best.outstanding }
  claim result.items.sum(item => item.owed.units) == result.total.units

  // For some months, we demand nothing that the agency may have paid, and leave out nothing that it
  // certainly owes.
  claim if asked is some(months) { is_least_owed(due, credits, months, result.total.units) }

  // No item has any other month.
  claim if asked is some(months) {
    every item in result.items {
      every month in months_of(item) { months.first <= month <= months.last }
    }
  }

  // Every division leaves an item's months at least as short as we demand. A valid one among the
  // months that were asked for leaves exactly that.
  claim every item in result.items {
    every shares: List<Share> {
      if is_allowed(due, credits, shares) { left_owed(due, shares, item) >= item.owed.units }
    }
  }

  claim every item in result.items {
    every shares: List<Share> {
      if is_valid(asked_due, credits, shares) { left_owed(due, shares, item) == item.owed.units }
    }
  }

  // That amount can be checked from the item alone, whose months are as the statement shows them.
  claim every item in result.items {
    adds_up(item) and lists_credits(ledger, item, months_of(item))
  }

  claim every item in result.items {
    every entry in item.months {
      any month in 0..month_count { entry == MonthOwed(ledger, month) }
    }
  }

  // No month, payment or deduction is in two items, and no item has a month twice.
  claim every j, item in result.items {
    every i in 0..j { are_separate(result.items[i], item) }
  }

  claim every item in result.items { is_ascending(months_of(item)) }

  // Each month that was asked for, and that such a division leaves short, is in an item.
  claim every shares: List<Share> {
    every month in 0..month_count {
      if is_valid(asked_due, credits, shares) and owed(asked_due, shares, month) > 0 {
        any item in result.items { months_of(item).has(month) }
      }
    }
  }

  // The whole demand has an item for each group, and one for some months lists those that it
  // splits.
  claim if asked is some(months) {
    result.split_items is some(list)
      and lists_splits(list, ledger.arrears, linked_months(ledger.arrears), months)
  } else {
    result.split_items is none
      and are_items_of(result.items, ledger.arrears, linked_months(ledger.arrears))
  }

  // The lawyer is shown each deduction, whatever is left owed for its months.
  claim every line in ledger.lines {
    if line.deducted_for is not none { lists(result, line) }
  }

  // The lawyer is given the statement's warnings.
  claim result.unapplied == Statement(client, ledger).unapplied
  claim result.months_without_award == Statement(client, ledger).months_without_award

  // It lists the disputes, and agrees with the statement on what they're worth.
  claim result.disputes == ledger.disputes
  claim result.conceded == Statement(client, ledger).conceded
  claim result.at_stake == Statement(client, ledger).at_stake

  arrears = if asked is some(months) { ledger.arrears.within(months) } else { ledger.arrears }
  prove arrears.due == asked_due and arrears.credits == credits
  linked = linked_months(arrears)
  prove every months in linked {
    every month in months { 0 < arrears.due[month] == due[month] }
  }

  items = linked.map(months => Item(ledger, months))
  prove every at, item in items {
    months_of(item) == linked[at] and lists_credits(ledger, item, linked[at])
  }

  prove every j, item in items {
    every i in 0..j { are_separate(items[i], item) }
  } by {
    apart_items(ledger, items[i], linked[i], item, linked[j])
  }

  prove every month in 0..month_count {
    if arrears.best.may_be_short[month] {
      any item in items { months_of(item).has(month) }
    }
  }

  prove every at, item in items {
    every shares: List<Share> {
      if is_valid(asked_due, credits, shares) { left_owed(due, shares, item) == item.owed.units }
    }
  } by {
    groups.group_is_owed(due, arrears, linked, at, shares)
  }

  prove every at, item in items {
    item.owed.units == linked[at].sum(month => owed(arrears.due, arrears.best.shares, month))
  } by {
    groups.group_is_owed(due, arrears, linked, at, arrears.best.shares)
  }

  prove every line in ledger.lines {
    every at, months in linked {
      if could_pay(line.credit, months) {
        any listed in items[at].credits { shows(listed, line) }
      }
    }
  } by {
    credit_is_listed(ledger, items[at], months, line)
  }

  proof groups.groups_add_up(arrears, linked)

  Demand {
    client,
    months: asked,
    total: Money.units(arrears.best.outstanding),
    items,
    split_items: asked.map(months => split_items(ledger.arrears, months)),
    other_deductions: deductions_outside(ledger, linked),
    disputes: ledger.disputes,
    conceded: Money.units(ledger.conceded),
    at_stake: Money.units(ledger.at_stake),
    unapplied: Money.units(ledger.arrears.unapplied()),
    months_without_award: ledger.months_without_award,
  }
}

// Months that take in every awarded one get the whole demand.
pub proof fn all_awarded_months(client: Client, ledger: Ledger, asked: Span) {
  require every month, grant in ledger.in_force {
    if grant is not none { asked.first <= month <= asked.last }
  }

  claim if Demand(client, ledger, asked) returns part and Demand(client, ledger) returns whole {
    part.items == whole.items and part.total == whole.total
  }
}

// It has this amount, and the span from the first of these months to the last.
spec fn describes(listed: SplitItem, months: [Int], cents: Int) -> Bool {
  months.first() == listed.months.first
    and months.last() == listed.months.last
    and listed.owed.units == cents
}

// A demand for some months lists each item of the whole demand that it splits, and no other.
pub proof fn split_items_are_listed(client: Client, ledger: Ledger, asked: Span) {
  claim if Demand(client, ledger, asked) returns part and Demand(client, ledger) returns whole {
    part.split_items is some(list)
      and (every item in whole.items {
        if is_split(months_of(item), asked) {
          any listed in list { describes(listed, months_of(item), item.owed.units) }
        }
      })
      and every listed in list {
        any item in whole.items {
          is_split(months_of(item), asked) and describes(listed, months_of(item), item.owed.units)
        }
      }
  }
}

// A demand that has no `split_items` to warn of gives up nothing: it asks for all that the whole
// demand does for those months.
pub proof fn nothing_is_given_up(client: Client, ledger: Ledger, asked: Span) {
  claim if Demand(client, ledger, asked) returns part and Demand(client, ledger) returns whole {
    (part.split_items is some(listed) and listed.size > 0)
      or part.total.units
        == whole.items.sum(item => if lie_in(months_of(item), asked) { item.owed.units } else { 0 })
  }

  if Demand(client, ledger, asked) returns part
      and Demand(client, ledger) returns whole
      and linked_months(ledger.arrears) returns linked
      and part.split_items is some(listed)
      and listed.size == 0 {
    prove groups.is_grouping(ledger.arrears, month_count, linked)
    prove every months in linked { not is_split(months, asked) }
    groups.least_is_whole_groups(ledger.arrears, linked, asked, part.total.units)
    prove whole.items.map(item => if lie_in(months_of(item), asked) { item.owed.units } else { 0 })
      == linked.map(months => groups.owed_if_in(ledger.arrears, months, asked))
  }
}

// This only groups the whole demand's months, since it's their ranges that make its items slow.
fn split_items(whole: Arrears, asked: Span) -> List<SplitItem> {
  claim lists_splits(result, whole, linked_months(whole), asked)

  linked_months(whole)
    .filter(
      months => months.any(month => asked.covers(month))
        and months.any(month => not asked.covers(month))
    )
    .map(months => SplitItem {
      months: Span { first: months[0], last: months[months.size - 1] },
      owed: Money.units(shortfall(whole.due, whole.credits, choose(months))),
    })
}

fn deductions_outside(ledger: Ledger, linked: [List<Month>]) -> List<CreditLine> {
  claim every line in ledger.lines {
    line.deducted_for is none
      or (any months in linked { could_pay(line.credit, months) })
      or any listed in result { shows(listed, line) }
  }

  ledger.lines
    .filter(
      line => line.deducted_for is not none
        and not linked.any(months => counts_toward(line, months))
    )
    .map(line => CreditLine(line))
}

fn Item.new(ledger: Ledger, months: [Month]) -> Item {
  proved require is_ascending(months)

  claim months_of(result) == months
  claim every at, month in months { result.months[at] == MonthOwed(ledger, month) }
  claim lists_credits(ledger, result, months) and adds_up(result)
  claim result.owed.units
    == uncovered(ledger.arrears.due, ledger.arrears.credits, choice_of(months))

  // No division leaves these months less short than we demand.
  claim every shares: List<Share> {
    if is_allowed(ledger.arrears.due, ledger.arrears.credits, shares) {
      left_owed(ledger.arrears.due, shares, result) >= result.owed.units
    }
  }

  (arrears, chosen) = (ledger.arrears, choose(months))
  prove every shares: List<Share> {
    owed_in(arrears.due, shares, chosen) == months.sum(month => owed(arrears.due, shares, month))
  } by {
    groups.sum_of_choice(months, chosen, month => owed(arrears.due, shares, month))
  }

  proof awards_less_credits(ledger, months, chosen)

  Item {
    months: months.map(month => MonthOwed(ledger, month)),
    awarded: Money.units(months.sum(month => arrears.due[month])),
    credits: ledger.lines.filter(line => counts_toward(line, months)).map(line => CreditLine(line)),
    owed: Money.units(shortfall(arrears.due, arrears.credits, chosen)),
  }
}

// The item lists each payment and deduction that could count toward its months, once.
spec fn lists_credits(ledger: Ledger, item: Item, months: [Int]) -> Bool {
  wanted = ledger.lines.filter(line => could_pay(line.credit, months))
  item.credits.size == wanted.size
    and every at, listed in item.credits { shows(listed, wanted[at]) }
}

spec fn could_pay(credit: Credit, months: [Int]) -> Bool {
  credit.cents > 0 and any month in months { credit.months.first <= month <= credit.months.last }
}

spec fn shows(listed: CreditLine, line: Line) -> Bool {
  listed.notice_id == line.notice_id
    and listed.reference == line.reference
    and listed.deducted_for == line.deducted_for
    and listed.months == line.credit.months
    and listed.amount.units == line.credit.cents
}

fn choose(months: [Month]) -> List<Bool> {
  claim result == choice_of(months)

  List.filled_by(month_count, month => months.has(month))
}

fn counts_toward(line: Line, months: [Month]) -> Bool {
  claim result == could_pay(line.credit, months)

  line.credit.cents > 0 and months.any(month => line.credit.months.covers(month))
}

fn CreditLine.new(line: Line) -> CreditLine {
  CreditLine {
    notice_id: line.notice_id,
    reference: line.reference,
    months: line.credit.months,
    amount: Money.units(line.credit.cents),
    deducted_for: line.deducted_for,
  }
}

// ## The proof

spec fn are_items_of(items: [Item], whole: Arrears, linked: [List<Month>]) -> Bool {
  items.size == linked.size and every at, item in items {
    months_of(item) == linked[at] and item.owed.units == group_owed(whole, linked[at])
  }
}

spec fn lists_splits(
  list: [SplitItem],
  whole: Arrears,
  linked: [List<Month>],
  asked: Span,
) -> Bool {
  (every months in linked {
    if is_split(months, asked) {
      any listed in list { describes(listed, months, group_owed(whole, months)) }
    }
  })
    and every listed in list {
      any months in linked {
        is_split(months, asked) and describes(listed, months, group_owed(whole, months))
      }
    }
}

proof fn awards_less_credits(ledger: Ledger, months: [Month], chosen: [Bool]) {
  spec due = ledger.arrears.due
  spec credits = ledger.arrears.credits

  require is_ascending(months), groups.is_choice_of(months, chosen)

  claim uncovered(due, credits, chosen)
    == months.sum(month => due[month])
      - ledger.lines.filter(line => could_pay(line.credit, months)).sum(line => line.credit.cents)

  groups.sum_of_choice(months, chosen, month => due.get(month) else 0)
  filter_sum(ledger.lines, line => could_pay(line.credit, months), line => line.credit.cents)
  prove every at, line in ledger.lines {
    usable(credits, chosen, at)
      == if could_pay(line.credit, months) { line.credit.cents } else { 0 }
  } by {
    usable_by_months(credits, months, chosen, at)
  }
}

proof fn usable_by_months(credits: [Credit], months: [Month], chosen: [Bool], at: Int) {
  require groups.is_choice_of(months, chosen), 0 <= at < credits.size

  claim usable(credits, chosen, at)
    == if could_pay(credits[at], months) { credits[at].cents } else { 0 }

  prove every month in months { chosen[month] and is_chosen(chosen, month) }
}

proof fn credit_is_listed(ledger: Ledger, item: Item, months: [Month], line: Line) {
  require lists_credits(ledger, item, months),
    ledger.lines.has(line),
    could_pay(line.credit, months)

  claim any listed in item.credits { shows(listed, line) }
}

proof fn apart_items(ledger: Ledger, first: Item, firsts: [Month], second: Item, seconds: [Month]) {
  require months_of(first) == firsts, lists_credits(ledger, first, firsts)
  require months_of(second) == seconds, lists_credits(ledger, second, seconds)
  require every earlier in firsts {
    every later in seconds { are_apart(ledger.arrears.credits, earlier, later) }
  }

  claim are_separate(first, second)
}
