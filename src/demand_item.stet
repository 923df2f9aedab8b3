// One of a demand's items, and the payments and deductions that it lists.
import json { Json }
import ./arrears { Arrears }
import ./calendar { Month, Span, month_count }
import ./division { Credit, Share, is_allowed, is_least_owed, is_valid, owed }
import ./groups {
  are_apart, choice_of, choose, group_owed, is_ascending, is_grouping, is_split, lie_in,
}
import ./ledger { Ledger }
import ./money { Cents, Money }
import ./notice { Line }
import ./shortfall { is_chosen, owed_in, shortfall, uncovered, usable }
import ./statement { MonthOwed }

// One month, or several that share a payment. `owed` is their awards less their credits, so it's
// certain even if nobody can say which of the months is short.
pub data Item is Json {
  months: List<MonthOwed>,
  awarded: Money,
  credits: List<CreditLine>,
  owed: Money,
}

pub data CreditLine is Json {
  notice_id: Int,
  reference: Text,
  months: Span,
  amount: Money,
  deducted_for: Text?,
}

pub fn Item.new(ledger: Ledger, months: [Month]) -> Item {
  proved require is_ascending(months)

  claim months_of(result) == months
  claim every at, month in months { result.months[at] == MonthOwed(ledger, month) }
  claim lists_credits(ledger, result, months) and adds_up(result)
  claim result.owed.units
    == uncovered(ledger.arrears.due, ledger.arrears.credits, choice_of(months))

  // No division leaves these months less short than we demand.
  claim every shares: List<Share> {
    if is_allowed(ledger.arrears.due, ledger.arrears.credits, shares) {
      left_owed(ledger.arrears.due, shares, result) >= result.owed.units
    }
  }

  (arrears, chosen) = (ledger.arrears, choose(months))
  prove every shares: List<Share> {
    owed_in(arrears.due, shares, chosen) == months.sum(month => owed(arrears.due, shares, month))
  } by {
    groups.sum_of_choice(months, chosen, month => owed(arrears.due, shares, month))
  }

  proof awards_less_credits(ledger, months, chosen)

  Item {
    months: months.map(month => MonthOwed(ledger, month)),
    awarded: Money.units(months.sum(month => arrears.due[month])),
    credits: ledger.lines.filter(line => counts_toward(line, months)).map(line => CreditLine(line)),
    owed: Money.units(shortfall(arrears.due, arrears.credits, chosen)),
  }
}

pub fn deductions_outside(ledger: Ledger, linked: [List<Month>]) -> List<CreditLine> {
  claim every line in ledger.lines {
    line.deducted_for is none
      or (any months in linked { could_pay(line.credit, months) })
      or any listed in result { shows(listed, line) }
  }

  ledger.lines
    .filter(
      line => line.deducted_for is not none
        and not linked.any(months => counts_toward(line, months))
    )
    .map(line => CreditLine(line))
}

fn counts_toward(line: Line, months: [Month]) -> Bool {
  claim result == could_pay(line.credit, months)

  line.credit.cents > 0 and months.any(month => line.credit.months.covers(month))
}

fn CreditLine.new(line: Line) -> CreditLine {
  CreditLine {
    notice_id: line.notice_id,
    reference: line.reference,
    months: line.credit.months,
    amount: Money.units(line.credit.cents),
    deducted_for: line.deducted_for,
  }
}

// ## What the claims say of an item

pub spec fn months_of(item: Item) -> [Int] {
  item.months.map(entry => calendar.number(entry.month))
}

pub spec fn left_owed(due: [Cents], shares: [Share], item: Item) -> Int {
  months_of(item).sum(month => owed(due, shares, month))
}

pub spec fn adds_up(item: Item) -> Bool {
  item.awarded.units == item.months.sum(entry => entry.awarded.units)
    and item.owed.units == item.awarded.units - item.credits.sum(line => line.amount.units)
}

// Every month of the first comes before those of the second, and they list no credit in common.
pub spec fn are_separate(first: Item, second: Item) -> Bool {
  (every earlier in months_of(first) {
    every later in months_of(second) { earlier < later }
  }) and every line in first.credits { not second.credits.has(line) }
}

// The item lists each payment and deduction that could count toward its months, once.
pub spec fn lists_credits(ledger: Ledger, item: Item, months: [Int]) -> Bool {
  wanted = ledger.lines.filter(line => could_pay(line.credit, months))
  item.credits.size == wanted.size
    and every at, listed in item.credits { shows(listed, wanted[at]) }
}

spec fn could_pay(credit: Credit, months: [Int]) -> Bool {
  credit.cents > 0 and any month in months { credit.months.first <= month <= credit.months.last }
}

pub spec fn shows(listed: CreditLine, line: Line) -> Bool {
  listed.notice_id == line.notice_id
    and listed.reference == line.reference
    and listed.deducted_for == line.deducted_for
    and listed.months == line.credit.months
    and listed.amount.units == line.credit.cents
}

// They're the items of these groups of months, in order.
pub spec fn are_items_of(items: [Item], arrears: Arrears, linked: [List<Month>]) -> Bool {
  items.size == linked.size and every at, item in items {
    months_of(item) == linked[at] and item.owed.units == group_owed(arrears, linked[at])
  }
}

// ## The proof

// `arrears` is the ledger's, or just the part of it that's in some months.
pub proof fn items_stand_alone(
  ledger: Ledger,
  arrears: Arrears,
  linked: [List<Month>],
  items: [Item],
) {
  spec due = ledger.arrears.due

  require is_grouping(arrears, month_count, linked), arrears.credits == ledger.arrears.credits
  require every month, cents in arrears.due { cents == 0 or cents == due[month] }
  require are_items_of(items, ledger.arrears, linked)
  require every at, item in items { lists_credits(ledger, item, linked[at]) }

  claim every j, item in items {
    every i in 0..j { are_separate(items[i], item) }
  } by {
    apart_items(ledger, items[i], linked[i], item, linked[j])
  }

  claim every month in 0..month_count {
    if arrears.best.may_be_short[month] {
      any item in items { months_of(item).has(month) }
    }
  }

  claim every at, item in items {
    every shares: List<Share> {
      if is_valid(arrears.due, arrears.credits, shares) {
        left_owed(due, shares, item) == item.owed.units
      }
    }
  } by {
    groups.group_is_owed(due, arrears, linked, at, shares)
  }

  claim every line in ledger.lines {
    every at, months in linked {
      if could_pay(line.credit, months) {
        any listed in items[at].credits { shows(listed, line) }
      }
    }
  } by {
    credit_is_listed(ledger, items[at], months, line)
  }

  claim items.sum(item => item.owed.units) == arrears.best.outstanding

  // A month that may be short has an award in `arrears`, so it has the same one in the ledger.
  prove every months in linked {
    every month in months { 0 < arrears.due[month] == due[month] }
  }

  prove every at, item in items {
    item.owed.units == linked[at].sum(month => owed(arrears.due, arrears.best.shares, month))
  } by {
    groups.group_is_owed(due, arrears, linked, at, arrears.best.shares)
  }

  groups.groups_add_up(arrears, linked)
}

// If the asked months split no item, the least that they can be owed is the sum of theirs.
pub proof fn least_is_whole_items(
  arrears: Arrears,
  linked: [List<Month>],
  items: [Item],
  asked: Span,
  cents: Int,
) {
  require is_grouping(arrears, month_count, linked), are_items_of(items, arrears, linked)
  require every months in linked { not is_split(months, asked) }
  require is_least_owed(arrears.due, arrears.credits, asked, cents)

  claim cents == items.sum(item => if lie_in(months_of(item), asked) { item.owed.units } else { 0 })

  groups.least_is_whole_groups(arrears, linked, asked, cents)
}

proof fn awards_less_credits(ledger: Ledger, months: [Month], chosen: [Bool]) {
  spec due = ledger.arrears.due
  spec credits = ledger.arrears.credits

  require is_ascending(months), groups.is_choice_of(months, chosen)

  claim uncovered(due, credits, chosen)
    == months.sum(month => due[month])
      - ledger.lines.filter(line => could_pay(line.credit, months)).sum(line => line.credit.cents)

  groups.sum_of_choice(months, chosen, month => due.get(month) else 0)
  filter_sum(ledger.lines, line => could_pay(line.credit, months), line => line.credit.cents)
  prove every at, line in ledger.lines {
    usable(credits, chosen, at)
      == if could_pay(line.credit, months) { line.credit.cents } else { 0 }
  } by {
    usable_by_months(credits, months, chosen, at)
  }
}

proof fn usable_by_months(credits: [Credit], months: [Month], chosen: [Bool], at: Int) {
  require groups.is_choice_of(months, chosen), 0 <= at < credits.size

  claim usable(credits, chosen, at)
    == if could_pay(credits[at], months) { credits[at].cents } else { 0 }

  prove every month in months { chosen[month] and is_chosen(chosen, month) }
}

proof fn credit_is_listed(ledger: Ledger, item: Item, months: [Month], line: Line) {
  require lists_credits(ledger, item, months),
    ledger.lines.has(line),
    could_pay(line.credit, months)

  claim any listed in item.credits { shows(listed, line) }
}

proof fn apart_items(ledger: Ledger, first: Item, firsts: [Month], second: Item, seconds: [Month]) {
  require months_of(first) == firsts, lists_credits(ledger, first, firsts)
  require months_of(second) == seconds, lists_credits(ledger, second, seconds)
  require every earlier in firsts {
    every later in seconds { are_apart(ledger.arrears.credits, earlier, later) }
  }

  claim are_separate(first, second)
}
