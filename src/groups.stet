// Splits the months that may be short into groups that share no credit, one for each of a demand's
// items. No money can move between groups, so every valid division leaves each the same amount
// short.
import ./arrears { Arrears }
import ./best { Best }
import ./calendar { Month, month_count }
import ./division { Credit, Share, is_valid, owed, spent, total_owed }
import ./shortfall {
  gets_all_it_can, is_chosen, no_division_does_better, owed_in, reaches, uncovered,
}

pub spec fn short_before(arrears: Arrears, until: Int) -> [Int] {
  range_list(0, until).filter(month => is_chosen(arrears.may_be_short, month))
}

// One comes before the other, and no payment or deduction could count toward both.
pub spec fn are_apart(credits: [Credit], earlier: Int, later: Int) -> Bool {
  earlier < later and every credit in credits {
    not (credit.cents > 0 and credit.months.first <= earlier and later <= credit.months.last)
  }
}

pub spec fn is_ascending(months: [Int]) -> Bool {
  every j, later in months {
    every i in 0..j { months[i] < later }
  }
}

pub spec fn is_grouping(arrears: Arrears, until: Int, groups: [List<Month>]) -> Bool {
  groups.flat_map(group => group) == short_before(arrears, until)
    and (every group in groups {
      group.size > 0
        and is_ascending(group)
        and every month in group { month < until and arrears.may_be_short[month] }
    })
    and (every month in 0..until {
      if is_chosen(arrears.may_be_short, month) {
        any group in groups { group.has(month) }
      }
    })
    and every j, group in groups {
      every i in 0..j {
        every earlier in groups[i] {
          every later in group { are_apart(arrears.credits, earlier, later) }
        }
      }
    }
}

// The groups are as small as they can be.
pub fn linked_months(arrears: Arrears) -> List<List<Month>> {
  claim is_grouping(arrears, month_count, result)

  var groups = List<List<Month>>()
  for month in 0..month_count {
    invariant is_grouping(arrears, month, groups)

    if not arrears.may_be_short[month] { continue }

    spec before = groups
    if edit groups.last() is some(group) and share_a_credit(arrears, group[group.size - 1], month) {
      group.push(month)
      proof joins_the_last(arrears, month, before, groups)
    } else {
      groups.push([month])
      proof starts_another(arrears, month, before, groups)
    }
  }

  groups
}

fn share_a_credit(arrears: Arrears, one: Month, other: Month) -> Bool {
  claim if one < other { result == not are_apart(arrears.credits, one, other) }

  arrears.credits.any(
    credit => credit.cents > 0 and credit.months.covers(one) and credit.months.covers(other)
  )
}

// ## Adding a month

proof fn joins_the_last(
  arrears: Arrears,
  month: Month,
  before: [List<Month>],
  after: [List<Month>],
) {
  require is_grouping(arrears, month, before), arrears.may_be_short[month], before.size > 0

  spec last = before.size - 1

  require after.size == before.size,
    after[..last] == before[..last],
    after[last] == before[last] + [month]

  claim is_grouping(arrears, month + 1, after)

  prove after.flat_map(group => group) == before.flat_map(group => group) + [month]
  prove every i in 0..last {
    every earlier in before[i] { are_apart(arrears.credits, earlier, before[last][0]) }
  }

  prove every i in 0..last {
    every earlier in after[i] { are_apart(arrears.credits, earlier, month) }
  }

  prove every i, group in before {
    every known in group { after[i].has(known) }
  }
}

proof fn starts_another(
  arrears: Arrears,
  month: Month,
  before: [List<Month>],
  after: [List<Month>],
) {
  require is_grouping(arrears, month, before), arrears.may_be_short[month]
  require if before.last() is some(group) {
    are_apart(arrears.credits, group[group.size - 1], month)
  }

  require after.size == before.size + 1,
    after[..before.size] == before,
    after[before.size] == [month]

  claim is_grouping(arrears, month + 1, after)

  prove after.flat_map(group => group) == before.flat_map(group => group) + [month]

  if before.last() is some(last) {
    prove every group in before {
      every earlier in group { earlier <= last[last.size - 1] }
    }
  }

  prove every group in before {
    every earlier in group { are_apart(arrears.credits, earlier, month) }
  }
}
