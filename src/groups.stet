// Splits the months that may be short into groups that share no credit, one for each of a demand's
// items. No money can move between groups, so every valid division leaves each the same amount
// short.
import ./arrears { Arrears }
import ./calendar { Month, Span, month_count }
import ./division {
  Candidate, Credit, Dues, Share, is_allowed, is_least_owed, is_valid, owed, owed_during, spent,
  total_owed,
}
import ./extremes
import ./shortfall {
  gets_all_it_can, is_chosen, no_division_does_better, owed_in, reaches, uncovered,
}

pub spec fn short_before(arrears: Arrears, until: Int) -> [Int] {
  range_list(0, until).filter(month => is_chosen(arrears.best.may_be_short, month))
}

// One comes before the other, and no payment or deduction could count toward both.
pub spec fn are_apart(credits: [Credit], earlier: Int, later: Int) -> Bool {
  earlier < later and every credit in credits {
    not (credit.cents > 0 and credit.months.first <= earlier and later <= credit.months.last)
  }
}

pub spec fn is_ascending(months: [Int]) -> Bool {
  every j, later in months {
    every i in 0..j { months[i] < later }
  }
}

pub spec fn is_grouping(arrears: Arrears, until: Int, groups: [List<Month>]) -> Bool {
  groups.flat_map(group => group) == short_before(arrears, until)
    and (every group in groups {
      group.size > 0
        and is_ascending(group)
        and every month in group { month < until and arrears.best.may_be_short[month] }
    })
    and (every month in 0..until {
      if is_chosen(arrears.best.may_be_short, month) {
        any group in groups { group.has(month) }
      }
    })
    and every j, group in groups {
      every i in 0..j {
        every earlier in groups[i] {
          every later in group { are_apart(arrears.credits, earlier, later) }
        }
      }
    }
}

// The groups are as small as they can be.
pub fn linked_months(arrears: Arrears) -> List<List<Month>> {
  claim is_grouping(arrears, month_count, result)

  var groups = List<List<Month>>()
  for month in 0..month_count {
    // The two lemmas below each extend this by a month.
    invariant is_grouping(arrears, month, groups)

    if not arrears.best.may_be_short[month] { continue }

    spec before = groups
    if edit groups.last() is some(group) and share_a_credit(arrears, group[group.size - 1], month) {
      group.push(month)
      proof joins_the_last(arrears, month, before, groups)
    } else {
      groups.push([month])
      proof starts_another(arrears, month, before, groups)
    }
  }

  groups
}

fn share_a_credit(arrears: Arrears, one: Month, other: Month) -> Bool {
  claim if one < other { result == not are_apart(arrears.credits, one, other) }

  arrears.credits.any(
    credit => credit.cents > 0 and credit.months.covers(one) and credit.months.covers(other)
  )
}

// ## Adding a month

proof fn joins_the_last(
  arrears: Arrears,
  month: Month,
  before: [List<Month>],
  after: [List<Month>],
) {
  require is_grouping(arrears, month, before), arrears.best.may_be_short[month], before.size > 0

  spec last = before.size - 1

  require after.size == before.size,
    after[..last] == before[..last],
    after[last] == before[last] + [month]

  claim is_grouping(arrears, month + 1, after)

  prove after.flat_map(group => group) == before.flat_map(group => group) + [month]
  prove every i in 0..last {
    every earlier in before[i] { are_apart(arrears.credits, earlier, before[last][0]) }
  }

  prove every i in 0..last {
    every earlier in after[i] { are_apart(arrears.credits, earlier, month) }
  }

  prove every i, group in before {
    every known in group { after[i].has(known) }
  }
}

proof fn starts_another(
  arrears: Arrears,
  month: Month,
  before: [List<Month>],
  after: [List<Month>],
) {
  require is_grouping(arrears, month, before), arrears.best.may_be_short[month]
  require if before.last() is some(group) {
    are_apart(arrears.credits, group[group.size - 1], month)
  }

  require after.size == before.size + 1,
    after[..before.size] == before,
    after[before.size] == [month]

  claim is_grouping(arrears, month + 1, after)

  if before.last() is some(last) {
    prove every group in before {
      every earlier in group { earlier <= last[last.size - 1] }
    }
  }
}

// ## What a group is owed

pub spec fn is_choice_of(months: [Month], chosen: [Bool]) -> Bool {
  chosen.size == month_count and every month, is_in in chosen { is_in == months.has(month) }
}

pub spec fn choice_of(months: [Month]) -> [Bool] {
  claim is_choice_of(months, result)

  range_list(0, month_count).map(month => any other in months { other == month })
}

pub fn choose(months: [Month]) -> List<Bool> {
  claim result == choice_of(months)

  List.filled_by(month_count, month => months.has(month))
}

// The months' awards, less every credit that could count toward them.
pub spec fn group_owed(arrears: Arrears, months: [Month]) -> Int {
  uncovered(arrears.due, arrears.credits, choice_of(months))
}

pub proof fn sum_of_choice(months: [Month], chosen: [Bool], f: fn(Int) -> Int) {
  require is_ascending(months), is_choice_of(months, chosen)
  decreases months.size

  claim range_list(0, month_count).sum(m => if is_chosen(chosen, m) { f(m) } else { 0 })
    == months.sum(m => f(m))

  if months.last() is some(last) {
    fewer = chosen.with_item_at(last, false)
    sum_of_choice(months[..months.size - 1], fewer, f)
    sum_differs_at(
      range_list(0, month_count),
      last,
      m => if is_chosen(chosen, m) { f(m) } else { 0 },
      m => if is_chosen(fewer, m) { f(m) } else { 0 },
    )
  }
}

// The chosen months may all be short, and share no credit with any other that may be.
spec fn stands_alone(arrears: Arrears, chosen: [Bool]) -> Bool {
  chosen.size == month_count and every inside in 0..month_count {
    if chosen[inside] {
      arrears.best.may_be_short[inside] and every outside in 0..month_count {
        if arrears.best.may_be_short[outside] and not chosen[outside] {
          are_apart(arrears.credits, inside, outside) or are_apart(arrears.credits, outside, inside)
        }
      }
    }
  }
}

proof fn is_left_its_shortfall(arrears: Arrears, chosen: [Bool]) {
  require stands_alone(arrears, chosen)

  claim owed_in(arrears.due, arrears.best.shares, chosen)
    == uncovered(arrears.due, arrears.credits, chosen)

  prove gets_all_it_can(arrears.credits, arrears.best.shares, chosen)

  no_division_does_better(arrears.due, arrears.credits, arrears.best.shares, chosen)
}

// A division that left this group more would have to leave the others less than their shortfall.
proof fn group_is_exact(
  arrears: Arrears,
  groups: [List<Month>],
  at: Int,
  chosen: [Bool],
  shares: [Share],
) {
  spec due = arrears.due

  require is_grouping(arrears, month_count, groups), 0 <= at < groups.size
  require is_choice_of(groups[at], chosen), is_allowed(due, arrears.credits, shares)
  require total_owed(due, shares) == arrears.best.outstanding

  claim owed_in(due, shares, chosen) == uncovered(due, arrears.credits, chosen)

  rest = range_list(0, month_count)
    .map(m => is_chosen(arrears.best.may_be_short, m) and not is_chosen(chosen, m))
  is_left_its_shortfall(arrears, chosen)
  is_left_its_shortfall(arrears, rest)
  no_division_does_better(due, arrears.credits, shares, chosen)
  no_division_does_better(due, arrears.credits, shares, rest)
  owed_in_both(due, arrears.best.shares, chosen, rest, arrears.best.may_be_short)
  owed_in_both(due, shares, chosen, rest, arrears.best.may_be_short)
  prove owed_in(due, arrears.best.shares, arrears.best.may_be_short) == arrears.best.outstanding
  prove owed_in(due, shares, arrears.best.may_be_short) <= total_owed(due, shares)
}

proof fn owed_in_both(due: Dues, shares: [Share], one: [Bool], other: [Bool], both: [Bool]) {
  require every m in 0..month_count {
    if is_chosen(both, m) {
      is_chosen(one, m) != is_chosen(other, m)
    } else {
      not is_chosen(one, m) and not is_chosen(other, m)
    }
  }

  claim owed_in(due, shares, one) + owed_in(due, shares, other) == owed_in(due, shares, both)
}

// `arrears` may lack some of the awards in `due`, but none of the group's.
pub proof fn group_is_owed(
  due: Dues,
  arrears: Arrears,
  groups: [List<Month>],
  at: Int,
  shares: [Share],
) {
  require is_grouping(arrears, month_count, groups), 0 <= at < groups.size
  require every month in groups[at] { arrears.due[month] == due[month] }
  require is_valid(arrears.due, arrears.credits, shares)

  spec short = uncovered(due, arrears.credits, choice_of(groups[at]))

  claim groups[at].sum(month => owed(due, shares, month)) == short
  claim groups[at].sum(month => owed(arrears.due, shares, month)) == short

  chosen = choice_of(groups[at])
  group_is_exact(arrears, groups, at, chosen, shares)
  sum_of_choice(groups[at], chosen, month => owed(arrears.due, shares, month))
  prove uncovered(arrears.due, arrears.credits, chosen) == short
}

pub proof fn groups_add_up(arrears: Arrears, groups: [List<Month>]) {
  spec due = arrears.due

  require is_grouping(arrears, month_count, groups)

  claim groups.sum(group => group.sum(month => owed(due, arrears.best.shares, month)))
    == arrears.best.outstanding

  sum_by_pieces(
    groups.flat_map(group => group),
    groups,
    month => owed(due, arrears.best.shares, month),
  )
  filter_sum(
    range_list(0, month_count),
    month => is_chosen(arrears.best.may_be_short, month),
    month => owed(due, arrears.best.shares, month),
  )
}

// ## The groups in a span of months

pub spec fn lie_in(months: [Int], asked: Span) -> Bool {
  every month in months { asked.first <= month <= asked.last }
}

pub spec fn is_split(months: [Int], asked: Span) -> Bool {
  (any month in months { asked.first <= month <= asked.last }) and not lie_in(months, asked)
}

pub spec fn owed_if_in(arrears: Arrears, months: [Month], asked: Span) -> Int {
  if lie_in(months, asked) { group_owed(arrears, months) } else { 0 }
}

pub proof fn least_is_whole_groups(
  arrears: Arrears,
  groups: [List<Month>],
  asked: Span,
  cents: Int,
) {
  require is_grouping(arrears, month_count, groups)
  require every months in groups { not is_split(months, asked) }
  require is_least_owed(arrears.due, arrears.credits, asked, cents)

  claim cents == groups.sum(months => owed_if_in(arrears, months, asked))

  prove every found: Candidate {
    if is_valid(arrears.due, arrears.credits, found.shares) {
      owed_during(arrears.due, found.shares, asked)
        == groups.sum(months => owed_if_in(arrears, months, asked))
    }
  } by {
    if is_valid(arrears.due, arrears.credits, found.shares) {
      whole_groups_are_owed(arrears, groups, asked, found.shares)
    }
  }
}

// If the asked months split no group, every valid division leaves them what their groups are owed.
proof fn whole_groups_are_owed(
  arrears: Arrears,
  groups: [List<Month>],
  asked: Span,
  shares: [Share],
) {
  spec due = arrears.due

  require is_grouping(arrears, month_count, groups), is_valid(due, arrears.credits, shares)
  require every months in groups { not is_split(months, asked) }

  claim owed_during(due, shares, asked) == groups.sum(months => owed_if_in(arrears, months, asked))

  only_groups_are_short(arrears, groups, shares, asked)
  prove every at, months in groups {
    months.sum(month => if asked.first <= month <= asked.last {
      owed(due, shares, month)
    } else {
      0
    }) == owed_if_in(arrears, months, asked)
  } by {
    group_is_exact(arrears, groups, at, choice_of(months), shares)
    sum_of_choice(months, choice_of(months), month => owed(due, shares, month))
  }
}

// All that a valid division leaves owed for some months is in the groups.
proof fn only_groups_are_short(
  arrears: Arrears,
  groups: [List<Month>],
  shares: [Share],
  asked: Span,
) {
  spec due = arrears.due

  require is_grouping(arrears, month_count, groups), is_valid(due, arrears.credits, shares)

  claim total_owed(due, shares) == arrears.best.outstanding
  claim owed_during(due, shares, asked)
    == groups.sum(group => group.sum(month => if asked.first <= month <= asked.last {
      owed(due, shares, month)
    } else {
      0
    }))

  no_division_does_better(due, arrears.credits, shares, arrears.best.may_be_short)
  prove owed_in(due, shares, arrears.best.may_be_short) <= total_owed(due, shares)
  prove every month in 0..month_count {
    if not is_chosen(arrears.best.may_be_short, month) { owed(due, shares, month) == 0 }
  } by {
    extremes.apart_in_total(due, arrears.credits, shares, arrears.best.may_be_short, month)
  }

  sum_by_pieces(
    groups.flat_map(group => group),
    groups,
    month => if asked.first <= month <= asked.last { owed(due, shares, month) } else { 0 },
  )
  filter_sum(
    range_list(0, month_count),
    month => is_chosen(arrears.best.may_be_short, month),
    month => if asked.first <= month <= asked.last { owed(due, shares, month) } else { 0 },
  )
}
