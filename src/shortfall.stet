// The one argument that every amount rests on. Choose some months, add up their awards, and
// subtract every credit that could count toward any of them. What's left is owed, however the
// credits are divided. It's exactly what a division leaves if that spends all of those credits, and
// only on the chosen months.
import ./calendar { Span }
import ./division { Credit, Dues, Share, is_allowed, owed, received, spent }
import ./money { Cents }

// `chosen` has an entry for each month. The result is negative if the credits exceed the awards.
pub fn shortfall(due: Dues, credits: [Credit], chosen: [Bool]) -> Int {
  require chosen.size == due.size

  claim result == uncovered(due, credits, chosen)
  claim every shares: List<Share> {
    if is_allowed(due, credits, shares) { owed_in(due, shares, chosen) >= result }
  } by {
    if is_allowed(due, credits, shares) { no_division_does_better(due, credits, shares, chosen) }
  }

  var total = 0
  for month in 0..due.size {
    invariant total == range_list(0, month).sum(m => if is_chosen(chosen, m) { due[m] } else { 0 })

    if chosen[month] { total += due[month] }
  }

  next = next_chosen(chosen)
  for at, credit in credits {
    // This is the sum that `no_division_does_better` is about.
    invariant total
      == awarded_in(due, chosen) - range_list(0, at).sum(i => usable(credits, chosen, i))

    if next[credit.months.first] <= credit.months.last { total -= credit.cents }
  }

  total
}

// For each month, the first chosen one from there on, or chosen.size if there's none.
fn next_chosen(chosen: [Bool]) -> List<Int> {
  claim result.size == chosen.size
  claim every month, next in result { is_next(chosen, month, next) }

  var found = List.filled(chosen.size, 0), next = chosen.size
  for month in reverse 0..chosen.size {
    invariant found.size == chosen.size and is_next(chosen, month, next)

    if chosen[month] { next = month }
    found[month] = next
  }

  found
}

// ## The proof

pub spec fn is_chosen(chosen: [Bool], month: Int) -> Bool { chosen.get(month) else false }

pub spec fn owed_in(due: [Cents], shares: [Share], chosen: [Bool]) -> Int {
  range_list(0, due.size)
    .sum(month => if is_chosen(chosen, month) { owed(due, shares, month) } else { 0 })
}

pub spec fn uncovered(due: [Cents], credits: [Credit], chosen: [Bool]) -> Int {
  awarded_in(due, chosen) - range_list(0, credits.size).sum(i => usable(credits, chosen, i))
}

// Each credit that reaches a chosen month is spent in full, and only on chosen months.
pub spec fn gets_all_it_can(credits: [Credit], shares: [Share], chosen: [Bool]) -> Bool {
  (every at, credit in credits {
    if reaches(credits, chosen, at) { spent(shares, at) == credit.cents }
  }) and stays_within(credits, shares, chosen)
}

spec fn stays_within(credits: [Credit], shares: [Share], chosen: [Bool]) -> Bool {
  every share in shares {
    if share.cents > 0 and reaches(credits, chosen, share.credit) { is_chosen(chosen, share.month) }
  }
}

spec fn is_next(chosen: [Bool], month: Int, next: Int) -> Bool {
  next >= month
    and (next == chosen.size or is_chosen(chosen, next))
    and every skipped in month..next { not is_chosen(chosen, skipped) }
}

spec fn awarded_in(due: [Cents], chosen: [Bool]) -> Int {
  range_list(0, due.size).sum(m => if is_chosen(chosen, m) { due[m] } else { 0 })
}

pub spec fn reaches(credits: [Credit], chosen: [Bool], at: Int) -> Bool {
  0 <= at < credits.size
    and any month in credits[at].months.first..=credits[at].months.last { is_chosen(chosen, month) }
}

pub spec fn usable(credits: [Credit], chosen: [Bool], at: Int) -> Int {
  if reaches(credits, chosen, at) { credits[at].cents } else { 0 }
}

spec fn received_in(shares: [Share], chosen: [Bool], month: Int) -> Int {
  if is_chosen(chosen, month) { received(shares, month) } else { 0 }
}

spec fn spent_in(credits: [Credit], shares: [Share], chosen: [Bool], at: Int) -> Int {
  if reaches(credits, chosen, at) { spent(shares, at) } else { 0 }
}

// The chosen months receive no more than is spent by the credits that reach them.
proof fn received_is_spent(credits: [Credit], shares: [Share], chosen: [Bool]) {
  require every share in shares { share.cents >= 0 and division.is_in_span(credits, share) }

  claim range_list(0, chosen.size).sum(month => received_in(shares, chosen, month))
    <= range_list(0, credits.size).sum(at => spent_in(credits, shares, chosen, at))
  claim if stays_within(credits, shares, chosen) {
    range_list(0, chosen.size).sum(month => received_in(shares, chosen, month))
      == range_list(0, credits.size).sum(at => spent_in(credits, shares, chosen, at))
  }

  if shares.last() is some(last) {
    rest = shares[..shares.size - 1]
    received_is_spent(credits, rest, chosen)
    sum_differs_at(
      range_list(0, credits.size),
      last.credit,
      at => spent_in(credits, shares, chosen, at),
      at => spent_in(credits, rest, chosen, at),
    )
    if last.month < chosen.size {
      sum_differs_at(
        range_list(0, chosen.size),
        last.month,
        month => received_in(shares, chosen, month),
        month => received_in(rest, chosen, month),
      )
    }
  }
}

pub proof fn no_division_does_better(
  due: [Cents],
  credits: [Credit],
  shares: [Share],
  chosen: [Bool],
) {
  require chosen.size == due.size, is_allowed(due, credits, shares)

  claim owed_in(due, shares, chosen) >= uncovered(due, credits, chosen)
  claim if gets_all_it_can(credits, shares, chosen) {
    owed_in(due, shares, chosen) == uncovered(due, credits, chosen)
  }

  received_is_spent(credits, shares, chosen)
  sum_le(
    range_list(0, credits.size),
    at => spent_in(credits, shares, chosen, at),
    at => usable(credits, chosen, at),
  )
}
