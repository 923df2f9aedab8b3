// What it means to divide payments among months, and a way to do it that leaves the least owed.
import ./calendar { Month, Span, month_count }
import ./money { Cents }

// What was awarded for each month.
pub type Dues = List<Cents> where it.size == month_count

// A payment or a stated deduction, with the months that it may count toward.
pub data Credit { months: Span, cents: Cents }

// This is far more than the quotas allow. It's here to show that a division fits in a list.
pub const max_credits = 1 << 32

// The part of a credit that counts toward one month. A division is a list of these.
pub data Share { credit: Int, month: Int, cents: Int }

// ## The rules

pub spec fn spent(shares: [Share], credit: Int) -> Int {
  shares.sum(share => if share.credit == credit { share.cents } else { 0 })
}

pub spec fn received(shares: [Share], month: Int) -> Int {
  shares.sum(share => if share.month == month { share.cents } else { 0 })
}

pub spec fn owed(due: [Cents], shares: [Share], month: Int) -> Int {
  (due.get(month) else 0) - received(shares, month)
}

pub spec fn total_owed(due: [Cents], shares: [Share]) -> Int {
  range_list(0, due.size).sum(month => owed(due, shares, month))
}

// A payment counts only toward the months that its notice covers.
pub spec fn is_in_span(credits: [Credit], share: Share) -> Bool {
  0 <= share.credit < credits.size
    and credits[share.credit].months.first <= share.month <= credits[share.credit].months.last
}

// Each share is in its span, no cent counts twice, and no month gets more than its award.
pub spec fn is_allowed(due: [Cents], credits: [Credit], shares: [Share]) -> Bool {
  (every share in shares { share.cents >= 0 and is_in_span(credits, share) })
    and (every at, credit in credits { spent(shares, at) <= credit.cents })
    and (every month, cents in due { received(shares, month) <= cents })
}

// A valid division also leaves no money out that could have been placed.
pub spec fn is_valid(due: [Cents], credits: [Credit], shares: [Share]) -> Bool {
  is_allowed(due, credits, shares) and every other: List<Share> {
    if is_allowed(due, credits, other) { total_owed(due, shares) <= total_owed(due, other) }
  }
}

// Any division at all, even one that's too long for the program to hold.
pub spec data Candidate { shares: List<Share> }

// Some valid division leaves exactly this much owed for the month.
pub spec fn can_leave(due: [Cents], credits: [Credit], month: Int, cents: Int) -> Bool {
  any found: Candidate {
    is_valid(due, credits, found.shares) and owed(due, found.shares, month) == cents
  }
}

pub spec fn owed_during(due: [Cents], shares: [Share], months: Span) -> Int {
  range_list(0, due.size)
    .sum(month => if months.first <= month <= months.last { owed(due, shares, month) } else { 0 })
}

// No division leaves less owed for these months together, and a valid one leaves exactly this.
pub spec fn is_least_owed(due: [Cents], credits: [Credit], months: Span, cents: Int) -> Bool {
  (every other: Candidate {
    if is_allowed(due, credits, other.shares) { owed_during(due, other.shares, months) >= cents }
  })
    and any found: Candidate {
      is_valid(due, credits, found.shares) and owed_during(due, found.shares, months) == cents
    }
}

// The awards for these months, and none for any other.
pub spec fn cut_to(due: [Cents], months: Span) -> [Cents] {
  range_list(0, due.size)
    .map(month => if months.first <= month <= months.last { due[month] } else { 0 })
}

// ## Dividing

pub data Division { shares: List<Share>, still_owed: List<Cents> }

// The credit that ends soonest goes first, and fills its earliest months. That keeps the later
// months for the credits that can reach them.
pub fn divide(due: Dues, credits: [Credit]) -> Division {
  require credits.size <= max_credits

  claim never panics
  claim terminates
  claim is_allowed(due, credits, result.shares)
  claim result.still_owed.size == due.size
  claim every month, cents in result.still_owed { cents == owed(due, result.shares, month) }
  claim is_greedy(credits, result.shares, result.still_owed)

  var order = List.filled_by(credits.size, at => at)
  order.sort_by_int(at => credits[at].months.last)

  var shares = List<Share>(), open = OpenMonths()
  var still_owed: List<Cents> = due, unspent = credits.map(credit => credit.cents)
  for turn, credit in order {
    // Each share closes a month or uses up a credit, so the list of them stays short.
    invariant shares.size + open.open_count() <= turn + month_count
    invariant is_tallied(due, credits, shares, still_owed, unspent)
    invariant every month in 0..month_count { open.is_open(month) or still_owed[month] == 0 }
    invariant has_no_gaps(credits, shares, still_owed)

    // This is what the sort is for.
    invariant every share in shares {
      every later in turn..order.size { end(credits, share.credit) <= end(credits, order[later]) }
    }

    invariant every done in 0..turn {
      unspent[order[done]] == 0
        or is_blocked(credits, shares, still_owed, order[done], end(credits, order[done]) + 1)
    }

    months = credits[credit].months
    while unspent[credit] > 0 {
      decreases unspent[credit] + open.open_count()
      invariant shares.size + open.open_count()
        <= turn + month_count + if unspent[credit] == 0 { 1 } else { 0 }

      // The two running totals always match the shares.
      invariant is_tallied(due, credits, shares, still_owed, unspent)

      // So no month that this credit passes over was paid by one that could have gone later.
      invariant every share in shares { end(credits, share.credit) <= months.last }

      month = open.first_from(months.first)
      if month > months.last { break }

      cents = min(unspent[credit], still_owed[month])
      if cents > 0 { shares.push(Share { credit, month, cents }) }
      unspent[credit] -= cents
      still_owed[month] -= cents
      if still_owed[month] == 0 { open.close(month) }
    }
  }

  Division { shares, still_owed }
}

// A credit passes over a month, or has money left, only if it's blocked.
pub spec fn is_greedy(credits: [Credit], shares: [Share], still_owed: [Cents]) -> Bool {
  has_no_gaps(credits, shares, still_owed) and every at, credit in credits {
    spent(shares, at) == credit.cents
      or is_blocked(credits, shares, still_owed, at, credit.months.last + 1)
  }
}

spec fn has_no_gaps(credits: [Credit], shares: [Share], still_owed: [Cents]) -> Bool {
  every share in shares {
    share.cents > 0 and is_blocked(credits, shares, still_owed, share.credit, share.month)
  }
}

// The credit's months before `until` are paid in full, by credits that end no later than it does.
pub spec fn is_blocked(
  credits: [Credit],
  shares: [Share],
  still_owed: [Cents],
  at: Int,
  until: Int,
) -> Bool {
  credit = credits.get(at) else return false
  (every month in credit.months.first..until { still_owed.get(month) == 0 })
    and every share in shares {
      if credit.months.first <= share.month < until {
        end(credits, share.credit) <= credit.months.last
      }
    }
}

pub spec fn end(credits: [Credit], at: Int) -> Int { credits.get(at)?.months.last else 0 }

spec fn is_tallied(
  due: [Cents],
  credits: [Credit],
  shares: [Share],
  still_owed: [Cents],
  unspent: [Cents],
) -> Bool {
  still_owed.size == due.size
    and unspent.size == credits.size
    and (every share in shares { share.cents >= 0 and is_in_span(credits, share) })
    and (every at, cents in unspent { cents == credits[at].cents - spent(shares, at) })
    and (every month, cents in still_owed { cents == due[month] - received(shares, month) })
}

// The months that may still have room. An open month points at itself and a closed one points
// ahead, so a long run of paid months isn't walked again for every credit.
type OpenMonths { next: List<Int> }
  claim @next.size == month_count + 1
  claim every month, ahead in @next { month <= ahead <= month_count }
  claim every month, ahead in @next {
    every skipped in month..ahead { @next[skipped] != skipped }
  }

spec fn OpenMonths.is_open(self, month: Int) -> Bool { @next.get(month) == month }

spec fn OpenMonths.open_count(self) -> Int {
  range_list(0, month_count).sum(month => if @is_open(month) { 1 } else { 0 })
}

fn OpenMonths.new() -> OpenMonths {
  claim every month in 0..month_count { result.is_open(month) }

  OpenMonths { next: List.filled_by(month_count + 1, month => month) }
}

fn OpenMonths.close(edit self, month: Month) {
  claim every other in 0..month_count {
    @is_open(other) == (other != month and (old self).is_open(other))
  }

  claim if (old self).is_open(month) { @open_count() == (old self).open_count() - 1 }

  @next[month] = month + 1
  proof sum_differs_at(
    range_list(0, month_count),
    month,
    m => if @is_open(m) { 1 } else { 0 },
    m => if (old self).is_open(m) { 1 } else { 0 },
  )
}

// Returns month_count if none is left.
fn OpenMonths.first_from(edit self, start: Month) -> Int {
  claim start <= result <= month_count and @is_open(result)
  claim every skipped in start..result { not @is_open(skipped) }
  claim every month in 0..month_count { @is_open(month) == (old self).is_open(month) }
  claim @open_count() == (old self).open_count()

  var month: Int = start
  while @next[month] != month {
    decreases month_count - month

    @next[month] = @next[@next[month]]
    month = @next[month]
  }

  month
}
