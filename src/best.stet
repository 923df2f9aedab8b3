// Finds a valid division. The one that `divide` makes gives the months that may be short all that
// they can get, and pays the rest in full. So it leaves just their shortfall, which any other does.
import ./calendar { month_count }
import ./division {
  Credit, Division, Dues, Share, divide, end, is_allowed, is_blocked, is_greedy, is_valid, owed,
  total_owed,
}
import ./money { Cents }
import ./shortfall {
  gets_all_it_can, is_chosen, no_division_does_better, owed_in, reaches, uncovered,
}

// A division that leaves the least owed, with what it shows about every other valid one.
pub data Best {
  shares: List<Share>,
  outstanding: Int,
  may_be_short: List<Bool>,  // for each month
}

pub spec fn is_best(due: [Cents], credits: [Credit], best: Best) -> Bool {
  best.may_be_short.size == due.size
    and is_allowed(due, credits, best.shares)
    and gets_all_it_can(credits, best.shares, best.may_be_short)
    and (every month, is_short in best.may_be_short {
      if is_short { due[month] > 0 } else { owed(due, best.shares, month) == 0 }
    })
    and best.outstanding == total_owed(due, best.shares)
    and best.outstanding == uncovered(due, credits, best.may_be_short)
}

pub fn Best.new(due: Dues, credits: [Credit]) -> Best {
  require credits.size <= division.max_credits

  claim never panics
  claim terminates
  claim is_best(due, credits, result)

  divided = divide(due, credits)
  may_be_short = short_months(credits, divided)
  proof short_months_get_all(due, credits, divided, may_be_short)
  proof no_division_does_better(due, credits, divided.shares, may_be_short)

  // All that's left owed is in those months, and it's exactly their shortfall.
  prove owed_in(due, divided.shares, may_be_short) == total_owed(due, divided.shares)
  Best { outstanding: divided.still_owed.sum(), shares: divided.shares, may_be_short }
}

// The months that some valid division leaves short. That's those which this one does, and any that
// could pass a share on to one of them. `divide` fills early months first, so it's enough to look
// for a later month to pass it to.
fn short_months(credits: [Credit], divided: Division) -> List<Bool> {
  claim result.size == divided.still_owed.size
  claim every month, is_short in result {
    is_short == is_left_short(credits, divided, result, month)
  }

  count = divided.still_owed.size
  var reach = List.filled(count, 0)
  for at, share in divided.shares {
    invariant every earlier in divided.shares[..at] {
      0 <= earlier.month < count and reach[earlier.month] >= end(credits, earlier.credit)
    }

    invariant every month, last in reach {
      last == 0 or any earlier in divided.shares {
        earlier.month == month and end(credits, earlier.credit) == last
      }
    }

    reach[share.month] = max(reach[share.month], credits[share.credit].months.last)
  }

  var is_short = List.filled(count, false), next_short = month_count
  for month in reverse 0..count {
    invariant is_short.size == count and every m in 0..min(next_short, count) { not is_short[m] }
    invariant next_short == month_count or (month <= next_short < count and is_short[next_short])

    if divided.still_owed[month] > 0 or reach[month] >= next_short {
      is_short[month] = true
      next_short = month
    }
  }

  is_short
}

// ## The proof

spec fn is_left_short(credits: [Credit], divided: Division, short: [Bool], month: Int) -> Bool {
  (divided.still_owed.get(month) else 0) > 0 or any share in divided.shares {
    share.month == month
      and any later in month + 1..=end(credits, share.credit) { is_chosen(short, later) }
  }
}

// A credit that's blocked at a short month also covers a short month where it isn't blocked.
proof fn covers_a_later_one(
  credits: [Credit],
  divided: Division,
  short: [Bool],
  at: Int,
  until: Int,
  month: Int,
) {
  require every m, is_short in short { is_short == is_left_short(credits, divided, short, m) }
  require 0 <= at < credits.size, is_blocked(credits, divided.shares, divided.still_owed, at, until)
  require credits[at].months.first <= month <= credits[at].months.last, is_chosen(short, month)
  decreases short.size - month

  claim any later in until..=credits[at].months.last { is_chosen(short, later) }

  if month < until {
    prove every later in month + 1..=credits[at].months.last {
      if is_chosen(short, later) {
        any last in until..=credits[at].months.last { is_chosen(short, last) }
      }
    } by {
      covers_a_later_one(credits, divided, short, at, until, later)
    }
  }
}

proof fn short_months_get_all(due: [Cents], credits: [Credit], divided: Division, short: [Bool]) {
  require is_allowed(due, credits, divided.shares),
    is_greedy(credits, divided.shares, divided.still_owed)
  require short.size == due.size, divided.still_owed.size == due.size
  require every month, cents in divided.still_owed { cents == owed(due, divided.shares, month) }
  require every m, is_short in short { is_short == is_left_short(credits, divided, short, m) }

  claim gets_all_it_can(credits, divided.shares, short)
  claim every month, is_short in short {
    if is_short { due[month] > 0 }
  }

  prove every at, credit in credits {
    every month in credit.months.first..=credit.months.last {
      if is_chosen(short, month) and division.spent(divided.shares, at) != credit.cents { false }
    }
  } by {
    covers_a_later_one(credits, divided, short, at, credit.months.last + 1, month)
  }

  prove every share in divided.shares {
    every month in credits[share.credit].months.first..=end(credits, share.credit) {
      if is_chosen(short, month) { is_chosen(short, share.month) }
    }
  } by {
    covers_a_later_one(credits, divided, short, share.credit, share.month, month)
  }
}

pub proof fn best_is_valid(due: [Cents], credits: [Credit], best: Best) {
  require is_best(due, credits, best)

  claim is_valid(due, credits, best.shares)

  prove every other: List<Share> {
    if is_allowed(due, credits, other) { total_owed(due, other) >= best.outstanding }
  } by {
    no_division_does_better(due, credits, other, best.may_be_short)
  }
}
