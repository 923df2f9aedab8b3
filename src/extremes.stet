// Proofs that some valid division leaves a month owed the least that we show, and another the most.
// Likewise, one leaves a span of months just what we demand for it.
import ./best { Best, is_best }
import ./calendar { Span, month_count }
import ./division {
  Candidate, Credit, Dues, Share, can_leave, cut_to, is_allowed, is_least_owed, is_valid, owed,
  owed_during, received, spent, total_owed,
}
import ./money { Cents }
import ./shortfall { is_chosen, no_division_does_better, owed_in, reaches, uncovered }

// ## The least
// Start from any valid division, and move cents to the month until it's paid or has all it can get.

pub proof fn least_is_reached(
  due: Dues,
  credits: [Credit],
  shares: [Share],
  chosen: [Bool],
  month: Int,
) {
  require is_valid(due, credits, shares),
    is_only(chosen, month),
    credits.size <= division.max_credits
  decreases owed(due, shares, month)

  claim can_leave(due, credits, month, max(uncovered(due, credits, chosen), 0))

  least = max(uncovered(due, credits, chosen), 0)
  no_division_does_better(due, credits, shares, chosen)
  one_month(due, shares, chosen, month)
  if owed(due, shares, month) == least { return }

  if shares.find_where(
    share => share.cents > 0 and share.month != month and reaches(credits, chosen, share.credit)
  ) is some(at) {
    from = shares[at]
    rest = shares.with_item_at(at, Share { ..from, cents: from.cents - 1 })
    one_cent_less(due, credits, shares, at)
    one_cent_more(due, credits, rest, from.credit, month)
    least_is_reached(
      due,
      credits,
      rest + [Share { credit: from.credit, month, cents: 1 }],
      chosen,
      month,
    )
  } else {
    // No cent can be moved, so one is unspent.
    prove any at in 0..credits.size {
      reaches(credits, chosen, at) and spent(shares, at) < credits[at].cents
    }

    prove every at in 0..credits.size {
      if reaches(credits, chosen, at) and spent(shares, at) < credits[at].cents {
        can_leave(due, credits, month, least)
      }
    } by {
      one_cent_more(due, credits, shares, at, month)
      least_is_reached(
        due,
        credits,
        shares + [Share { credit: at, month, cents: 1 }],
        chosen,
        month,
      )
    }
  }
}

proof fn one_cent_less(due: Dues, credits: [Credit], shares: [Share], at: Int) {
  require is_allowed(due, credits, shares), 0 <= at < shares.size, shares[at].cents > 0

  spec from = shares[at]
  spec rest = shares.with_item_at(at, Share { ..from, cents: from.cents - 1 })

  claim is_allowed(due, credits, rest) and spent(rest, from.credit) < credits[from.credit].cents
  claim every month in 0..month_count {
    owed(due, rest, month) == owed(due, shares, month) + if month == from.month { 1 } else { 0 }
  }

  claim total_owed(due, rest) == total_owed(due, shares) + 1

  sum_differs_at(
    range_list(0, month_count),
    from.month,
    m => owed(due, rest, m),
    m => owed(due, shares, m),
  )
}

proof fn one_cent_more(due: Dues, credits: [Credit], shares: [Share], credit: Int, month: Int) {
  require is_allowed(due, credits, shares), 0 <= credit < credits.size
  require credits[credit].months.first <= month <= credits[credit].months.last
  require spent(shares, credit) < credits[credit].cents, owed(due, shares, month) > 0

  spec more = shares + [Share { credit, month, cents: 1 }]

  claim is_allowed(due, credits, more) and owed(due, more, month) == owed(due, shares, month) - 1
  claim total_owed(due, more) == total_owed(due, shares) - 1

  sum_differs_at(
    range_list(0, month_count),
    month,
    m => owed(due, more, m),
    m => owed(due, shares, m),
  )
}

// ## The most
// Cut the month's award by the most that we show. A valid division of what's left is then a valid
// one of the whole award, since no choice of months is any shorter than the other months alone.

pub proof fn most_is_reached(
  due: Dues,
  credits: List<Credit>,
  month: Int,
  all: Best,
  others: Best,
) {
  require 0 <= month < month_count, credits.size <= division.max_credits
  require is_best(due, credits, all), is_best(due.with_item_at(month, 0), credits, others)

  claim can_leave(due, credits, month, all.outstanding - others.outstanding)

  most = all.outstanding - others.outstanding
  others_due = due.with_item_at(month, 0)
  award_changed(due, credits, others.shares, others.may_be_short, month, 0)
  award_changed(due, credits, all.shares, all.may_be_short, month, 0)
  leaves_the_shortfall(due, credits, all.shares, others.may_be_short)
  leaves_the_shortfall(others_due, credits, others.shares, all.may_be_short)

  cut_due = due.with_item_at(month, due[month] - most)
  cut = Best(cut_due, credits)
  award_changed(due, credits, cut.shares, cut.may_be_short, month, due[month] - most)
  award_changed(due, credits, cut.shares, cut.may_be_short, month, 0)
  leaves_the_shortfall(due, credits, all.shares, cut.may_be_short)

  best.best_is_valid(due, credits, all)
  apart_in_total(due, credits, cut.shares, others.may_be_short, month)
  no_division_does_better(due, credits, cut.shares, others.may_be_short)

  // This is the division that we were after.
  prove is_valid(due, credits, cut.shares) and owed(due, cut.shares, month) == most
}

proof fn award_changed(
  due: Dues,
  credits: [Credit],
  shares: [Share],
  chosen: [Bool],
  month: Int,
  cents: Cents,
) {
  require 0 <= month < month_count

  spec changed = due.with_item_at(month, cents)

  claim total_owed(changed, shares) == total_owed(due, shares) + cents - due[month]
  claim uncovered(changed, credits, chosen)
    == uncovered(due, credits, chosen)
      + if is_chosen(chosen, month) { cents - due[month] } else { 0 }

  sum_differs_at(
    range_list(0, month_count),
    month,
    m => owed(changed, shares, m),
    m => owed(due, shares, m),
  )
}

proof fn leaves_the_shortfall(due: Dues, credits: [Credit], shares: [Share], chosen: [Bool]) {
  require is_allowed(due, credits, shares), chosen.size == month_count

  claim total_owed(due, shares) >= uncovered(due, credits, chosen)

  no_division_does_better(due, credits, shares, chosen)
}

// ## The least for a span
// Take a valid division of the span's awards alone. Then move cents in a valid division of the
// whole file, until it gives each month at least as much.

pub proof fn span_is_least(
  due: Dues,
  credits: [Credit],
  shares: [Share],
  months: Span,
  cut: Dues,
  alone: Best,
) {
  require is_valid(due, credits, shares), cut == cut_to(due, months), is_best(cut, credits, alone)
  require credits.size <= division.max_credits

  claim is_least_owed(due, credits, months, alone.outstanding)

  prove uncovered(due, credits, alone.may_be_short) == alone.outstanding
  prove every other: Candidate {
    if is_allowed(due, credits, other.shares) {
      owed_during(due, other.shares, months) >= alone.outstanding
    }
  } by {
    no_division_does_better(due, credits, other.shares, alone.may_be_short)
    prove owed_in(due, other.shares, alone.may_be_short) <= owed_during(due, other.shares, months)
  }

  prove owed_during(due, alone.shares, months) == alone.outstanding

  can_match(due, credits, months, shares, alone.shares, [], alone.outstanding)
}

// `free + common` is the valid division, and `wanted + common` is the one to match. Each turn takes
// a cent that's wanted for a month with room, and makes it common to both.
proof fn can_match(
  due: Dues,
  credits: [Credit],
  months: Span,
  free: [Share],
  wanted: [Share],
  common: [Share],
  cents: Int,
) {
  require is_valid(due, credits, free + common), is_allowed(due, credits, wanted + common)
  require owed_during(due, wanted + common, months) == cents, credits.size <= division.max_credits
  decreases wanted.sum(share => share.cents)

  claim any found: Candidate {
    is_valid(due, credits, found.shares) and owed_during(due, found.shares, months) <= cents
  }

  if wanted.find_where(share => share.cents > 0 and owed(due, free + common, share.month) > 0)
      is some(at) {
    next = wanted[at]
    cent = Share { ..next, cents: 1 }
    fewer = wanted.with_item_at(at, Share { ..next, cents: next.cents - 1 })
    prove fewer + common
      == (wanted + common).with_item_at(at, Share { ..next, cents: next.cents - 1 })
    one_cent_less(due, credits, wanted + common, at)
    one_cent_more(due, credits, fewer + common, next.credit, next.month)
    prove fewer + common + [cent] == fewer + (common + [cent])

    if free.find_where(share => share.cents > 0 and share.credit == next.credit) is some(place) {
      from = free[place]
      rest = free.with_item_at(place, Share { ..from, cents: from.cents - 1 })
      prove rest + common
        == (free + common).with_item_at(place, Share { ..from, cents: from.cents - 1 })
      one_cent_less(due, credits, free + common, place)
      one_cent_more(due, credits, rest + common, next.credit, next.month)
      prove rest + common + [cent] == rest + (common + [cent])
      can_match(due, credits, months, rest, fewer, common + [cent], cents)
    } else {
      // No cent can be moved, so one is unspent.
      prove spent(free, next.credit) == 0
      one_cent_more(due, credits, free + common, next.credit, next.month)
      prove free + common + [cent] == free + (common + [cent])
      can_match(due, credits, months, free, fewer, common + [cent], cents)
    }
  } else {
    prove every month in 0..month_count {
      owed(due, free + common, month) <= owed(due, wanted + common, month)
    } by {
      prove received(free, month) >= 0
      prove if owed(due, free + common, month) > 0 { received(wanted, month) == 0 }
    }

    prove owed_during(due, free + common, months) <= cents
  }
}

// ## Shared steps

pub spec fn is_only(chosen: [Bool], month: Int) -> Bool {
  0 <= month < month_count
    and chosen.size == month_count
    and every m in 0..month_count { is_chosen(chosen, m) == (m == month) }
}

pub proof fn one_month(due: Dues, shares: [Share], chosen: [Bool], month: Int) {
  require is_only(chosen, month)

  claim owed_in(due, shares, chosen) == owed(due, shares, month)

  sum_differs_at(
    range_list(0, due.size),
    month,
    m => if is_chosen(chosen, m) { owed(due, shares, m) } else { 0 },
    _ => 0,
  )
}

pub proof fn apart_in_total(
  due: [Cents],
  credits: [Credit],
  shares: [Share],
  others: [Bool],
  month: Int,
) {
  require is_allowed(due, credits, shares), 0 <= month < due.size, not is_chosen(others, month)

  claim owed(due, shares, month) + owed_in(due, shares, others) <= total_owed(due, shares)

  sum_differs_at(
    range_list(0, due.size),
    month,
    m => if is_chosen(others, m) { owed(due, shares, m) } else { 0 },
    m => if is_chosen(others, m) or m == month { owed(due, shares, m) } else { 0 },
  )
}
