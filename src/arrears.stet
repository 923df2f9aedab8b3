// What a client is still owed: in all, and at least and at most for each month.
import ./best { Best, is_best }
import ./calendar { Month, Span, month_count }
import ./division {
  Credit, Dues, Share, can_leave, cut_to, is_allowed, is_least_owed, is_valid, owed, total_owed,
}
import ./extremes
import ./money { Cents }
import ./shortfall { is_chosen, no_division_does_better, owed_in, shortfall, uncovered }

pub type Arrears {
  pub readonly due: Dues,
  pub readonly credits: List<Credit>,
  pub readonly best: Best,
}
  claim @credits.size <= division.max_credits
  claim is_best(@due, @credits, @best)

  // The best division is valid, so every valid one leaves as much outstanding.
  claim is_valid(@due, @credits, @best.shares)
    and @best.outstanding == total_owed(@due, @best.shares)

  // Every valid one pays a month in full, unless it's one that may be short.
  claim every shares: List<Share> {
    every month, is_short in @best.may_be_short {
      if is_valid(@due, @credits, shares) and not is_short { owed(@due, shares, month) == 0 }
    }
  }

pub fn Arrears.new(take due: Dues, take credits: List<Credit>) -> Arrears {
  claim result.due == due and result.credits == credits

  found = Best(due, credits)
  proof best.best_is_valid(due, credits, found)
  prove every other: List<Share> {
    every month, is_short in found.may_be_short {
      if is_valid(due, credits, other) and not is_short { owed(due, other, month) == 0 }
    }
  } by {
    extremes.apart_in_total(due, credits, other, found.may_be_short, month)
    no_division_does_better(due, credits, other, found.may_be_short)
  }

  Arrears { due, credits, best: found }
}

// What's left if the month gets every credit that covers it.
pub fn Arrears.least_owed(self, month: Month) -> Int {
  claim result >= 0
  claim can_leave(@due, @credits, month, result)
  claim every shares: List<Share> {
    if is_allowed(@due, @credits, shares) { owed(@due, shares, month) >= result }
  }

  var chosen = List.filled(@due.size, false)
  chosen[month] = true

  proof extremes.least_is_reached(@due, @credits, @best.shares, chosen, month)
  max(shortfall(@due, @credits, chosen), 0)
}

// What's left if the other months are served first.
pub fn Arrears.most_owed(self, month: Month) -> Int {
  claim can_leave(@due, @credits, month, result)
  claim every shares: List<Share> {
    if is_valid(@due, @credits, shares) { owed(@due, shares, month) <= result }
  }

  var others_due = @due
  others_due[month] = 0
  others = Best(others_due, @credits)

  prove uncovered(@due, @credits, others.may_be_short) == others.outstanding
  prove every shares: List<Share> {
    if is_allowed(@due, @credits, shares) {
      owed(@due, shares, month) + others.outstanding <= total_owed(@due, shares)
    }
  } by {
    extremes.apart_in_total(@due, @credits, shares, others.may_be_short, month)
    no_division_does_better(@due, @credits, shares, others.may_be_short)
  }

  proof extremes.most_is_reached(@due, @credits, month, @best, others)
  @best.outstanding - others.outstanding
}

// The arrears if these months are served first, which is as if no other had an award. A credit that
// also covers other months may all have gone to these, so it counts in full.
pub fn Arrears.within(self, months: Span) -> Arrears {
  claim result.due == cut_to(@due, months) and result.credits == @credits
  claim is_least_owed(@due, @credits, months, result.best.outstanding) by {
    extremes.span_is_least(@due, @credits, @best.shares, months, result.due, result.best)
  }

  claim if @due == cut_to(@due, months) { result == self }

  due: List<Cents> =
    List.filled_by(month_count, month => if months.covers(month) { @due[month] } else { 0 })
  if due == @due { return self }  // There's no need to divide it again.
  Arrears(due, @credits)
}

// The money that none of its months had room for.
pub fn Arrears.unapplied(self) -> Int {
  @credits.sum(credit => credit.cents) - (@due.sum() - @best.outstanding)
}
