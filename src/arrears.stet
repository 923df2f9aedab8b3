// What a client is still owed: in all, and at least and at most for each month.
import ./best { Best, is_best }
import ./calendar { Month }
import ./division { Credit, Dues, Share, is_allowed, is_valid, owed, total_owed }
import ./money { Cents }
import ./shortfall { is_chosen, no_division_does_better, owed_in, shortfall, uncovered }

pub type Arrears {
  pub readonly due: Dues,
  pub readonly credits: List<Credit>,
  pub readonly outstanding: Int,
  pub readonly may_be_short: List<Bool>,  // for each month
  pub readonly shares: List<Share>,
}
  claim is_best(@due, @credits, Best {
    shares: @shares,
    outstanding: @outstanding,
    may_be_short: @may_be_short,
  })

  // `shares` is a valid division that leaves `outstanding` owed, so every valid division does.
  claim is_valid(@due, @credits, @shares) and @outstanding == total_owed(@due, @shares)

pub fn Arrears.new(take due: Dues, take credits: List<Credit>) -> Arrears {
  claim result.due == due and result.credits == credits

  found = Best(due, credits)
  proof best.best_is_valid(due, credits, found)
  Best { shares, outstanding, may_be_short } = take found
  Arrears { due, credits, outstanding, may_be_short, shares }
}

// What's left if the month gets every credit that covers it.
pub fn Arrears.least_owed(self, month: Month) -> Int {
  claim result >= 0
  claim every shares: List<Share> {
    if is_allowed(@due, @credits, shares) { owed(@due, shares, month) >= result }
  }

  var chosen = List.filled(@due.size, false)
  chosen[month] = true
  prove every shares: List<Share> {
    owed_in(@due, shares, chosen) == owed(@due, shares, month)
  } by {
    one_month(@due, shares, chosen, month)
  }

  max(shortfall(@due, @credits, chosen), 0)
}

// What's left if the other months are served first.
pub fn Arrears.most_owed(self, month: Month) -> Int {
  claim every shares: List<Share> {
    if is_valid(@due, @credits, shares) { owed(@due, shares, month) <= result }
  }

  var others_due = @due
  others_due[month] = 0
  others = Best(others_due, @credits)

  prove uncovered(@due, @credits, others.may_be_short) == others.outstanding
  prove every shares: List<Share> {
    if is_allowed(@due, @credits, shares) {
      owed(@due, shares, month) + others.outstanding <= total_owed(@due, shares)
    }
  } by {
    apart_in_total(@due, @credits, shares, others.may_be_short, month)
    no_division_does_better(@due, @credits, shares, others.may_be_short)
  }

  @outstanding - others.outstanding
}

// The money that none of its months had room for.
pub fn Arrears.unapplied(self) -> Int {
  @credits.sum(credit => credit.cents) - (@due.sum() - @outstanding)
}

// ## Lemmas

proof fn one_month(due: [Cents], shares: [Share], chosen: [Bool], month: Int) {
  require 0 <= month < due.size, every m in 0..due.size { is_chosen(chosen, m) == (m == month) }

  claim owed_in(due, shares, chosen) == owed(due, shares, month)

  sum_differs_at(
    range_list(0, due.size),
    month,
    m => if is_chosen(chosen, m) { owed(due, shares, m) } else { 0 },
    _ => 0,
  )
}

proof fn apart_in_total(
  due: [Cents],
  credits: [Credit],
  shares: [Share],
  others: [Bool],
  month: Int,
) {
  require is_allowed(due, credits, shares), 0 <= month < due.size, not is_chosen(others, month)

  claim owed(due, shares, month) + owed_in(due, shares, others) <= total_owed(due, shares)

  sum_differs_at(
    range_list(0, due.size),
    month,
    m => if is_chosen(others, m) { owed(due, shares, m) } else { 0 },
    m => if is_chosen(others, m) or m == month { owed(due, shares, m) } else { 0 },
  )
}
