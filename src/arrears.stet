// What a client is still owed: in all, and at least and at most for each month.
import ./calendar { Month }
import ./division { Credit, Division, Dues, Share, divide, is_allowed, is_valid, owed, total_owed }
import ./money { Cents }
import ./shortfall { is_chosen, owed_in, shortfall }

pub type Arrears {
  pub readonly due: Dues,
  pub readonly credits: List<Credit>,
  pub readonly outstanding: Int,
  pub readonly may_be_short: List<Bool>,  // for each month
  pub readonly shares: List<Share>,
}
  claim @may_be_short.size == @due.size

  // `shares` is a valid division that leaves `outstanding` owed, so every valid division does.
  claim is_valid(@due, @credits, @shares) and @outstanding == total_owed(@due, @shares)

pub fn Arrears.new(take due: Dues, take credits: List<Credit>) -> Arrears {
  claim result.due == due and result.credits == credits

  divided = divide(due, credits)
  may_be_short = short_months(credits, divided)
  outstanding = divided.still_owed.sum()

  // No division leaves less than a shortfall, so one that leaves exactly that is valid.
  if outstanding != shortfall(due, credits, may_be_short) { panic("a better division may exist") }

  prove every other: List<Share> {
    if is_allowed(due, credits, other) { total_owed(due, other) >= outstanding }
  }

  Arrears { due, credits, outstanding, may_be_short, shares: divided.shares }
}

// What's left if the month gets every credit that covers it.
pub fn Arrears.least_owed(self, month: Month) -> Int {
  claim result >= 0
  claim every shares: List<Share> {
    if is_allowed(@due, @credits, shares) { owed(@due, shares, month) >= result }
  }

  var chosen = List.filled(@due.size, false)
  chosen[month] = true
  prove every shares: List<Share> {
    owed_in(@due, shares, chosen) == owed(@due, shares, month)
  } by {
    one_month(@due, shares, chosen, month)
  }

  max(shortfall(@due, @credits, chosen), 0)
}

// What's left if the other months are served first.
pub fn Arrears.most_owed(self, month: Month) -> Int {
  claim every shares: List<Share> {
    if is_valid(@due, @credits, shares) { owed(@due, shares, month) <= result }
  }

  var others_due = @due
  others_due[month] = 0
  var others = short_months(@credits, divide(others_due, @credits))
  others[month] = false

  prove every shares: List<Share> {
    if is_allowed(@due, @credits, shares) {
      owed(@due, shares, month) + owed_in(@due, shares, others) <= total_owed(@due, shares)
    }
  } by {
    if is_allowed(@due, @credits, shares) { apart_in_total(@due, @credits, shares, others, month) }
  }

  @outstanding - shortfall(@due, @credits, others)
}

// The money that none of its months had room for.
pub fn Arrears.unapplied(self) -> Int {
  @credits.sum(credit => credit.cents) - (@due.sum() - @outstanding)
}

// The months that some valid division leaves short. That's those which this one does, and any that
// could pass a share on to one of them. `divide` fills early months first, so it's enough to look
// for a later month to pass it to.
fn short_months(credits: [Credit], divided: Division) -> List<Bool> {
  claim result.size == divided.still_owed.size

  month_count = divided.still_owed.size
  var reach = List.filled(month_count, 0)
  for share in divided.shares {
    reach[share.month] = max(reach[share.month], credits[share.credit].months.last)
  }

  var is_short = List.filled(month_count, false), next_short = month_count
  for month in reverse 0..month_count {
    if divided.still_owed[month] > 0 or reach[month] >= next_short {
      is_short[month] = true
      next_short = month
    }
  }

  is_short
}

// ## Lemmas

proof fn one_month(due: [Cents], shares: [Share], chosen: [Bool], month: Int) {
  require 0 <= month < due.size, every m in 0..due.size { is_chosen(chosen, m) == (m == month) }

  claim owed_in(due, shares, chosen) == owed(due, shares, month)

  sum_differs_at(
    range_list(0, due.size),
    month,
    m => if is_chosen(chosen, m) { owed(due, shares, m) } else { 0 },
    _ => 0,
  )
}

proof fn apart_in_total(
  due: [Cents],
  credits: [Credit],
  shares: [Share],
  others: [Bool],
  month: Int,
) {
  require is_allowed(due, credits, shares), 0 <= month < due.size, not is_chosen(others, month)

  claim owed(due, shares, month) + owed_in(due, shares, others) <= total_owed(due, shares)

  sum_differs_at(
    range_list(0, due.size),
    month,
    m => if is_chosen(others, m) { owed(due, shares, m) } else { 0 },
    m => if is_chosen(others, m) or m == month { owed(due, shares, m) } else { 0 },
  )
}
