// What it means to divide payments among months, and a way to do it that leaves the least owed.
import ./calendar { Span, month_count }
import ./money { Cents }

// What was awarded for each month.
pub type Dues = List<Cents> where it.size == month_count

// A payment or a stated deduction, with the months that it may count toward.
pub data Credit { months: Span, cents: Cents }

// The part of a credit that counts toward one month. A division is a list of these.
pub data Share { credit: Int, month: Int, cents: Int }

// ## The rules

pub spec fn spent(shares: [Share], credit: Int) -> Int {
  shares.sum(share => if share.credit == credit { share.cents } else { 0 })
}

pub spec fn received(shares: [Share], month: Int) -> Int {
  shares.sum(share => if share.month == month { share.cents } else { 0 })
}

pub spec fn owed(due: [Cents], shares: [Share], month: Int) -> Int {
  (due.get(month) else 0) - received(shares, month)
}

pub spec fn total_owed(due: [Cents], shares: [Share]) -> Int {
  range_list(0, due.size).sum(month => owed(due, shares, month))
}

// A payment counts only toward the months that its notice covers.
pub spec fn is_in_span(credits: [Credit], share: Share) -> Bool {
  0 <= share.credit < credits.size
    and credits[share.credit].months.first <= share.month <= credits[share.credit].months.last
}

// Each share is in its span, no cent counts twice, and no month gets more than its award.
pub spec fn is_allowed(due: [Cents], credits: [Credit], shares: [Share]) -> Bool {
  (every share in shares { share.cents >= 0 and is_in_span(credits, share) })
    and (every at, credit in credits { spent(shares, at) <= credit.cents })
    and (every month, cents in due { received(shares, month) <= cents })
}

// A valid division also leaves no money out that could have been placed.
pub spec fn is_valid(due: [Cents], credits: [Credit], shares: [Share]) -> Bool {
  is_allowed(due, credits, shares) and every other: List<Share> {
    if is_allowed(due, credits, other) { total_owed(due, shares) <= total_owed(due, other) }
  }
}

// ## Dividing

pub data Division { shares: List<Share>, still_owed: List<Cents> }

// The credit that ends soonest goes first, and fills its earliest months. That keeps the later
// months for the credits that can reach them.
pub fn divide(due: Dues, credits: [Credit]) -> Division {
  claim is_allowed(due, credits, result.shares)
  claim result.still_owed.size == due.size
  claim every month, cents in result.still_owed { cents == owed(due, result.shares, month) }

  var order = List.filled_by(credits.size, at => at)
  order.sort_by_int(at => credits[at].months.last)

  var shares = List<Share>(), open = OpenMonths()
  var still_owed: List<Cents> = due, unspent = credits.map(credit => credit.cents)
  for credit in order {
    invariant is_tallied(due, credits, shares, still_owed, unspent)

    months = credits[credit].months
    while unspent[credit] > 0 {
      month = open.first_from(months.first)
      if month > months.last { break }

      cents = min(unspent[credit], still_owed[month])
      if cents > 0 { shares.push(Share { credit, month, cents }) }
      unspent[credit] -= cents
      still_owed[month] -= cents
      if still_owed[month] == 0 { open.close(month) }
    }
  }

  Division { shares, still_owed }
}

spec fn is_tallied(
  due: [Cents],
  credits: [Credit],
  shares: [Share],
  still_owed: [Cents],
  unspent: [Cents],
) -> Bool {
  still_owed.size == due.size
    and unspent.size == credits.size
    and (every share in shares { share.cents >= 0 and is_in_span(credits, share) })
    and (every at, cents in unspent { cents == credits[at].cents - spent(shares, at) })
    and (every month, cents in still_owed { cents == due[month] - received(shares, month) })
}

// The months that may still have room. An open month points at itself and a closed one points
// ahead, so a long run of paid months isn't walked again for every credit.
type OpenMonths { next: List<Int> }
  claim every month, ahead in @next { ahead >= month }

fn OpenMonths.new() -> OpenMonths {
  OpenMonths { next: List.filled_by(month_count + 1, month => month) }
}

fn OpenMonths.close(edit self, month: Int) { @next[month] = month + 1 }

// Returns month_count if none is left.
fn OpenMonths.first_from(edit self, start: Int) -> Int {
  claim result >= start

  var month = start
  while @next[month] != month {
    @next[month] = @next[@next[month]]
    month = @next[month]
  }

  month
}
