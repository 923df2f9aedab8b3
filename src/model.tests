// A slow model that tries every division, a cent at a time. It calls nothing of the program's.

import random

pub const months = 6

pub type Few = Int where 0 <= it <= 4
pub type Position = Int where 0 <= it < months

// It covers the months from one end to the other, whichever comes first.
pub data Payment { one_end: Position, other_end: Position, cents: Few }

pub fn Payment.first(self) -> Int { min(@one_end, @other_end) }
pub fn Payment.last(self) -> Int { max(@one_end, @other_end) }

// What each valid division leaves owed for each month.
pub fn outcomes(awards: [Int], payments: [Payment]) -> List<List<Int>> {
  var found = Set<List<Int>>()
  _ = found.add(copy awards)
  for payment in payments {
    for _ in 0..payment.cents {
      // The cent is left out, or goes to one month that it covers and that isn't paid yet.
      for before in found.keys() {
        for month in payment.first()..=payment.last() {
          if before[month] == 0 { continue }
          var after = copy before
          after[month] -= 1
          _ = found.add(after)
        }
      }
    }
  }

  least = found.map(left => left.sum()).min()
  found.keys().filter(left => left.sum() == least)
}

// Generated values lean toward the ends of their ranges, so these come from a seed.
pub fn random_case(seed: Int) -> (List<Int>, List<Payment>) {
  var rng = random.new(u64(seed))
  awards = List.filled_by(months, _ => rng.below(4))
  payments = List.filled_by(rng.below(7), _ => Payment {
    one_end: rng.below(months),
    other_end: rng.below(months),
    cents: rng.below(5),
  })

  (awards, payments)
}
