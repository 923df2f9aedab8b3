// Amounts come in and go out as exact decimals, and are worked on in cents.

pub type Money = Decimal(2)

// What one line of an award or a notice may state.
pub type Amount = Money where 0 <= it <= 10_000_000
pub type Cents = Int where 0 <= it <= 1_000_000_000
