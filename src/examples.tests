// Short ways to write the core's inputs in a test.
import ./calendar { Span, month_count }
import ./division { Credit, Dues }
import ./money { Cents }

// The awards for the first months. Nothing is awarded for the rest.
pub fn dues(first_months: [Cents]) -> Dues {
  List.filled_by(month_count, month => first_months.get(month) else 0)
}

pub fn credit(first: Int, last: Int, cents: Cents) -> Credit {
  Credit { months: Span { first, last }, cents }
}
