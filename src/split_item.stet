// The whole demand's items that a demand for some months splits.
import json { Json }
import ./arrears { Arrears }
import ./calendar { Month, Span }
import ./groups { choose, group_owed, is_split, linked_months }
import ./money { Money }
import ./shortfall { shortfall }

// An item of the whole demand that has months both inside and outside those that were asked for.
// Demands for its parts may add up to less than it's owed.
pub data SplitItem is Json { months: Span, owed: Money }

// This only groups the whole demand's months, since it's their ranges that make its items slow.
pub fn split_items(whole: Arrears, asked: Span) -> List<SplitItem> {
  claim lists_splits(result, whole, linked_months(whole), asked)

  linked_months(whole)
    .filter(
      months => months.any(month => asked.covers(month))
        and months.any(month => not asked.covers(month))
    )
    .map(months => SplitItem {
      months: Span { first: months[0], last: months[months.size - 1] },
      owed: Money.units(shortfall(whole.due, whole.credits, choose(months))),
    })
}

// It has this amount, and the span from the first of these months to the last.
pub spec fn describes(listed: SplitItem, months: [Int], cents: Int) -> Bool {
  months.first() == listed.months.first
    and months.last() == listed.months.last
    and listed.owed.units == cents
}

// It describes each group that the asked months split, and nothing else.
pub spec fn lists_splits(
  list: [SplitItem],
  whole: Arrears,
  linked: [List<Month>],
  asked: Span,
) -> Bool {
  (every months in linked {
    if is_split(months, asked) {
      any listed in list { describes(listed, months, group_owed(whole, months)) }
    }
  })
    and every listed in list {
      any months in linked {
        is_split(months, asked) and describes(listed, months, group_owed(whole, months))
      }
    }
}
