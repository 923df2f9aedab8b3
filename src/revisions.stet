// Which award is in force for each month.
import ./calendar { Span, month_count }
import ./money { Cents }

// What an award grants for each month of a span.
pub data Grant { award_id: Int, months: Span, cents: Cents }

// Returns an entry for every month. The grants are in the order that they were decided.
pub fn in_force(grants: [Grant]) -> List<Grant?> {
  claim result.size == month_count

  // Each month has the latest grant that names it, if any does.
  claim every month, found in result { found == latest(grants, month) }

  var found = List<Grant?>.filled(month_count, none)
  for grant in grants {
    for month in grant.months.first..=grant.months.last { found[month] = grant }
  }

  found
}

pub spec fn latest(grants: [Grant], month: Int) -> Grant? {
  newest = grants.last() else return none
  if newest.months.first <= month <= newest.months.last { return newest }
  latest(grants[..grants.size - 1], month)
}

// Whatever came before it, a revision sets the months that it names, and changes no other.
pub proof fn revision_replaces_only_its_months(grants: [Grant], month: Int) {
  require grants.size > 0, 0 <= month < month_count

  claim {
    revision = grants[grants.size - 1]
    before = in_force(grants[..grants.size - 1])[month]
    in_force(grants)[month] == if revision.months.covers(month) { some(revision) } else { before }
  }
}
