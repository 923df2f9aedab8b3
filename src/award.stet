// An appeal's award, as a caseworker enters it.
import json { Json }
import sql { Row }
import time { Date }
import ./calendar { Span, month_count }
import ./fields { Label }
import ./money { Amount }
import ./revisions { Grant, latest }

pub data Period is Json { months: Span, monthly: Amount }

pub type Periods = List<Period>
  where 1 <= it.size <= 240 and not has_overlap(it),
    "must have 1 to 240 periods that share no month"

fn has_overlap(periods: [Period]) -> Bool {
  for at, period in periods {
    if periods[..at].any(earlier => earlier.months.overlaps(period.months)) { return true }
  }

  false
}

pub data NewAward is Json { reference: Label, decided_on: Date, periods: Periods }

pub data Award is Json, Row {
  id: Int,
  reference: Text,
  decided_on: Date,
  periods: json.AsText<List<Period>>,
  entered_by: Int,
  entered_at: Moment,
  voided_by: Int? = none,
  voided_at: Moment? = none,
}

// ## Which award is in force

pub spec fn names(award: Award, month: Int) -> Bool {
  any period in award.periods.value { period.months.first <= month <= period.months.last }
}

// It was decided on a later day, or on the same day and entered later.
pub spec fn revises(later: Award, earlier: Award) -> Bool {
  later.decided_on > earlier.decided_on
    or (later.decided_on == earlier.decided_on and later.id > earlier.id)
}

pub spec fn gives(award: Award, grant: Grant) -> Bool {
  grant.award_id == award.id and any period in award.periods.value {
    period.months == grant.months and period.monthly.units == grant.cents
  }
}

// A month has what an award gives it, unless another that names the month revises that one. It has
// nothing only if no award names it.
pub spec fn is_in_force(awards: [Award], month: Int, found: Grant?) -> Bool {
  grant = found else return every award in awards { not names(award, month) }
  grant.months.first <= month <= grant.months.last and any award in awards {
    gives(award, grant)
      and every other in awards { not (names(other, month) and revises(other, award)) }
  }
}

// Returns an entry for every month. The awards may be in any order.
pub fn in_force(awards: [Award]) -> List<Grant?> {
  claim result.size == month_count
  claim every month, found in result { is_in_force(awards, month, found) }

  revisions.in_force(grants(awards))
}

// In the order that they were decided, since an old decision may be entered after its revision.
fn grants(awards: [Award]) -> List<Grant> {
  claim every month in 0..month_count { is_in_force(awards, month, latest(result, month)) }

  ordered = awards.sorted_by(award => (award.decided_on, award.id))

  var found = List<Grant>()
  for at, award in ordered {
    invariant every month in 0..month_count {
      is_in_force(ordered[..at], month, latest(found, month))
    }

    spec before = found
    for i, period in award.periods.value {
      invariant every month in 0..month_count {
        is_revised(award, i, month, latest(before, month), latest(found, month))
      }

      found.push(Grant { award_id: award.id, months: period.months, cents: period.monthly.units })
    }
  }

  prove every month in 0..month_count { is_in_force(awards, month, latest(found, month)) } by {
    order_is_ignored(ordered, awards, month, latest(found, month))
  }

  found
}

// ## Which awards may be added

// Their dates can't say which of the two revises the other.
spec fn clashes(award: Award, new: NewAward) -> Bool {
  award.decided_on == new.decided_on and any month in 0..month_count {
    names(award, month)
      and any period in new.periods { period.months.first <= month <= period.months.last }
  }
}

// Returns the lowest id of the awards that share their date and a month with the new one.
pub fn first_clash(awards: [Award], new: NewAward) -> Int? {
  claim every award in awards {
    if clashes(award, new) { result is some(id) and id <= award.id }
  }

  claim if result is some(id) {
    any award in awards { award.id == id and clashes(award, new) }
  }

  awards.filter(award => award.clashes_with(new)).map(award => award.id).min()
}

fn Award.clashes_with(self, new: NewAward) -> Bool {
  claim result == clashes(self, new)

  // Spans that overlap share the later of their first months.
  prove every period in @periods.value {
    every other in new.periods {
      if other.months.overlaps(period.months) {
        names(self, max(period.months.first, other.months.first))
      }
    }
  }

  @decided_on == new.decided_on
    and @periods.value.any(period => new.periods.any(other => other.months.overlaps(period.months)))
}

// ## The proof

// What the award's first `count` periods make of a month.
spec fn is_revised(award: Award, count: Int, month: Int, before: Grant?, after: Grant?) -> Bool {
  (after is some(grant)
      and grant.months.first <= month <= grant.months.last
      and gives(award, grant))
    or (after == before and every i, period in award.periods.value {
      i >= count or not (period.months.first <= month <= period.months.last)
    })
}

proof fn order_is_ignored(ordered: [Award], awards: [Award], month: Int, found: Grant?) {
  require is_permutation(ordered, awards), is_in_force(ordered, month, found)

  claim is_in_force(awards, month, found)
}
