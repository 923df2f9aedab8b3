// An appeal's award, as a caseworker enters it.
import json { Json }
import sql { Row }
import time { Date }
import ./calendar { Span }
import ./fields { Label }
import ./money { Amount }
import ./revisions { Grant }

pub data Period is Json { months: Span, monthly: Amount }

pub type Periods = List<Period>
  where 1 <= it.size <= 240 and not has_overlap(it),
    "must have 1 to 240 periods that share no month"

fn has_overlap(periods: [Period]) -> Bool {
  for at, period in periods {
    if periods[..at].any(earlier => earlier.months.overlaps(period.months)) { return true }
  }

  false
}

pub data NewAward is Json { reference: Label, decided_on: Date, periods: Periods }

pub data Award is Json, Row {
  id: Int,
  reference: Text,
  decided_on: Date,
  periods: json.AsText<List<Period>>,
  entered_by: Int,
  entered_at: Moment,
  voided_by: Int? = none,
  voided_at: Moment? = none,
}

// In the order that they were decided, since an old decision may be entered after its revision.
pub fn grants(awards: [Award]) -> List<Grant> {
  var found = List<Grant>()
  for award in awards.sorted_by(award => (award.decided_on, award.id)) {
    for period in award.periods.value {
      found.push(Grant { award_id: award.id, months: period.months, cents: period.monthly.units })
    }
  }

  found
}
