// An agency's payment notice, as a caseworker enters it.
import json { Json }
import sql { Row }
import time { Date }
import unicode
import ./calendar { Span }
import ./division { Credit }
import ./fields { Label }
import ./money { Amount, Cents }
import ./spelling

// Money that the notice says was withheld. With no months of its own, it's for all of the notice's.
pub data Deduction is Json { reason: Text, amount: Amount, months: Span? = none }

pub fn are_within(deductions: [Deduction], months: Span) -> Bool {
  deductions.all(deduction => months.contains(deduction.months else months))
}

pub data Notice is Json, Row {
  id: Int,
  reference: Text,
  issued_on: Date,
  months: Span,
  paid: Amount,  // what reached the client, after the deductions
  deductions: json.AsText<List<Deduction>>,
  entered_by: Int,
  entered_at: Moment,
  voided_by: Int? = none,
  voided_at: Moment? = none,
} where are_within(deductions.value, months)

// ## A new notice

// A Deduction as it's entered. They're two types because a new reason has to be a Label, and a
// saved one has to stay readable even if it isn't.
pub data NewDeduction is Json { reason: Label, amount: Amount, months: Span? = none }

pub type Deductions = List<NewDeduction> where it.size <= 12, "can't be more than 12"

pub data NewNotice is Json {
  reference: Label,
  issued_on: Date,
  months: Span,
  paid: Amount,
  deductions: Deductions = [],
}

pub fn NewNotice.deductions_to_save(self) -> List<Deduction> {
  @deductions.map(new => Deduction { reason: new.reason, amount: new.amount, months: new.months })
}

// The database allows each key once among a client's unvoided notices. It's an older idea of
// sameness than `spelling.as_read`, and only ignores case and outer spaces. It can't be replaced,
// since saved entries are never edited. In rare cases, such as a Greek iota subscript before
// another mark, two references have the same key and don't read the same, so a new notice is
// compared in both ways.
pub fn NewNotice.reference_key(self) -> Text { unicode.name_key(@reference) }

// Just enough of a saved notice to tell whether a new one repeats it.
pub data ReferenceOnFile is Row { id: Int, reference: Text, reference_key: Text }

// Returns the lowest id of the notices whose reference reads the same as the new one's, or has the
// same key.
pub fn first_repeated(on_file: [ReferenceOnFile], new: NewNotice) -> Int? {
  claim every paper in on_file {
    if spelling.as_read(paper.reference) == spelling.as_read(new.reference) {
      result is some(id) and id <= paper.id
    }
  }

  claim if result is some(id) {
    any paper in on_file {
      paper.id == id
        and (spelling.as_read(paper.reference) == spelling.as_read(new.reference)
          or paper.reference_key == unicode.name_key(new.reference))
    }
  }

  (wanted, key) = (spelling.as_read(new.reference), new.reference_key())
  on_file
    .filter(paper => paper.reference_key == key or spelling.as_read(paper.reference) == wanted)
    .map(paper => paper.id)
    .min()
}

// ## What a notice credits

// A notice's payment, or one of its deductions with the reason given.
pub data Line { notice_id: Int, reference: Text, deducted_for: Text?, credit: Credit }

// A part of one deduction that the agency gives up, so that it's owed again.
pub data Concession { notice_id: Int, deduction: Int, cents: Cents }

pub spec fn given_up(concessions: [Concession], notice_id: Int, deduction: Int) -> Int {
  concessions.sum(part => if part.notice_id == notice_id and part.deduction == deduction {
    part.cents
  } else {
    0
  })
}

// No deduction has more conceded than its amount.
pub spec fn can_concede(notice: Notice, concessions: [Concession]) -> Bool {
  every at, deduction in notice.deductions.value {
    given_up(concessions, notice.id, at) <= deduction.amount.units
  }
}

spec fn still_deducted(notice: Notice, concessions: [Concession], at: Int) -> Int {
  deduction = notice.deductions.value.get(at) else return 0
  max(deduction.amount.units - given_up(concessions, notice.id, at), 0)
}

// The payment, for the notice's months, and then what's left of each deduction, for its own months
// if it names any.
pub spec fn stated_lines(notice: Notice, concessions: [Concession]) -> [Line] {
  payment = Line {
    notice_id: notice.id,
    reference: notice.reference,
    deducted_for: none,
    credit: Credit { months: notice.months, cents: notice.paid.units },
  }

  deductions = notice.deductions.value
  [payment] + range_list(0, deductions.size).map(at => Line {
    ..payment,
    deducted_for: deductions[at].reason,
    credit: Credit {
      months: deductions[at].months else notice.months,
      cents: still_deducted(notice, concessions, at),
    },
  })
}

pub spec fn stated_total(notice: Notice, concessions: [Concession]) -> Int {
  notice.paid.units
    + range_list(0, notice.deductions.value.size).sum(at => still_deducted(notice, concessions, at))
}

// Panics if more of a deduction is conceded than was deducted.
pub fn Notice.lines(self, concessions: [Concession]) -> List<Line> {
  claim can_concede(self, concessions)
  claim result == stated_lines(self, concessions)
  claim result.sum(line => line.credit.cents) == stated_total(self, concessions)
  claim every line in result {
    @months.first <= line.credit.months.first and line.credit.months.last <= @months.last
  }

  var lines: List<Line> = [@line(none, @months, @paid.units)]
  for at, deduction in @deductions.value {
    conceded = concessions.sum(part => if part.notice_id == @id and part.deduction == at {
      part.cents
    } else {
      0
    })

    cents =
      Cents.of(deduction.amount.units - conceded) else panic("a deduction's disputes fit within it")
    lines.push(@line(deduction.reason, deduction.months else @months, cents))
  }

  lines
}

fn Notice.line(self, take deducted_for: Text?, months: Span, cents: Cents) -> Line {
  Line { notice_id: @id, reference: @reference, deducted_for, credit: Credit { months, cents } }
}

pub proof fn lines_add_up(notices: [Notice], concessions: [Concession]) {
  claim notices.flat_map(notice => stated_lines(notice, concessions)).sum(line => line.credit.cents)
    == notices.sum(notice => stated_total(notice, concessions))

  if notices.last() is some(last) { lines_add_up(notices[..notices.size - 1], concessions) }
}

pub proof fn conceding_nothing(notices: [Notice], concessions: [Concession], nothing: Concession) {
  require nothing.cents == 0

  claim notices.flat_map(notice => stated_lines(notice, concessions + [nothing]))
    == notices.flat_map(notice => stated_lines(notice, concessions))

  if notices.last() is some(last) {
    conceding_nothing(notices[..notices.size - 1], concessions, nothing)
    prove every at: Int {
      given_up(concessions + [nothing], last.id, at) == given_up(concessions, last.id, at)
    }
  }
}
