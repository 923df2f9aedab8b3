// An agency's payment notice, as a caseworker enters it.
import json { Json }
import sql { Row }
import time { Date }
import unicode
import ./calendar { Span }
import ./division { Credit }
import ./fields { Label }
import ./money { Amount }

// Money that the notice says was withheld. With no months of its own, it's for all of the notice's.
pub data Deduction is Json { reason: Text, amount: Amount, months: Span? = none }

pub fn are_within(deductions: [Deduction], months: Span) -> Bool {
  deductions.all(deduction => months.contains(deduction.months else months))
}

pub data NewDeduction is Json { reason: Label, amount: Amount, months: Span? = none }

pub type Deductions = List<NewDeduction> where it.size <= 12, "can't be more than 12"

pub data NewNotice is Json {
  reference: Label,
  issued_on: Date,
  months: Span,
  paid: Amount,
  deductions: Deductions = [],
}

pub fn NewNotice.deductions_to_save(self) -> List<Deduction> {
  @deductions.map(new => Deduction { reason: new.reason, amount: new.amount, months: new.months })
}

// References that read the same give the same text. One that's pasted from a letter may differ from
// one that's typed in its spaces, dashes and ligatures, or have characters that can't be seen.
pub fn as_read(reference: Str) -> Text {
  var plain = ""
  for c in unicode.nfkc(reference).chars {
    if unicode.is_default_ignorable(c) { continue }
    is_dash = unicode.category(c) is :dash_punctuation or c == '\u{2212}'  // That's a minus sign.
    plain.push_char(if is_dash { '-' } else { c })
  }

  unicode.name_key(unicode.words(plain).join(" "))
}

pub data Notice is Json, Row {
  id: Int,
  reference: Text,
  issued_on: Date,
  months: Span,
  paid: Amount,  // what reached the client, after the deductions
  deductions: json.AsText<List<Deduction>>,
  entered_by: Int,
  entered_at: Moment,
  voided_by: Int? = none,
  voided_at: Moment? = none,
} where are_within(deductions.value, months)

// A notice's payment, or one of its deductions with the reason given.
pub data Line { notice_id: Int, reference: Text, deducted_for: Text?, credit: Credit }

// The payment, for the notice's months, and then each deduction, for its own if it names any.
pub spec fn stated_lines(notice: Notice) -> [Line] {
  payment = Line {
    notice_id: notice.id,
    reference: notice.reference,
    deducted_for: none,
    credit: Credit { months: notice.months, cents: notice.paid.units },
  }

  [payment] + notice.deductions.value.map(deduction => Line {
    ..payment,
    deducted_for: deduction.reason,
    credit: Credit { months: deduction.months else notice.months, cents: deduction.amount.units },
  })
}

pub spec fn stated_total(notice: Notice) -> Int {
  notice.paid.units + notice.deductions.value.sum(deduction => deduction.amount.units)
}

pub fn Notice.lines(self) -> List<Line> {
  claim result == stated_lines(self)
  claim result.sum(line => line.credit.cents) == stated_total(self)
  claim every line in result {
    @months.first <= line.credit.months.first and line.credit.months.last <= @months.last
  }

  var lines: List<Line> = [@line(none, @months, @paid)]
  for deduction in @deductions.value {
    lines.push(@line(deduction.reason, deduction.months else @months, deduction.amount))
  }

  lines
}

fn Notice.line(self, take deducted_for: Text?, months: Span, amount: Amount) -> Line {
  credit = Credit { months, cents: amount.units }
  Line { notice_id: @id, reference: @reference, deducted_for, credit }
}

pub proof fn lines_add_up(notices: [Notice]) {
  claim notices.flat_map(notice => stated_lines(notice)).sum(line => line.credit.cents)
    == notices.sum(notice => stated_total(notice))

  if notices.last() is some(last) { lines_add_up(notices[..notices.size - 1]) }
}
