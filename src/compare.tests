// Turns the model's entries into the program's, and compares the program's reports with the model.
import json
import time { Date, YearMonth }
import ./award { Award, Period }
import ./calendar { Span }
import ./demand { Demand }
import ./dispute { Dispute, Outcome }
import ./ledger { Papers }
import ./model
import ./money { Money }
import ./notice { Deduction, Notice }
import ./split_item { SplitItem }
import ./statement { MonthOwed, Statement, Status }

// ## Entries

pub fn span(payment: model.Payment) -> Span {
  Span { first: payment.first(), last: payment.last() }
}

pub fn date(day: Int) -> Date { Date.of(2026, 5, day) else panic("May has that day") }

pub fn periods(award: model.Award) -> List<Period> {
  award.periods.map(period => Period { months: span(period), monthly: Money.units(period.cents) })
}

pub fn deductions(notice: model.Notice) -> List<Deduction> {
  notice.deductions.map(part => Deduction {
    reason: "Fee",
    amount: Money.units(part.cents),
    months: if span(part) == span(notice.payment) { none } else { some(span(part)) },
  })
}

// Leaves out the voided entries, as the database does.
pub fn papers(file: model.File) -> Papers {
  var found = Papers { awards: [], notices: [], disputes: [] }
  for at, award in file.awards {
    if award.is_voided { continue }
    found.awards.push(Award {
      id: at + 1,
      reference: "A",
      decided_on: date(award.day),
      periods: json.AsText(periods(award)),
      entered_by: 1,
      entered_at: Moment.epoch(),
    })
  }

  for at, notice in file.notices {
    if notice.is_voided { continue }
    found.notices.push(Notice {
      id: at + 1,
      reference: "N-{at + 1}",
      issued_on: date(1),
      months: span(notice.payment),
      paid: Money.units(notice.payment.cents),
      deductions: json.AsText(deductions(notice)),
      entered_by: 1,
      entered_at: Moment.epoch(),
    })
  }

  for at, dispute in file.disputes {
    if dispute.is_voided { continue }
    found.disputes.push(Dispute {
      id: at + 1,
      notice_id: dispute.notice_id,
      deduction: dispute.deduction,
      amount: Money.units(dispute.cents),
      grounds: dispute.grounds,
      entered_by: 1,
      entered_at: Moment.epoch(),
      outcome: dispute.conceded.map(cents => json.AsText(Outcome {
        decided_on: date(1),
        conceded: Money.units(cents),
        entered_by: 1,
        entered_at: Moment.epoch(),
      })),
    })
  }

  found
}

// ## Reports

const all_months = List.filled_by(model.months, month => month)

fn month_owed(file: model.File, outcomes: [List<Int>], month: Int) -> MonthOwed? {
  (award_id, awarded) = try file.award_for(month)
  left = outcomes.map(outcome => outcome[month])
  covered = left.count(cents => cents == 0)
  MonthOwed {
    month: YearMonth { year: 1950, month: month + 1 },
    award_id,
    awarded: Money.units(awarded),
    least_owed: Money.units(try left.min()),
    most_owed: Money.units(try left.max()),
    status: if covered == 0 {
      :certainly_underpaid
    } else if covered == left.size {
      :settled
    } else {
      :uncertain
    },
  }
}

pub fn expect_statement(file: model.File, found: Statement) {
  (outcomes, lines) = (file.outcomes(), file.lines())
  expect found.months == all_months.filter_map(month => month_owed(file, outcomes, month))
  expect found.outstanding.units == outcomes[0].sum()
  expect found.conceded.units == file.conceded() and found.at_stake.units == file.at_stake()
  expect found.awarded.units == file.awarded().sum()
  expect found.paid.units
    == lines.filter(line => not line.is_deduction).sum(line => line.payment.cents)
  expect found.deducted.units
    == lines.filter(line => line.is_deduction).sum(line => line.payment.cents)
  expect found.outstanding == found.awarded - (found.paid + found.deducted - found.unapplied)
  expect found.months_without_award.map(months => (Int(months.first), Int(months.last)))
    == file.months_without_award()
}

pub fn all_spans() -> List<Span> {
  all_months.flat_map(first => all_months[first..].map(last => Span { first, last }))
}

// The demand warns of each item that it splits. If there's none, it gives up nothing.
fn expect_split_items(file: model.File, found: Demand, wanted: [Int]) {
  touched = file.items().filter(((months, _)) => months.any(month => wanted.has(month)))
  split = touched.filter(((months, _)) => months.any(month => not wanted.has(month)))
  expect found.split_items == split.map(((months, cents)) => SplitItem {
    months: Span { first: months[0], last: months[months.size - 1] },
    owed: Money.units(cents),
  })

  if split.is_empty() {
    expect found.total.units == touched.sum(((_, cents)) => cents)
  }
}

pub fn expect_demand(file: model.File, found: Demand, asked: Span? = none) {
  (outcomes, lines) = (file.outcomes(), file.lines().filter(line => line.payment.cents > 0))

  // For the whole demand, that's every month and every outcome.
  wanted = all_months.filter(month => asked.map(span => span.first <= month <= span.last) else true)
  kindest = model.kindest_to(outcomes, wanted)
  expect found.months == asked and found.total.units == wanted.sum(month => kindest[0][month])
  expect found.total == found.items.sum(item => item.owed)
  if asked is none {
    expect found.split_items is none
  } else {
    expect_split_items(file, found, wanted)
  }

  expect found.conceded.units == file.conceded() and found.at_stake.units == file.at_stake()

  expect found.disputes.size == file.standing().size
  for at, dispute in file.standing() {
    (line, shown) = (found.disputes[at], found.disputes[at].dispute.value)
    expect dispute == model.Dispute {
      notice_id: shown.notice_id,
      deduction: shown.deduction,
      cents: shown.amount.units,
      grounds: shown.grounds,
      conceded: shown.outcome?.value.conceded.units,
    }

    expect line.reference == "N-{dispute.notice_id}"
    expect line.months == span(file.notices[dispute.notice_id - 1].deductions[dispute.deduction])
  }

  // Each month that may be short is in one item, and no other month is in any.
  groups = found.items.map(item => item.months.map(entry => Int(entry.month.month) - 1))
  expect groups.flat_map(months => months)
    == wanted.filter(month => kindest.any(left => left[month] > 0))

  // No payment or deduction is in two items.
  for line in lines {
    expect groups.count(months => months.any(month => line.payment.covers(month))) <= 1
  }

  // Each deduction that no item has is listed after them.
  others = file.lines().filter(line => {
    is_in_item = line.payment.cents > 0
      and groups.any(months => months.any(month => line.payment.covers(month)))
    line.is_deduction and not is_in_item
  })

  expect found.other_deductions.map(line => (line.notice_id, line.months, line.amount))
    == others.map(line => (line.notice_id, span(line.payment), Money.units(line.payment.cents)))

  for at, item in found.items {
    months = groups[at]
    expect item.months == months.filter_map(month => month_owed(file, outcomes, month))
    expect item.awarded.units == months.sum(month => file.awarded()[month])
    expect item.owed > 0 and item.owed == item.awarded - item.credits.sum(line => line.amount)
    expect outcomes.all(left => months.sum(month => left[month]) >= item.owed.units)
    expect kindest.all(left => months.sum(month => left[month]) == item.owed.units)

    usable = lines.filter(line => months.any(month => line.payment.covers(month)))
    expect item.credits.map(
      line => (line.notice_id, line.deducted_for is not none, line.months, line.amount)
    )
      == usable.map(
        line => (
          line.notice_id,
          line.is_deduction,
          span(line.payment),
          Money.units(line.payment.cents),
        )
      )
    expect item.credits.all(line => line.reference == "N-{line.notice_id}")

    // The item can't be split.
    for next in 1..months.size {
      expect usable.any(
        line => line.payment.covers(months[next - 1]) and line.payment.covers(months[next])
      )
    }
  }
}
