// A slow model that tries every division, a cent at a time. It calls nothing of the program's.

import random

pub const months = 6

pub type Few = Int where 0 <= it <= 4
pub type Position = Int where 0 <= it < months

// It covers the months from one end to the other, whichever comes first.
pub data Payment { one_end: Position, other_end: Position, cents: Few }

pub fn Payment.first(self) -> Int { min(@one_end, @other_end) }
pub fn Payment.last(self) -> Int { max(@one_end, @other_end) }
pub fn Payment.covers(self, month: Int) -> Bool { @first() <= month <= @last() }

// What each valid division leaves owed for each month.
pub fn outcomes(awards: [Int], payments: [Payment]) -> List<List<Int>> {
  var found = Set<List<Int>>()
  _ = found.add(copy awards)
  for payment in payments {
    for _ in 0..payment.cents {
      // The cent is left out, or goes to one month that it covers and that isn't paid yet.
      for before in found.keys() {
        for month in payment.first()..=payment.last() {
          if before[month] == 0 { continue }
          var after = copy before
          after[month] -= 1
          _ = found.add(after)
        }
      }
    }
  }

  least = found.map(left => left.sum()).min()
  found.keys().filter(left => left.sum() == least)
}

// The outcomes that leave the least for these months together. The agency may have meant any of
// them, so no more can be demanded for those months.
pub fn kindest_to(outcomes: [List<Int>], asked: [Int]) -> List<List<Int>> {
  least = outcomes.map(left => asked.sum(month => left[month])).min()
  outcomes.filter(left => asked.sum(month => left[month]) == least)
}

// Generated values lean toward the ends of their ranges, so these come from a seed.
pub fn random_case(seed: Int) -> (List<Int>, List<Payment>) {
  var rng = random.new(u64(seed))
  awards = List.filled_by(months, _ => rng.below(4))
  payments = List.filled_by(rng.below(7), _ => Payment {
    one_end: rng.below(months),
    other_end: rng.below(months),
    cents: rng.below(5),
  })

  (awards, payments)
}

// ## A client's file
// These have the program's names, but are the model's own types.
// An entry's id is one more than its position, as on a server that has only this client.

// Each period is a Payment's months, at its cents a month.
pub data Award { day: Int, periods: List<Payment>, is_voided: Bool = false }

// A deduction that has the payment's months is entered with no months of its own.
pub data Notice { payment: Payment, deductions: List<Payment>, is_voided: Bool = false }

// It's open until `conceded` is known.
pub data Dispute {
  notice_id: Int,
  deduction: Int,
  cents: Int,
  grounds: Text,
  conceded: Int? = none,
  is_voided: Bool = false,
}

pub data File { awards: List<Award> = [], notices: List<Notice> = [], disputes: List<Dispute> = [] }

pub type Step =
  | award(Award)
  | notice(Notice)
  | void_award(Int)
  | void_notice(Int)
  | dispute(Dispute)
  | outcome(id: Int, conceded: Int)
  | void_dispute(Int)

pub fn File.apply(edit self, step: Step) {
  match step {
    :award(award) => @awards.push(award)
    :notice(notice) => @notices.push(notice)
    :void_award(id) => @awards[id - 1].is_voided = true
    :void_notice(id) => @notices[id - 1].is_voided = true
    :dispute(dispute) => @disputes.push(dispute)
    :outcome(id, conceded) => @disputes[id - 1].conceded = conceded
    :void_dispute(id) => @disputes[id - 1].is_voided = true
  }
}

// ## Which steps are refused

fn Award.names(self, month: Int) -> Bool { @periods.any(period => period.covers(month)) }

// The first unvoided award of the new one's day that names any of the same months.
fn File.same_day_award(self, new: Award) -> Int? {
  for at, award in @awards {
    if award.is_voided or award.day != new.day { continue }
    for month in 0..months {
      if award.names(month) and new.names(month) { return at + 1 }
    }
  }

  none
}

// The first unvoided dispute of that deduction with the same amount and grounds, unless it was
// lost.
fn File.repeated_dispute(self, new: Dispute) -> Int? {
  for at, other in @disputes {
    if other.is_voided or other.conceded == 0 { continue }
    if other.notice_id != new.notice_id or other.deduction != new.deduction { continue }
    if other.cents == new.cents and letters(other.grounds) == letters(new.grounds) { return at + 1 }
  }

  none
}

// The drawn grounds are in ASCII, and have no digits.
fn letters(text: Str) -> List<u8> { text.lower_ascii().bytes.filter(c => c.is_letter()) }

// What the server has to reply. A clash names the entry that's already on file.
pub type Answer =
  | added
  | done
  | not_found
  | refused(status: Int, code: Text)
  | clash(code: Text, id: Int)

pub fn File.answer(self, step: Step) -> Answer {
  match step {
    :award(new) => if @same_day_award(new) is some(id) {
      :clash("same_day_award", id)
    } else {
      :added
    }
    :notice(_) => :added
    :void_award(id) => if @awards[id - 1].is_voided { :not_found } else { :done }
    :void_notice(id) if @notices[id - 1].is_voided => :not_found
    :void_notice(id) if @standing().any(other => other.notice_id == id) =>
      :refused(409, "notice_disputed")
    :void_notice(_) => :done
    :dispute(new) => {
      notice = @notices[new.notice_id - 1]
      if notice.is_voided or new.deduction >= notice.deductions.size { return :not_found }
      taken = @against(new.notice_id, new.deduction).sum(other => other.conceded else other.cents)
      if taken + new.cents > notice.deductions[new.deduction].cents {
        :refused(409, "over_disputed")
      } else if @repeated_dispute(new) is some(id) {
        :clash("duplicate_dispute", id)
      } else {
        :added
      }
    }
    :outcome(id, _) | :void_dispute(id) if @disputes[id - 1].is_voided => :not_found
    :outcome(id, conceded) if conceded > @disputes[id - 1].cents => :refused(400, "over_conceded")
    :outcome(id, _) if @disputes[id - 1].conceded is not none => :refused(409, "already_decided")
    :outcome(_, _) | :void_dispute(_) => :done
  }
}

pub fn File.accepts(self, step: Step) -> Bool { @answer(step) is :added | :done }

// ## What a file is owed

pub fn File.standing(self) -> List<Dispute> { @disputes.filter(dispute => not dispute.is_voided) }

fn File.against(self, notice_id: Int, deduction: Int) -> List<Dispute> {
  @standing().filter(other => other.notice_id == notice_id and other.deduction == deduction)
}

pub fn File.conceded(self) -> Int { @standing().sum(dispute => dispute.conceded else 0) }

// Concedes every open dispute in full, and sees how much more is owed.
pub fn File.at_stake(self) -> Int {
  var won = copy self
  for at, dispute in @disputes {
    step: Step = :outcome(at + 1, dispute.cents)
    if won.accepts(step) { won.apply(step) }
  }

  won.outcomes()[0].sum() - @outcomes()[0].sum()
}

// The id and the amount of the last award that names this month.
pub fn File.award_for(self, month: Int) -> (Int, Int)? {
  var found: (Int, Int)? = none, latest_day = 0
  for at, award in @awards {
    if award.is_voided or award.day < latest_day { continue }
    if award.periods.first_where(period => period.covers(month)) is some(period) {
      found = (at + 1, Int(period.cents))
      latest_day = award.day
    }
  }

  found
}

pub fn File.awarded(self) -> List<Int> {
  List.filled_by(months, month => @award_for(month).map(award => award.1) else 0)
}

pub data Line { notice_id: Int, is_deduction: Bool, payment: Payment }

pub fn File.lines(self) -> List<Line> {
  var lines = List<Line>()
  for at, notice in @notices {
    if notice.is_voided { continue }
    lines.push(Line { notice_id: at + 1, is_deduction: false, payment: notice.payment })
    for place, stated in notice.deductions {
      conceded = @against(at + 1, place).sum(dispute => dispute.conceded else 0)
      payment = Payment { ..stated, cents: stated.cents - conceded }
      lines.push(Line { notice_id: at + 1, is_deduction: true, payment })
    }
  }

  lines
}

pub fn File.outcomes(self) -> List<List<Int>> {
  outcomes(@awarded(), @lines().map(line => line.payment))
}

// The months of each of the whole demand's items, and what's owed for them. A month that may be
// short is in the same item as the one before if a payment or a deduction could count toward both.
pub fn File.items(self) -> List<(List<Int>, Int)> {
  (found, payments) =
    (@outcomes(), @lines().map(line => line.payment).filter(paid => paid.cents > 0))
  var groups = List<List<Int>>()
  for month in 0..months {
    if found.all(left => left[month] == 0) { continue }

    if edit groups.last() is some(group)
        and payments.any(paid => paid.covers(month) and group.any(other => paid.covers(other))) {
      group.push(month)
    } else {
      groups.push([month])
    }
  }

  groups.map(group => (copy group, group.sum(month => found[0][month])))
}

// The first and the last month of each run of those that a notice covers and no award names.
pub fn File.months_without_award(self) -> List<(Int, Int)> {
  missing = List.filled_by(months, month => month).filter(month => {
    @award_for(month) is none
      and @notices.any(notice => not notice.is_voided and notice.payment.covers(month))
  })

  firsts = missing.filter(month => not missing.has(month - 1))
  lasts = missing.filter(month => not missing.has(month + 1))
  List.filled_by(firsts.size, at => (firsts[at], lasts[at]))
}

// ## Drawn files

// There are only three days, so that awards often tie and are often entered out of order. The
// steps include those that are refused, which get no id. An earlier build accepted every tie.
pub fn random_steps(seed: Int, accepts_ties: Bool = false) -> List<Step> {
  var rng = random.new(u64(seed)), steps = List<Step>(), file = File {}
  for _ in 0..10 {
    step: Step = match rng.below(8) {
      0..=2 => :award(Award { day: 1 + rng.below(3), periods: random_periods(edit rng) })
      3..=5 => :notice(random_notice(edit rng))
      6 if file.awards.size > 0 => :void_award(1 + rng.below(file.awards.size))
      7 if file.notices.size > 0 => :void_notice(1 + rng.below(file.notices.size))
      else => continue
    }

    // Nothing is voided twice.
    if step is :void_award(_) | :void_notice(_) and steps.has(step) { continue }
    if accepts_ties or file.accepts(step) { file.apply(step) }
    steps.push(step)
  }

  steps
}

// It may have awards of one day that share a month.
pub fn random_file(seed: Int) -> File {
  var file = File {}
  for step in random_steps(seed, accepts_ties: true) { file.apply(step) }

  file
}

// Goes on from a file with steps that are mostly about disputes, including some that are refused.
pub fn random_disputes(seed: Int, start: File) -> List<Step> {
  var rng = random.new(u64(seed + 1000)), steps = List<Step>(), file = copy start
  for _ in 0..24 {
    (awards, notices, disputes) = (file.awards.size, file.notices.size, file.disputes.size)
    step: Step = match rng.below(15) {
      0..=5 if notices > 0 => :dispute(random_dispute(edit rng, file))
      6..=8 if disputes > 0 => :outcome(1 + rng.below(disputes), rng.below(3))
      9 if disputes > 0 => :void_dispute(1 + rng.below(disputes))
      10 if notices > 0 => :void_notice(1 + rng.below(notices))
      11 if awards > 0 => :void_award(1 + rng.below(awards))
      12 | 13 => :award(Award { day: 1 + rng.below(6), periods: random_periods(edit rng) })
      14 => :notice(random_notice(edit rng))
      else => continue
    }

    if file.accepts(step) { file.apply(step) }
    steps.push(step)
  }

  steps
}

pub fn random_file_with_disputes(seed: Int) -> File {
  var file = random_file(seed)
  for step in random_disputes(seed, file) {
    if file.accepts(step) { file.apply(step) }
  }

  file
}

fn random_dispute(edit rng: random.Rng, file: File) -> Dispute {
  at = rng.below(file.notices.size)
  deduction = rng.below(max(file.notices[at].deductions.size, 1))
  grounds = ["Waived", " waived.", "Not waived"][rng.below(3)]
  Dispute { notice_id: at + 1, deduction, cents: 1 + rng.below(2), grounds }
}

fn random_payment(edit rng: random.Rng, first: Int, last: Int) -> Payment {
  Payment {
    one_end: first + rng.below(last - first + 1),
    other_end: first + rng.below(last - first + 1),
    cents: rng.below(4),
  }
}

fn random_periods(edit rng: random.Rng) -> List<Payment> {
  (one, other) = (random_payment(edit rng, 0, months - 1), random_payment(edit rng, 0, months - 1))
  if one.last() < other.first() or other.last() < one.first() { [one, other] } else { [one] }
}

fn random_notice(edit rng: random.Rng) -> Notice {
  payment = random_payment(edit rng, 0, months - 1)
  deductions =
    List.filled_by(rng.below(3), _ => random_payment(edit rng, payment.first(), payment.last()))
  Notice { payment, deductions }
}
