// A client's awards, notices and disputes, set against each other.
import ./arrears { Arrears }
import ./award { Award }
import ./calendar { Span, month_count }
import ./dispute { Dispute, DisputeLine }
import ./division { Credit, Dues, Share, is_valid, total_owed }
import ./money { Cents }
import ./notice { Concession, Line, Notice }
import ./revisions { Grant }

pub data Papers { awards: List<Award>, notices: List<Notice>, disputes: List<Dispute> }

pub type Ledger {
  pub readonly in_force: List<Grant?>,  // for each month
  pub readonly lines: List<Line>,
  pub readonly arrears: Arrears,
  pub readonly disputes: List<DisputeLine>,
  pub readonly conceded: Int,
  pub readonly at_stake: Int,  // what winning every open dispute would add to the arrears
  pub readonly months_without_award: List<Span>,  // They may mean that an award is missing.
}
  claim @arrears.due == @in_force.map(grant => grant?.cents else 0)
  claim @arrears.credits == @lines.map(line => line.credit)

spec fn lacks_award(papers: Papers, month: Int) -> Bool {
  (any paper in papers.notices { paper.months.first <= month <= paper.months.last })
    and every paper in papers.awards { not award.names(paper, month) }
}

spec fn lines_with(notices: [Notice], concessions: [Concession]) -> [Line] {
  notices.flat_map(paper => notice.stated_lines(paper, concessions))
}

spec fn credits_with(notices: [Notice], concessions: [Concession]) -> [Credit] {
  lines_with(notices, concessions).map(line => line.credit)
}

// Every valid division leaves this much.
spec fn is_left_owed(due: [Cents], credits: [Credit], cents: Int) -> Bool {
  every shares: List<Share> {
    if is_valid(due, credits, shares) { total_owed(due, shares) == cents }
  }
}

pub fn Ledger.new(papers: Papers) -> Ledger {
  spec so_far = dispute.conceded_so_far(papers.disputes)
  spec if_won = dispute.conceded_if_won(papers.disputes)

  // Each month has the amount of the last award that names it.
  claim every month, found in result.in_force { award.is_in_force(papers.awards, month, found) }
  claim result.in_force == award.in_force(papers.awards)

  // Each payment and each deduction is credited once, less what's conceded, and nothing else is.
  claim result.lines == lines_with(papers.notices, so_far)
  claim result.arrears.credits.sum(credit => credit.cents)
    == papers.notices.sum(paper => notice.stated_total(paper, so_far))
  claim result.conceded == so_far.sum(part => part.cents)

  // There's no ledger of papers in which a deduction is over-disputed, so no change can save them.
  claim every paper in papers.notices {
    notice.can_concede(paper, so_far) and notice.can_concede(paper, if_won)
  }

  // What's at stake is how much more would be owed if every open dispute were won.
  claim is_left_owed(
    result.arrears.due,
    credits_with(papers.notices, if_won),
    result.arrears.best.outstanding + result.at_stake,
  )

  // Each dispute is shown once, with its own deduction.
  claim result.disputes.size == papers.disputes.size
  claim every at, line in result.disputes {
    dispute.shows(line, papers.disputes[at], papers.notices)
  }

  // A month is without an award if a notice covers it and no award names it, whatever the amounts.
  claim calendar.are_runs(result.months_without_award)
  claim every month in 0..month_count {
    calendar.is_in(result.months_without_award, month) == lacks_award(papers, month)
  }

  in_force = award.in_force(papers.awards)
  concessions = dispute.concessions(papers.disputes)
  lines = papers.notices.flat_map(paper => paper.lines(concessions))
  proof notice.lines_add_up(papers.notices, concessions)
  due: List<Cents> = in_force.map(grant => grant?.cents else 0)
  months_without_award = calendar.runs(List.filled_by(month_count, month => {
    in_force[month] is none and papers.notices.any(paper => paper.months.covers(month))
  }))

  arrears = Arrears(due, lines.map(line => line.credit))
  disputes = papers.disputes.map(paper => DisputeLine(paper, papers.notices))
  conceded = concessions.sum(part => part.cents)

  // Unapplied money may fill the gap that a concession leaves, so it all has to be divided again.
  won = dispute.concessions_if_won(papers.disputes)
  at_stake = if won == concessions {
    0
  } else {
    outstanding_with(due, papers.notices, won) - arrears.best.outstanding
  }

  Ledger { in_force, lines, arrears, disputes, conceded, at_stake, months_without_award }
}

fn outstanding_with(due: Dues, notices: [Notice], concessions: [Concession]) -> Int {
  claim every paper in notices { notice.can_concede(paper, concessions) }
  claim is_left_owed(due, credits_with(notices, concessions), result)

  lines = notices.flat_map(paper => paper.lines(concessions))
  arrears = Arrears(due, lines.map(line => line.credit))
  arrears.best.outstanding
}

// ## What a dispute does to the money

// If it was open, it's now conceded in full. Nothing else about it has changed.
spec fn is_won(before: Dispute, after: Dispute) -> Bool {
  if before.outcome is not none { return after == before }
  after == Dispute { ..before, outcome: after.outcome }
    and after.outcome?.value.conceded == before.amount
}

// Conceding every open dispute in full adds exactly what was at stake.
pub proof fn winning_adds_the_stake(before: Papers, after: Papers) {
  require after.awards == before.awards, after.notices == before.notices
  require after.disputes.size == before.disputes.size
  require every at, paper in before.disputes { is_won(paper, after.disputes[at]) }

  claim if Ledger(before) returns was and Ledger(after) returns now {
    now.arrears.best.outstanding == was.arrears.best.outstanding + was.at_stake
  }

  if_won = dispute.conceded_if_won(before.disputes)
  prove dispute.conceded_so_far(after.disputes) == if_won
}

// Merely raising a dispute makes no deducted cent owed.
pub proof fn raising_changes_no_amount(before: Papers, after: Papers, raised: Dispute) {
  require after.awards == before.awards, after.notices == before.notices
  require after.disputes == before.disputes + [raised], raised.outcome is none

  claim if Ledger(before) returns was and Ledger(after) returns now {
    now.lines == was.lines
      and now.conceded == was.conceded
      and now.arrears.best.outstanding == was.arrears.best.outstanding
  }

  (earlier, later) =
    (dispute.conceded_so_far(before.disputes), dispute.conceded_so_far(after.disputes))
  nothing = Concession { notice_id: raised.notice_id, deduction: raised.deduction, cents: 0 }
  prove later == earlier + [nothing]
  notice.conceding_nothing(before.notices, earlier, nothing)
  prove lines_with(after.notices, later) == lines_with(before.notices, earlier)
  if Ledger(before) returns was and Ledger(after) returns now { prove now.lines == was.lines }
}
