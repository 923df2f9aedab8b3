// A client's awards, notices and disputes, set against each other.
import ./arrears { Arrears }
import ./award { Award }
import ./calendar { Span, month_count }
import ./dispute { Dispute, DisputeLine }
import ./division { Dues }
import ./money { Cents }
import ./notice { Concession, Line, Notice }
import ./revisions { Grant }

pub data Papers { awards: List<Award>, notices: List<Notice>, disputes: List<Dispute> }

pub type Ledger {
  pub readonly in_force: List<Grant?>,  // for each month
  pub readonly lines: List<Line>,
  pub readonly arrears: Arrears,
  pub readonly disputes: List<DisputeLine>,
  pub readonly conceded: Int,
  pub readonly at_stake: Int,  // what winning every open dispute would add to the arrears
  pub readonly months_without_award: List<Span>,  // They may mean that an award is missing.
}
  claim @arrears.due == @in_force.map(grant => grant?.cents else 0)
  claim @arrears.credits == @lines.map(line => line.credit)

spec fn lacks_award(papers: Papers, month: Int) -> Bool {
  (any paper in papers.notices { paper.months.first <= month <= paper.months.last })
    and every paper in papers.awards { not award.names(paper, month) }
}

pub fn Ledger.new(papers: Papers) -> Ledger {
  spec so_far = dispute.conceded_so_far(papers.disputes)

  // Each month has the amount of the last award that names it.
  claim every month, found in result.in_force { award.is_in_force(papers.awards, month, found) }

  // Each payment and each deduction is credited once, less what's conceded, and nothing else is.
  claim result.lines == papers.notices.flat_map(paper => notice.stated_lines(paper, so_far))
  claim result.arrears.credits.sum(credit => credit.cents)
    == papers.notices.sum(paper => notice.stated_total(paper, so_far))
  claim result.conceded == so_far.sum(part => part.cents)

  // Each dispute is shown once, with its own deduction.
  claim result.disputes.size == papers.disputes.size
  claim every at, line in result.disputes {
    dispute.shows(line, papers.disputes[at], papers.notices)
  }

  // A month is without an award if a notice covers it and no award names it, whatever the amounts.
  claim calendar.are_runs(result.months_without_award)
  claim every month in 0..month_count {
    calendar.is_in(result.months_without_award, month) == lacks_award(papers, month)
  }

  in_force = award.in_force(papers.awards)
  concessions = dispute.concessions(papers.disputes)
  lines = papers.notices.flat_map(paper => paper.lines(concessions))
  proof notice.lines_add_up(papers.notices, concessions)
  due: List<Cents> = in_force.map(grant => grant?.cents else 0)
  months_without_award = calendar.runs(List.filled_by(month_count, month => {
    in_force[month] is none and papers.notices.any(paper => paper.months.covers(month))
  }))

  arrears = Arrears(due, lines.map(line => line.credit))
  disputes = papers.disputes.map(paper => DisputeLine(paper, papers.notices))
  conceded = concessions.sum(part => part.cents)

  // Unapplied money may fill the gap that a concession leaves, so it all has to be divided again.
  won = dispute.concessions_if_won(papers.disputes)
  at_stake = if won == concessions {
    0
  } else {
    outstanding_with(due, papers.notices, won) - arrears.outstanding
  }

  Ledger { in_force, lines, arrears, disputes, conceded, at_stake, months_without_award }
}

fn outstanding_with(due: Dues, notices: [Notice], concessions: [Concession]) -> Int {
  lines = notices.flat_map(paper => paper.lines(concessions))
  Arrears(due, lines.map(line => line.credit)).outstanding
}
