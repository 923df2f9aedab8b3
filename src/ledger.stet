// A client's awards and notices, set against each other.
import ./arrears { Arrears }
import ./award { Award }
import ./money { Cents }
import ./notice { Line, Notice }
import ./revisions { Grant }

pub data Papers { awards: List<Award>, notices: List<Notice> }

pub type Ledger {
  pub readonly in_force: List<Grant?>,  // for each month
  pub readonly lines: List<Line>,
  pub readonly arrears: Arrears,
}
  claim @arrears.due == @in_force.map(grant => grant?.cents else 0)
  claim @arrears.credits == @lines.map(line => line.credit)

pub fn Ledger.new(papers: Papers) -> Ledger {
  // Each month has the amount of the last award that names it.
  claim every month, found in result.in_force { award.is_in_force(papers.awards, month, found) }

  // Each payment and each deduction is credited once, and nothing else is.
  claim result.lines == papers.notices.flat_map(paper => notice.stated_lines(paper))
  claim result.arrears.credits.sum(credit => credit.cents)
    == papers.notices.sum(paper => notice.stated_total(paper))

  in_force = award.in_force(papers.awards)
  lines = papers.notices.flat_map(paper => paper.lines())
  proof notice.lines_add_up(papers.notices)
  due: List<Cents> = in_force.map(grant => grant?.cents else 0)
  Ledger { in_force, lines, arrears: Arrears(due, lines.map(line => line.credit)) }
}
