// A client's awards and notices, set against each other.
import ./arrears { Arrears }
import ./award { Award }
import ./money { Cents }
import ./notice { Line, Notice }
import ./revisions { Grant }

pub data Papers { awards: List<Award>, notices: List<Notice> }

pub type Ledger {
  pub readonly in_force: List<Grant?>,  // for each month
  pub readonly lines: List<Line>,
  pub readonly arrears: Arrears,
}
  claim @arrears.due == @in_force.map(grant => grant?.cents else 0)
  claim @arrears.credits == @lines.map(line => line.credit)

pub fn Ledger.new(papers: Papers) -> Ledger {
  in_force = revisions.in_force(award.grants(papers.awards))
  lines = papers.notices.flat_map(notice => notice.lines())
  due: List<Cents> = in_force.map(grant => grant?.cents else 0)
  Ledger { in_force, lines, arrears: Arrears(due, lines.map(line => line.credit)) }
}
