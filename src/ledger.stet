// A client's awards and notices, set against each other.
import server/db { Tx }
import ./access { File }
import ./arrears { Arrears }
import ./award { Award }
import ./money { Cents, Money }
import ./notice { Line, Notice }
import ./revisions { Grant }

pub data Papers { awards: List<Award>, notices: List<Notice> }

pub fn read_papers(edit tx: Tx, file: File) -> Papers {
  Papers {
    awards: tx.all<Award>("select * from {access.awards(file)} where voided_at is null"),
    notices: tx.all<Notice>(
      "select * from {access.notices(file)} where voided_at is null order by id"
    ),
  }
}

pub type Ledger {
  pub readonly in_force: List<Grant?>,  // for each month
  pub readonly lines: List<Line>,
  pub readonly arrears: Arrears,
}
  claim @arrears.due == @in_force.map(grant => grant?.cents else 0)
  claim @arrears.credits == @lines.map(line => line.credit)

pub fn Ledger.new(papers: Papers) -> Ledger {
  in_force = revisions.in_force(award.grants(papers.awards))
  lines = papers.notices.flat_map(notice => notice.lines())
  due: List<Cents> = in_force.map(grant => grant?.cents else 0)
  Ledger { in_force, lines, arrears: Arrears(due, lines.map(line => line.credit)) }
}

// The ranking reads each client's total from their row. So every change to a client's awards or
// notices has to end with this, in the same transaction.
pub fn save_outstanding(edit tx: Tx, file: File) {
  outstanding = Money.units(Ledger(read_papers(edit tx, file)).arrears.outstanding)
  tx.must_change("update {access.client_row(file)} set outstanding = {outstanding}")
}
