// Which signals are taken today.
import ../../share/reach { Reach }
import ../../src/permits { Entry, OpenLoans }

// A loan keeps its signals until it's returned, even after its last day.
pub fn started(open: OpenLoans) -> List<Entry> {
  open.loans.filter(loan => loan.stage is :waiting | :running | :overdue)
}

// A loan that's waiting only marks the signals that nobody has yet.
pub fn reach_today(open: OpenLoans) -> Reach {
  out = combined(started(open).filter(loan => loan.stage is not :waiting))
  waiting = combined(open.loans.filter(loan => loan.stage is :waiting))
  Reach {
    borrowed: out.borrowed + waiting.borrowed.filter(signal => not out.has(signal)),
    held: out.held + waiting.held,
  }
}

fn combined(loans: [Entry]) -> Reach {
  Reach {
    borrowed: loans.flat_map(loan => loan.reach.borrowed),
    held: loans.flat_map(loan => loan.reach.held),
  }
}
