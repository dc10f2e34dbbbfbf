// Which signals are taken today.
import ../../share/reach { Reach }
import ../../src/permits { Entry, OpenLoans }

// The loans that have their signals today, or would if an overdue one were back.
pub fn out_or_waiting(open: OpenLoans) -> List<Entry> {
  open.loans.filter(loan => loan.stage is :running | :overdue | :waiting)
}

// A loan that's waiting only marks the signals that nobody has yet.
pub fn reach_today(open: OpenLoans) -> Reach {
  out = combined(open.loans.filter(loan => loan.stage is :running | :overdue))
  waiting = combined(open.loans.filter(loan => loan.stage is :waiting))
  Reach {
    borrowed: out.borrowed + waiting.borrowed.filter(signal => not out.has(signal)),
    held: out.held + waiting.held,
  }
}

fn combined(loans: [Entry]) -> Reach {
  Reach {
    borrowed: loans.flat_map(loan => loan.reach.borrowed),
    held: loans.flat_map(loan => loan.reach.held),
  }
}
