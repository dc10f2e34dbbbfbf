// What the rules in state.stet ask of each row that changes. The mutations don't call these.
import ../share/reach { Reach }
import ./loans { Loan }
import ./state { State }

pub fn has_full_reach(db: State, loan: Loan) -> Bool {
  origin = db.signals.get(loan.signal) else return false
  loan.booking.reach == Reach(db.signals.all().values(), origin, loan.change.kind())
}

pub fn is_clear(db: State, loan: Loan) -> Bool {
  db.open_loans()
    .all(other => other.number == loan.number or not loan.booking.clashes_with(other.booking))
}

// All that can happen to an open loan is that it ends.
pub fn keeps_terms(was: Loan, now: Loan) -> Bool {
  was.is_open() and now == Loan { ..was, ending: now.ending }
}
