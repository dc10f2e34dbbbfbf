// The rules about a loan whose days went by while it waited.
import time { Date }
import server/saved_state { Tx }
import ../loans { Loan }
import ../state { State }

pub fn check_change(before: State, after: State, edit tx: Tx, today: Date) {
  // ## Proved

  notes_revival = after.loans.all_changes(before.loans, (_, old_loan, new_loan) => {
    loan = new_loan else return true
    was = old_loan else return loan.revived is none
    loan.revived == if revives(before, was, loan, today) { some(today) } else { was.revived }
  })

  kept_revival = tx.keeps_rule("a lapsed loan records the day that it's extended", notes_revival)
  proved require kept_revival

  // ## Checked, but not proved

  starts_on_time = starts_nothing_late(before, after, today)
  tx.guard_rule("no trial starts after its last day", starts_on_time)
}

// Whether the change extends a loan that had lapsed.
fn revives(before: State, was: Loan, now: Loan, today: Date) -> Bool {
  was.booking.dates.last < today <= now.booking.dates.last and not before.loans_out(today).has(was)
}

// Whether each loan that's overdue now was already out, and so got its signals on one of its days.
fn starts_nothing_late(before: State, after: State, today: Date) -> Bool {
  overdue = after.loans_out(today).filter(loan => loan.booking.dates.last < today)
  if overdue.is_empty() { return true }
  were_out = before.loans_out(today)
  overdue.all(loan => were_out.any(was => was.number == loan.number))
}
