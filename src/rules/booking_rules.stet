// The rules about which signals and dates a loan is booked for. All of them are proved.
import time { Date }
import server/saved_state { Checks, Tx }
import ../../share/reach { Reach }
import ../../share/timing { Change }
import ../loans { Loan }
import ../state { State }

pub fn check_change(before: State, after: State, edit tx: Tx, today: Date) {
  is_whole = after.loans.all_changes(before.loans, (_, old_loan, new_loan) => {
    old_loan is not none or (new_loan is some(loan) and has_full_reach(before, loan))
  })

  kept_whole = tx.keeps_rule("a booking takes all of its signals", is_whole)
  proved require kept_whole

  is_own_and_ahead = after.loans.all_new_values(
    before.loans,
    loan => (loan.booker_id(), loan.booking.dates.first),
    ((booker_id, first)) => booker_id == tx.user_id and today <= first,
  )
  kept_own_and_ahead =
    tx.keeps_rule("nobody books in another's name, or for a day that has passed", is_own_and_ahead)
  proved require kept_own_and_ahead

  // The limits are from NOTES.md, so that a slip in share/dates.stet doesn't move them too.
  starts_in_time = after.loans.all_new_values(
    before.loans,
    loan => loan.booking.dates.first,
    first => first.day_number() - today.day_number() <= 365,
  )
  ends_in_time = after.loans.all_new_values(
    before.loans,
    loan => (loan.booking.dates.first, loan.booking.dates.last),
    ((first, last)) => today <= last and last.day_number() - first.day_number() + 1 <= 28,
  )
  kept_limits =
    tx.keeps_rule("a loan's dates stay within the limits", starts_in_time and ends_in_time)
  proved require kept_limits

  is_real_trial = after.loans.all_changes(before.loans, (_, old_loan, new_loan) => {
    old_loan is not none
      or (new_loan is some(loan) and loan.issued == today and fits_sheet(before, loan, loan.change))
  })

  kept_real_trial =
    tx.keeps_rule("a new permit is dated today, and its trial fits the sheet", is_real_trial)
  proved require kept_real_trial
}

pub fn check_rows(before: State, after: State, edit checks: Checks) {
  // At a start every loan counts as changed, so these are only read once.
  open_loans = after.open_loans()
  has_no_clash = after.loans.all_changes(before.loans, (_, old_loan, new_loan) => {
    loan = new_loan else return true
    was_booked_so = old_loan is some(was) and was.is_open() and was.booking == loan.booking
    not loan.is_open() or was_booked_so or is_clear(open_loans, loan)
  })

  kept_apart =
    checks.keeps_rule("a borrowed signal is never borrowed or held by anyone else", has_no_clash)
  proved require kept_apart
}

fn has_full_reach(db: State, loan: Loan) -> Bool {
  origin = db.signals.get(loan.signal) else return false
  loan.booking.reach == Reach(db.signals.all().values(), origin, loan.change.kind())
}

// A trial differs from the sheet, but has the same phases.
pub fn fits_sheet(db: State, loan: Loan, change: Change) -> Bool {
  sheet = db.signals.get(loan.signal)?.timing else return false
  match change {
    :cycle(cycle) => cycle != sheet.cycle
    :shares(shares) =>
      shares != sheet.shares and (shares.turn is none) == (sheet.shares.turn is none)
  }
}

fn is_clear(open_loans: [Loan], loan: Loan) -> Bool {
  open_loans.all(
    other => other.number == loan.number or not loan.booking.clashes_with(other.booking)
  )
}
