// What the rules in state.stet ask of each row that changes. The mutations don't call these.
import time { Date }
import ../share/measurements { Measurement }
import ../share/reach
import ../share/streets { Signal }
import ../share/timing
import ./bookings
import ./loans { Loan, Signature }
import ./rules/booking_rules
import ./standings
import ./state { State }

// Whether `now` has one more plan than `was`, which this user could add today.
pub fn adds_fit_plan(before: State, was: Loan, now: Loan, user_id: Str, today: Date) -> Bool {
  plan = now.later_plans.last() else return false
  now.later_plans.size == was.later_plans.size + 1
    and now.later_plans.size <= 4
    and now == Loan { ..was, later_plans: now.later_plans }
    and before.loans_out(today).has(was)
    and today <= was.booking.dates.last
    and plan.added == Signature { by_id: user_id, day: today }
    and plan.change.kind() == was.change.kind()
    and booking_rules.fits_sheet(before, was, plan.change)
    and plan.change != was.change
    and was.later_plans.all(earlier => earlier.change != plan.change)
}

pub fn had_signals_for(before: State, permit: Int, measured: Measurement, today: Date) -> Bool {
  loan = before.loans.get(permit) else return false
  had_plan = match measured.plan {
    some(letter) => loan.plan(letter) is some(plan) and plan.added.day <= measured.day
    none => true
  }

  had_plan
    and before.loans_out(today).has(loan)
    and before.first_day_out(loan) <= measured.day <= today
}

// The loan that this change returns as kept, if it was out until now.
pub fn newly_kept(before: State, after: State, permit: Int, today: Date) -> Loan? {
  (was, loan) = (try before.loans.get(permit), try after.loans.get(permit))
  if loan.ending?.outcome == :kept and before.loans_out(today).has(was) { loan } else { none }
}

pub fn follows_permit(loan: Loan, number: Int, was: Signal, now: Signal) -> Bool {
  change = loan.kept_change() else return false
  loan.booking.reach.borrowed.has(number)
    and now == Signal { ..was, timing: was.timing.after(change), revised_under: now.revised_under }
}

pub fn has_revised_all(before: State, after: State, permit: Int, loan: Loan) -> Bool {
  change = loan.kept_change() else return false
  loan.booking.reach.borrowed.all(number => {
    was = before.signals.get(number) else return true
    after.signals.get(number)
      == Signal { ..was, timing: was.timing.after(change), revised_under: permit }
  })
}

// Whether the user may change this signal's sheet, by rule 7 of NOTES.md. If someone else's trial
// is running there, the change has to be the return of that very trial, as by a supervisor.
pub fn spares_running_trials(
  before: State,
  after: State,
  signal: Int,
  user_id: Str,
  today: Date,
) -> Bool {
  before.loans_out(today).all(loan => {
    reach = loan.booking.reach
    is_affected = reach.borrowed.has(signal) or reach.held.has(signal)
    if not is_affected or loan.booking.borrower_id == user_id { return true }
    after.signals.get(signal)?.revised_under == loan.number
      and after.loans.get(loan.number)?.ending?.outcome == :kept
  })
}
