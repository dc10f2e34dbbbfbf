// What the rules in state.stet ask of each row that changes. The mutations don't call these.
import time { Date }
import ../share/measurements { Measurement }
import ../share/reach
import ../share/streets { Signal }
import ../share/timing
import ./bookings { Booking }
import ./loans { Loan, Outcome, Signature, Transfer }
import ./rules/booking_rules
import ./standings { Standing }
import ./state { State }

// All that can happen to an open loan is that it's extended, gains a plan, is transferred or ends.
pub fn keeps_terms(was: Loan, now: Loan) -> Bool {
  dates = now.booking.dates
  was.is_open()
    and dates.first == was.booking.dates.first
    and dates.last >= was.booking.dates.last
    and now.later_plans.size >= was.later_plans.size
    and now.later_plans[..was.later_plans.size] == was.later_plans
    and now.transfers.size >= was.transfers.size
    and now.transfers[..was.transfers.size] == was.transfers
    and now.booker_id() == was.booker_id()
    and now == Loan {
      ..was,
      booking: Booking { ..was.booking, dates, borrower_id: now.booking.borrower_id },
      ending: now.ending,
      later_plans: now.later_plans,
      revived: now.revived,
      transfers: now.transfers,
    }
}

// Whether `now` has a new borrower and a true record of that, and is otherwise just as it was.
pub fn is_handed_over(was: Loan, now: Loan, signature: Signature) -> Bool {
  (from_id, to_id) = (was.booking.borrower_id, now.booking.borrower_id)
  from_id != to_id
    and now.transfers.size == was.transfers.size + 1
    and now.transfers.last() == Transfer { from_id, to_id, made: signature }
    and now == Loan {
      ..was,
      booking: Booking { ..was.booking, borrower_id: to_id },
      transfers: now.transfers,
    }
}

pub fn stands_so(before: State, permit: Int, standing: Standing, today: Date) -> Bool {
  loan = before.loans.get(permit) else return false
  is_out = before.loans_out(today).has(loan)
  match standing {
    :out_since(day) => is_out and day == before.first_day_out(loan)
    :not_before(day) => not is_out and day == today
  }
}

// Whether each loan that was out still is, from the same day, and any other that's out hadn't
// lapsed, and began no sooner than today.
pub fn keeps_days_out(before: State, after: State, today: Date) -> Bool {
  (were_out, out) = (before.loans_out(today), after.loans_out(today))
  were_out.all(was => out.any(loan => loan.number == was.number)) and out.all(loan => {
    was = before.loans.get(loan.number) else return false
    began = after.first_day_out(loan)
    if were_out.has(was) {
      began == before.first_day_out(was)
    } else {
      today <= began and today <= loan.booking.dates.last
    }
  })
}

// Whether `now` has one more plan than `was`, which this user could add today.
pub fn adds_fit_plan(before: State, was: Loan, now: Loan, user_id: Str, today: Date) -> Bool {
  plan = now.later_plans.last() else return false
  now.later_plans.size == was.later_plans.size + 1
    and now.later_plans.size <= 4
    and now == Loan { ..was, later_plans: now.later_plans }
    and before.loans_out(today).has(was)
    and today <= was.booking.dates.last
    and plan.added == Signature { by_id: user_id, day: today }
    and plan.change.kind() == was.change.kind()
    and booking_rules.fits_sheet(before, was, plan.change)
    and plan.change != was.change
    and was.later_plans.all(earlier => earlier.change != plan.change)
}

// Whether the change extends a loan that had lapsed.
pub fn revives(before: State, was: Loan, now: Loan, today: Date) -> Bool {
  was.booking.dates.last < today <= now.booking.dates.last and not before.loans_out(today).has(was)
}

pub fn had_signals_for(before: State, permit: Int, measured: Measurement, today: Date) -> Bool {
  loan = before.loans.get(permit) else return false
  had_plan = match measured.plan {
    some(letter) => loan.plan(letter) is some(plan) and plan.added.day <= measured.day
    none => true
  }

  had_plan
    and before.loans_out(today).has(loan)
    and before.first_day_out(loan) <= measured.day <= today
}

// An ending's sheet is the one from before the change, which a kept trial goes on to revise.
pub fn is_signed_truly(before: State, loan: Loan, user_id: Str, today: Date) -> Bool {
  ending = loan.ending else return true
  ending.by_id == user_id
    and ending.day == today
    and before.signals.get(loan.signal)?.timing == ending.sheet
}

pub fn may_end_as(before: State, loan: Loan, outcome: Outcome, today: Date) -> Bool {
  is_out = before.loans_out(today).has(loan)
  match outcome {
    :kept | :restored => is_out
    :canceled => not is_out or today == loan.booking.dates.first
  }
}

// Whether each loan that's overdue now was already out, and so got its signals on one of its days.
pub fn starts_nothing_late(before: State, after: State, today: Date) -> Bool {
  overdue = after.loans_out(today).filter(loan => loan.booking.dates.last < today)
  if overdue.is_empty() { return true }
  were_out = before.loans_out(today)
  overdue.all(loan => were_out.any(was => was.number == loan.number))
}

// The loan that this change returns as kept, if it was out until now.
pub fn newly_kept(before: State, after: State, permit: Int, today: Date) -> Loan? {
  (was, loan) = (try before.loans.get(permit), try after.loans.get(permit))
  if loan.ending?.outcome == :kept and before.loans_out(today).has(was) { loan } else { none }
}

pub fn follows_permit(loan: Loan, number: Int, was: Signal, now: Signal) -> Bool {
  change = loan.kept_change() else return false
  loan.booking.reach.borrowed.has(number)
    and now == Signal { ..was, timing: was.timing.after(change), revised_under: now.revised_under }
}

pub fn has_revised_all(before: State, after: State, permit: Int, loan: Loan) -> Bool {
  change = loan.kept_change() else return false
  loan.booking.reach.borrowed.all(number => {
    was = before.signals.get(number) else return true
    after.signals.get(number)
      == Signal { ..was, timing: was.timing.after(change), revised_under: permit }
  })
}

// Whether the user may change this signal's sheet, by rule 7 of NOTES.md. If someone else's trial
// is running there, the change has to be the return of that very trial, as by a supervisor.
pub fn spares_running_trials(
  before: State,
  after: State,
  signal: Int,
  user_id: Str,
  today: Date,
) -> Bool {
  before.loans_out(today).all(loan => {
    reach = loan.booking.reach
    is_affected = reach.borrowed.has(signal) or reach.held.has(signal)
    if not is_affected or loan.booking.borrower_id == user_id { return true }
    after.signals.get(signal)?.revised_under == loan.number
      and after.loans.get(loan.number)?.ending?.outcome == :kept
  })
}
