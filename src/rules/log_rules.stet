// The rules about a field log's plans and runs. All of them are proved.
import time { Date }
import server/saved_state { Checks, Tx }
import ../../share/measurements { Measurement }
import ../loans { Loan, Signature }
import ../roles
import ../runs { Run }
import ../state { State }
import ./booking_rules

pub fn check_change(before: State, after: State, edit tx: Tx, today: Date) {
  is_supervisor = roles.is_supervisor(tx.role)
  signature = Signature { by_id: tx.user_id, day: today }

  has_fit_plans = after.loans.all_changes(before.loans, (_, old_loan, new_loan) => {
    loan = new_loan else return true
    was = old_loan else return loan.later_plans.is_empty()
    loan.later_plans.size == was.later_plans.size
      or adds_fit_plan(before, was, loan, tx.user_id, today)
  })

  kept_fit_plans =
    tx.keeps_rule("a plan is signed, and is a new timing for a running trial", has_fit_plans)
  proved require kept_fit_plans

  has_true_runs = after.runs.all_changes(before.runs, (key, old_run, new_run) => {
    run = new_run else return true
    old_run is not none or had_signals_for(before, key.0, run.measured, today)
  })

  kept_true_runs = tx.keeps_rule(
    "a run is dated on a day when its loan had its signals and its plan",
    has_true_runs,
  )
  proved require kept_true_runs

  has_signed_runs = after.runs.all_changes(before.runs, (key, old_run, new_run) => {
    run = new_run else return true
    old_run is not none
      or (1 <= key.1 <= 500 and run == Run { measured: run.measured, logged: signature })
  })

  kept_signed_runs =
    tx.keeps_rule("a run is signed, and is one of its permit's 500", has_signed_runs)
  proved require kept_signed_runs

  has_fixed_runs = after.runs.all_changes(before.runs, (_, old_run, new_run) => {
    was = old_run else return true
    was.struck is none and new_run == Run { ..was, struck: signature }
  })

  kept_fixed_runs = tx.keeps_rule("a run can only be struck, and stays that way", has_fixed_runs)
  proved require kept_fixed_runs

  only_own_open_logs = after.runs.all_changes(before.runs, (key, _, _) => {
    loan = after.loans.get(key.0) else return false
    loan.is_open() and (is_supervisor or loan.booking.borrower_id == tx.user_id)
  })

  kept_own_logs = tx.keeps_rule(
    "only its borrower or a supervisor writes in a log, and only while it's open",
    only_own_open_logs,
  )
  proved require kept_own_logs
}

// This is a part of `valid_state.is_valid`, which every change is proved to keep.
pub fn check_rows(before: State, after: State, edit checks: Checks) {
  has_one_kind = after.loans.all_changes(before.loans, (_, _, new_loan) => {
    loan = new_loan else return true
    loan.later_plans.all(plan => plan.change.kind() == loan.change.kind())
  })

  checks.guard_rule("a permit's plans are all one kind of change", has_one_kind)
}

// Whether `now` has one more plan than `was`, which this user could add today.
fn adds_fit_plan(before: State, was: Loan, now: Loan, user_id: Str, today: Date) -> Bool {
  plan = now.later_plans.last() else return false
  now.later_plans.size == was.later_plans.size + 1
    and now.later_plans.size <= 4
    and now == Loan { ..was, later_plans: now.later_plans }
    and before.loans_out(today).has(was)
    and today <= was.booking.dates.last
    and plan.added == Signature { by_id: user_id, day: today }
    and plan.change.kind() == was.change.kind()
    and booking_rules.fits_sheet(before, was, plan.change)
    and plan.change != was.change
    and was.later_plans.all(earlier => earlier.change != plan.change)
}

fn had_signals_for(before: State, permit: Int, measured: Measurement, today: Date) -> Bool {
  loan = before.loans.get(permit) else return false
  had_plan = match measured.plan {
    some(letter) => loan.plan(letter) is some(plan) and plan.added.day <= measured.day
    none => true
  }

  had_plan
    and before.loans_out(today).has(loan)
    and before.first_day_out(loan) <= measured.day <= today
}
