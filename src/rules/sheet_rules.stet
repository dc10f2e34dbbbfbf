// The rules about the signals' timing sheets. All of them are proved.
import time { Date }
import server/saved_state { Checks, Tx }
import ../../share/streets { Signal }
import ../loans { Loan }
import ../roles
import ../state { State }
import ../valid_state { is_valid }

pub fn check_change(before: State, after: State, edit tx: Tx, today: Date) {
  is_supervisor = roles.is_supervisor(tx.role)

  is_by_permit = after.signals.all_changes(before.signals, (number, old_signal, new_signal) => {
    was = old_signal else return is_supervisor
    new_signal is some(signal)
      and signal.revised_under is some(permit)
      and newly_kept(before, after, permit, today) is some(loan)
      and follows_permit(loan, number, was, signal)
  })

  kept_sheets =
    tx.keeps_rule("a supervisor adds a sheet, and only a kept trial changes it", is_by_permit)
  proved require kept_sheets

  is_carried_out = after.loans.all_changes(before.loans, (permit, _, new_loan) => {
    loan = new_loan else return true
    loan.ending?.outcome != :kept or has_revised_all(before, after, permit, loan)
  })

  kept_carried_out =
    tx.keeps_rule("a kept trial revises every sheet that it borrowed", is_carried_out)
  proved require kept_carried_out

  // This one's proof needs the saved rows to be valid.
  spares_trials = after.signals.all_changes(before.signals, (number, old_signal, _) => {
    old_signal is none or spares_running_trials(before, after, number, tx.user_id, today)
  })

  tx.guard_rule("nobody else changes a sheet that a running trial borrows or holds", spares_trials)

  // Only the tests that break a rule on purpose may skip the proof.
  if not tx.skips_proof {
    proved require if is_valid(before) { spares_trials }
  }
}

// These are parts of `valid_state.is_valid`, which every change is proved to keep.
pub fn check_rows(before: State, after: State, edit checks: Checks) {
  // These read every sheet, so they only run at a start, whose `before` is empty, and when a
  // sheet changes.
  sheets_before = before.signals.all().values()
  if sheets_before.is_empty() or sheets_before != after.signals.all().values() {
    checks.guard_rule("each sheet has a number of its own", valid_state.check_sheets(after))
    checks.guard_rule("a group's signals share one cycle length", valid_state.check_cycles(after))
    checks.guard_rule("an open cycle trial has its whole group", valid_state.check_trials(after))
  }
}

// The loan that this change returns as kept, if it was out until now.
fn newly_kept(before: State, after: State, permit: Int, today: Date) -> Loan? {
  (was, loan) = (try before.loans.get(permit), try after.loans.get(permit))
  if loan.ending?.outcome == :kept and before.loans_out(today).has(was) { loan } else { none }
}

fn follows_permit(loan: Loan, number: Int, was: Signal, now: Signal) -> Bool {
  change = loan.kept_change() else return false
  loan.booking.reach.borrowed.has(number)
    and now == Signal { ..was, timing: was.timing.after(change), revised_under: now.revised_under }
}

fn has_revised_all(before: State, after: State, permit: Int, loan: Loan) -> Bool {
  change = loan.kept_change() else return false
  loan.booking.reach.borrowed.all(number => {
    was = before.signals.get(number) else return true
    after.signals.get(number)
      == Signal { ..was, timing: was.timing.after(change), revised_under: permit }
  })
}

// Whether the user may change this signal's sheet, by rule 7 of NOTES.md. If someone else's trial
// is running there, the change has to be the return of that very trial, as by a supervisor.
fn spares_running_trials(
  before: State,
  after: State,
  signal: Int,
  user_id: Str,
  today: Date,
) -> Bool {
  before.loans_out(today).all(loan => {
    reach = loan.booking.reach
    is_affected = reach.borrowed.has(signal) or reach.held.has(signal)
    if not is_affected or loan.booking.borrower_id == user_id { return true }
    after.signals.get(signal)?.revised_under == loan.number
      and after.loans.get(loan.number)?.ending?.outcome == :kept
  })
}
