// The rules about who changes a permit, and how it ends. All of them are proved.
import time { Date }
import server/saved_state { Tx }
import ../bookings { Booking }
import ../loans { Loan, Outcome }
import ../roles
import ../state { State }

pub fn check_change(before: State, after: State, edit tx: Tx, today: Date) {
  is_supervisor = roles.is_supervisor(tx.role)

  only_own_loans = after.loans.all_old_rows(
    before.loans,
    loan => is_supervisor or loan.booking.borrower_id == tx.user_id,
  )
  kept_own_loans = tx.keeps_rule("only its borrower or a supervisor changes a loan", only_own_loans)
  proved require kept_own_loans

  is_not_rewritten = after.loans.all_changes(before.loans, (_, old_loan, new_loan) => {
    was = old_loan else return true
    new_loan is some(loan) and keeps_terms(was, loan)
  })

  kept_terms = tx.keeps_rule("a permit is never removed or rewritten", is_not_rewritten)
  proved require kept_terms

  is_signed = after.loans.all_changes(before.loans, (_, _, new_loan) => {
    loan = new_loan else return true
    is_signed_truly(before, loan, tx.user_id, today)
  })

  kept_signed = tx.keeps_rule("an ending has its real signer, day and sheet", is_signed)
  proved require kept_signed

  ends_in_turn = after.loans.all_changes(before.loans, (_, old_loan, new_loan) => {
    outcome = new_loan?.ending?.outcome else return true
    old_loan is some(was) and may_end_as(before, was, outcome, today)
  })

  kept_in_turn =
    tx.keeps_rule("a loan isn't canceled in mid-trial, or returned before its trial", ends_in_turn)
  proved require kept_in_turn

  spares_runs = after.loans.all_changes(before.loans, (_, _, new_loan) => {
    loan = new_loan else return true
    loan.ending?.outcome != :canceled or not after.has_unstruck_run(loan.number)
  })

  kept_runs = tx.keeps_rule("a loan is only canceled once all its runs are struck", spares_runs)
  proved require kept_runs
}

// All that can happen to an open loan is that it's extended, gains a plan, is transferred or ends.
pub fn keeps_terms(was: Loan, now: Loan) -> Bool {
  dates = now.booking.dates
  was.is_open()
    and dates.first == was.booking.dates.first
    and dates.last >= was.booking.dates.last
    and now.later_plans.size >= was.later_plans.size
    and now.later_plans[..was.later_plans.size] == was.later_plans
    and now.transfers.size >= was.transfers.size
    and now.transfers[..was.transfers.size] == was.transfers
    and now.booker_id() == was.booker_id()
    and now == Loan {
      ..was,
      booking: Booking { ..was.booking, dates, borrower_id: now.booking.borrower_id },
      ending: now.ending,
      later_plans: now.later_plans,
      revived: now.revived,
      transfers: now.transfers,
    }
}

// An ending's sheet is the one from before the change, which a kept trial goes on to revise.
fn is_signed_truly(before: State, loan: Loan, user_id: Str, today: Date) -> Bool {
  ending = loan.ending else return true
  ending.by_id == user_id
    and ending.day == today
    and before.signals.get(loan.signal)?.timing == ending.sheet
}

fn may_end_as(before: State, loan: Loan, outcome: Outcome, today: Date) -> Bool {
  is_out = before.loans_out(today).has(loan)
  match outcome {
    :kept | :restored => is_out
    :canceled => not is_out or today == loan.booking.dates.first
  }
}
