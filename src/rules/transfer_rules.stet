// The rules about a loan's changing hands. All of them are proved.
import time { Date }
import server/saved_state { Tx }
import ../bookings { Booking }
import ../loans { Loan, Signature, Transfer }
import ../standings { Standing }
import ../state { State }
import ../valid_state { is_valid }

pub fn check_change(before: State, after: State, edit tx: Tx, today: Date) {
  signature = Signature { by_id: tx.user_id, day: today }

  has_true_transfers = after.loans.all_changes(before.loans, (_, old_loan, new_loan) => {
    loan = new_loan else return true
    was = old_loan else return loan.transfers.is_empty()
    (loan.booking.borrower_id == was.booking.borrower_id
        and loan.transfers.size == was.transfers.size)
      or is_handed_over(was, loan, signature)
  })

  kept_transfers = tx.keeps_rule(
    "a loan only changes hands by a signed transfer, which changes nothing else",
    has_true_transfers,
  )
  proved require kept_transfers

  has_no_transfer = after.loans.all_changes(before.loans, (_, old_loan, new_loan) => {
    old_loan is none or old_loan?.booking.borrower_id == new_loan?.booking.borrower_id
  })

  spares_the_rest = has_no_transfer
    or (after.signals.all_changes(before.signals, (_, _, _) => false)
      and after.runs.all_changes(before.runs, (_, _, _) => false))
  kept_the_rest = tx.keeps_rule("a transfer changes no sheet or run", spares_the_rest)
  proved require kept_the_rest

  has_true_standings = after.standings.all_changes(before.standings, (permit, _, new_standing) => {
    standing = new_standing else return false
    stands_so(before, permit, standing, today)
  })

  kept_standings = tx.keeps_rule("a loan's standing is written down as it was", has_true_standings)
  proved require kept_standings

  // This one's proof needs the saved rows to be valid. standings.keep_the_past has its steps.
  keeps_the_past = has_no_transfer or keeps_days_out(before, after, today)
  tx.guard_rule(
    "a transfer takes no loan's signals, and doesn't change the day that any began",
    keeps_the_past,
  )

  // Only the tests that break a rule on purpose may skip the proof.
  if not tx.skips_proof {
    proved require if is_valid(before) { keeps_the_past }
  }
}

// Whether `now` has a new borrower and a true record of that, and is otherwise just as it was.
fn is_handed_over(was: Loan, now: Loan, signature: Signature) -> Bool {
  (from_id, to_id) = (was.booking.borrower_id, now.booking.borrower_id)
  from_id != to_id
    and now.transfers.size == was.transfers.size + 1
    and now.transfers.last() == Transfer { from_id, to_id, made: signature }
    and now == Loan {
      ..was,
      booking: Booking { ..was.booking, borrower_id: to_id },
      transfers: now.transfers,
    }
}

fn stands_so(before: State, permit: Int, standing: Standing, today: Date) -> Bool {
  loan = before.loans.get(permit) else return false
  is_out = before.loans_out(today).has(loan)
  match standing {
    :out_since(day) => is_out and day == before.first_day_out(loan)
    :not_before(day) => not is_out and day == today
  }
}

// Whether each loan that was out still is, from the same day, and any other that's out hadn't
// lapsed, and began no sooner than today.
pub fn keeps_days_out(before: State, after: State, today: Date) -> Bool {
  (were_out, out) = (before.loans_out(today), after.loans_out(today))
  were_out.all(was => out.any(loan => loan.number == was.number)) and out.all(loan => {
    was = before.loans.get(loan.number) else return false
    began = after.first_day_out(loan)
    if were_out.has(was) {
      began == before.first_day_out(was)
    } else {
      today <= began and today <= loan.booking.dates.last
    }
  })
}
