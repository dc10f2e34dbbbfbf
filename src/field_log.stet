// Writing in a permit's field log.
import calls
import server/backend { Tx, User }
import ../share/plans { Letter }
import ../share/timing { Change }
import ./access
import ./city_clock
import ./loans { Plan, Signature }
import ./requests
import ./state { State }

// Returns the new plan's letter.
export mutation add_plan(
  user: User,
  edit db: State,
  edit tx: Tx,
  permit: Int,
  change: Change,
) -> Letter {
  today = city_clock.day_at(tx.now)
  var loan = access.loan_to_change(db, user, permit, :add_plan, today)
  letter = Letter.all.get(loan.later_plans.size + 1)
    else fail calls.invalid("A permit only has room for plans A to E.")
  if change.kind() != loan.change.kind() {
    fail calls.invalid("A plan has to be the same kind of change as plan A.")
  }

  requests.check_change(access.signal(db, user, loan.signal).timing, change)
  if change == loan.change or loan.later_plans.any(plan => plan.change == change) {
    fail calls.invalid("That's already one of this permit's plans.")
  }

  loan.later_plans.push(Plan { change, added: Signature { by_id: user.id, day: today } })
  db.loans.put(permit, loan)
  letter
}
