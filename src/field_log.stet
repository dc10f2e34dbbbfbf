// Writing in a permit's field log.
import calls
import time { Date }
import server/backend { Tx, User }
import ../share/dates { Dates, later_of }
import ../share/measurements { Measurement, max_runs }
import ../share/plans { Letter }
import ../share/timing { Change }
import ./access
import ./city_clock
import ./loans { Loan, Plan, Signature }
import ./requests
import ./runs { Run }
import ./state { State }

// Returns the new plan's letter.
export mutation add_plan(
  user: User,
  edit db: State,
  edit tx: Tx,
  permit: Int,
  change: Change,
) -> Letter {
  today = city_clock.day_at(tx.now)
  var loan = access.loan_to_change(db, user, permit, :add_plan, today)
  letter = Letter.all.get(loan.later_plans.size + 1)
    else fail calls.invalid("A permit only has room for plans A to E.")
  if change.kind() != loan.change.kind() {
    fail calls.invalid("A plan has to be the same kind of change as plan A.")
  }

  requests.check_change(access.signal(db, user, loan.signal).timing, change)
  if change == loan.change or loan.later_plans.any(plan => plan.change == change) {
    fail calls.invalid("That's already one of this permit's plans.")
  }

  loan.later_plans.push(Plan { change, added: Signature { by_id: user.id, day: today } })
  db.loans.put(permit, loan)
  letter
}

// Refuses a letter that has no plan yet.
pub fn plan_of(loan: Loan, letter: Letter) -> Plan {
  loan.plan(letter) else fail calls.invalid("{letter.label} isn't on this permit.")
}

// Returns the run's number in the log.
export mutation log_run(
  user: User,
  edit db: State,
  edit tx: Tx,
  permit: Int,
  measured: Measurement,
) -> Int {
  today = city_clock.day_at(tx.now)
  loan = access.loan_to_change(db, user, permit, :log_run, today)
  number = db.runs.count_under(permit) + 1
  if number > max_runs {
    fail calls.invalid("A permit only has room for {max_runs} runs, counting struck ones.")
  }

  check_day(db, loan, measured, today)
  db.runs.insert((permit, number), Run {
    measured,
    logged: Signature { by_id: user.id, day: today },
  })

  number
}

fn check_day(db: State, loan: Loan, measured: Measurement, today: Date) {
  var first = db.first_day_out(loan)
  if measured.plan is some(letter) { first = later_of(first, plan_of(loan, letter).added.day) }

  // There's always a day to choose, unless the server's clock has been put back.
  allowed =
    Dates.between(first, today) else fail calls.invalid("No day can be logged yet.", field: "day")
  if allowed.has(measured.day) { return }
  days = if first == today { allowed.label() } else { "from {allowed.label(dash: "to")}" }
  fail calls.invalid("The day has to be {days}.", field: "day")
}

// A run never changes before it's struck, so its number is enough to say what the caller saw.
export mutation strike(user: User, edit db: State, edit tx: Tx, permit: Int, number: Int) {
  today = city_clock.day_at(tx.now)
  _ = access.loan_to_change(db, user, permit, :strike, today)
  saved = db.runs.get((permit, number)) else fail calls.not_found("There's no run {number}.")
  if saved.struck is not none { fail calls.invalid("That run has already been struck.") }
  db.runs.put((permit, number), Run { ..saved, struck: Signature { by_id: user.id, day: today } })
}
