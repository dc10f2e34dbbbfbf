// Made-up signals, trials and loans.
import ../../share/dates { in_march, march }
import ../../share/measurements { Measurement }
import ../../share/plans { Letter }
import ../../share/reach { Reach }
import ../../share/streets { Signal }
import ../../share/timing { Change, ChangeKind, Cycle, Share, Shares }
import ../bookings { Booking }
import ../loans { Ending, Loan, Outcome, Plan, Signature, Transfer }
import ../runs { Run }
import ../sample_city
import ../state { State }

pub fn sample_signal(number: Int) -> Signal {
  sample_city.signals().first_where(it => it.number == number) else panic("there's no such signal")
}

pub fn sample_reach(number: Int, kind: ChangeKind) -> Reach {
  Reach(sample_city.signals(), sample_signal(number), kind)
}

// A trial that fits any signal with no left-turn phase.
pub const even_shares: Change = :shares(Shares { main: 50, cross: 50 })

pub fn shares(main: Share) -> Change { :shares(Shares { main, cross: 100 - main }) }

pub fn booking(borrower_id: Str, signal: Int, kind: ChangeKind, first: Int, last: Int) -> Booking {
  Booking { borrower_id, reach: sample_reach(signal, kind), dates: in_march(first, last) }
}

pub fn sample_loan(number: Int, borrower_id: Str, signal: Int, first: Int, last: Int) -> Loan {
  Loan {
    number,
    signal,
    change: even_shares,
    purpose: "Travel time runs",
    booking: booking(borrower_id, signal, :shares, first, last),
    issued: march(10),  // That's today in rule_breaking.tests.
  }
}

// A trial of the cycle length, from March 10 to 12.
pub fn cycle_loan(number: Int, borrower_id: Str, signal: Int, cycle: Cycle) -> Loan {
  Loan {
    ..sample_loan(number, borrower_id, signal, 10, 12),
    change: :cycle(cycle),
    booking: booking(borrower_id, signal, :cycle, 10, 12),
  }
}

pub fn with_plan(take loan: Loan, change: Change, by_id: Str = "ann", day: Int = 10) -> Loan {
  loan.later_plans.push(Plan { change, added: Signature { by_id, day: march(day) } })
  loan
}

pub fn transferred(take loan: Loan, to_id: Str, by_id: Str = "ann", day: Int = 10) -> Loan {
  made = Signature { by_id, day: march(day) }
  loan.transfers.push(Transfer { from_id: loan.booking.borrower_id, to_id, made })
  loan.booking.borrower_id = to_id
  loan
}

pub fn ended(loan: Loan, outcome: Outcome, by_id: Str) -> Loan {
  sheet = sample_signal(loan.signal).timing
  Loan { ..loan, ending: Ending { outcome, by_id, day: march(10), findings: "", sheet } }
}

pub fn city_with(saved: [Loan]) -> State {
  var db = State {}
  for signal in sample_city.signals() { db.signals.put(signal.number, signal) }
  for loan in saved { db.loans.put(loan.number, loan) }
  db
}

pub fn signed_by(by_id: Str, day: Int = 10) -> Signature { Signature { by_id, day: march(day) } }

pub fn sample_run(day: Int = 10, plan: Letter? = none, by_id: Str = "ann") -> Run {
  Run {
    measured: Measurement {
      day: march(day),
      plan,
      period: :am_peak,
      direction: :eastbound,
      seconds: 120,
    },
    logged: signed_by(by_id),
  }
}

pub fn struck_run(by_id: Str = "ann", day: Int = 10) -> Run {
  Run { ..sample_run(), struck: signed_by(by_id, day) }
}

pub fn city_with_run(loan: Loan, run: Run) -> State {
  var db = city_with([copy loan])
  db.runs.put((loan.number, 1), run)
  db
}
