import ../share/dates { in_march, march }
import ../share/timing { Cycle, Shares }
import ./bookings { booking }
import ./sample_city { sample_signal }

// A trial that fits any signal with no left-turn phase.
pub const even_shares: Change = :shares(Shares { main: 50, cross: 50 })

pub fn sample_loan(number: Int, borrower_id: Str, signal: Int, first: Int, last: Int) -> Loan {
  Loan {
    number,
    signal,
    change: even_shares,
    purpose: "Travel time runs",
    booking: booking(borrower_id, signal, :shares, first, last),
    issued: march(10),  // That's today in state.tests.
  }
}

// A trial of the cycle length, from March 10 to 12.
pub fn cycle_loan(number: Int, borrower_id: Str, signal: Int, cycle: Cycle) -> Loan {
  Loan {
    ..sample_loan(number, borrower_id, signal, 10, 12),
    change: :cycle(cycle),
    booking: booking(borrower_id, signal, :cycle, 10, 12),
  }
}

pub fn ended(loan: Loan, outcome: Outcome, by_id: Str) -> Loan {
  sheet = sample_signal(loan.signal).timing
  Loan { ..loan, ending: Ending { outcome, by_id, day: march(10), findings: "", sheet } }
}

test "a loan runs from its first day through its last" {
  loan = sample_loan(1, "ann", 202, 8, 12)
  expect [7, 8, 12, 13].map(day => loan.stage([copy loan], march(day)))
    == [:booked, :running, :running, :overdue]
  expect ended(loan, :kept, "ann").stage([], march(13)) == :kept
}

test "a loan waits for an overdue one only if it needs the same signals" {
  (late, near, far) = (
    sample_loan(1, "ann", 202, 1, 5),
    sample_loan(2, "bo", 201, 6, 9),
    sample_loan(3, "cy", 204, 6, 9),
  )
  open_loans = [copy late, copy near, copy far]
  expect open_loans.map(loan => loan.stage(open_loans, march(6))) == [:overdue, :waiting, :running]
  expect near.stage([copy near], march(6)) == :running
}

test "an overdue loan takes up its signals through today" {
  loan = sample_loan(1, "ann", 202, 1, 5)
  expect loan.booking_as_of(march(3)).dates == in_march(1, 5)
  expect loan.booking_as_of(march(9)).dates == in_march(1, 9)
}
