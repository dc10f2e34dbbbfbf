import ../share/timing { Change, Shares }
import ./helpers/rule_breaking { broken_rule, broken_rule_in }
import ./helpers/samples { city_with, sample_loan }
import ./sample_city

test "each permit has a number of its own" {
  expect broken_rule("bo", db => db.loans.put(2, sample_loan(1, "bo", 202, 12, 14)))
    == "each permit has a number of its own"
}

// A new release checks every loan like this before it serves anyone. The time limit is the test.
test "a fully booked year is checked in good time" {
  set_time_limit(30s)
  purpose = "路".repeat(500)
  rule = broken_rule_in(city_with([]), "ann", db => {
    for signal in sample_city.signals() {
      shares = signal.timing.shares
      change = Change.shares(Shares { ..shares, main: shares.cross, cross: shares.main })
      for day in 10..=375 {
        number = db.loans.size() + 1
        loan = sample_loan(number, "ann", signal.number, day, day)
        db.loans.put(number, Loan { ..loan, change, purpose })
      }
    }
  })

  expect rule is none
}
