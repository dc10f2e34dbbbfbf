import ../../share/dates { march }
import ../../share/timing { Shares }
import ../helpers/rule_breaking { broken_rule_in, rule_against }
import ../helpers/samples { city_with, cycle_loan, sample_loan, sample_signal }

test "a borrowed signal is never borrowed or held by anyone else" {
  rule = "a borrowed signal is never borrowed or held by anyone else"
  expect rule_against("bo", sample_loan(2, "bo", 204, 12, 14)) is none
  expect rule_against("bo", sample_loan(2, "bo", 202, 13, 14)) is none
  expect rule_against("bo", sample_loan(2, "bo", each(201, 202), 12, 14)) == rule
}

test "a booking takes all of its signals" {
  var loan = sample_loan(2, "bo", 204, 12, 14)
  _ = loan.booking.reach.held.pop()
  expect rule_against("bo", loan) == "a booking takes all of its signals"
}

test "nobody books in another's name, or for a day that has passed" {
  rule = "nobody books in another's name, or for a day that has passed"
  expect rule_against("bo", sample_loan(2, "bo", 204, 10, 14)) is none
  expect rule_against("bo", sample_loan(2, "bo", 204, 9, 14)) == rule
  expect rule_against(each("cy", "sue"), sample_loan(2, "bo", 204, 10, 14)) == rule
}

const within_limits = "a loan's dates stay within the limits"

test "a loan is booked for at most 28 days, and at most 365 days ahead" {
  expect rule_against("bo", sample_loan(2, "bo", 204, 11, 38)) is none
  expect rule_against("bo", sample_loan(2, "bo", 204, 11, 39)) == within_limits
  expect rule_against("bo", sample_loan(2, "bo", 204, 375, 402)) is none
  expect rule_against("bo", sample_loan(2, "bo", 204, 376, 376)) == within_limits
}

test "an extension stays within 28 days, and doesn't end in the past" {
  expect rule_against("ann", sample_loan(1, "ann", 202, 8, 35)) is none
  expect rule_against(each("ann", "sue"), sample_loan(1, "ann", 202, 8, 36)) == within_limits

  overdue = city_with([sample_loan(1, "ann", 202, 1, 5)])
  expect broken_rule_in(overdue, "ann", db => db.loans.put(1, sample_loan(1, "ann", 202, 1, 10)))
    is none
  expect broken_rule_in(overdue, "ann", db => db.loans.put(1, sample_loan(1, "ann", 202, 1, 9)))
    == within_limits
}

test "a new permit is dated today, and its trial fits the sheet" {
  loan = sample_loan(2, "bo", 204, 12, 14)
  misfit = each(
    Loan { ..loan, issued: march(9) },
    Loan { ..loan, issued: march(11) },
    Loan { ..loan, change: :shares(sample_signal(204).timing.shares) },
    Loan { ..loan, change: :shares(Shares { main: 40, turn: 20, cross: 40 }) },
    sample_loan(2, "bo", 404, 12, 14),  // This would lose its left turn.
    cycle_loan(2, "bo", 402, 100),
  )
  expect rule_against("bo", misfit) == "a new permit is dated today, and its trial fits the sheet"
  expect rule_against("bo", cycle_loan(2, "bo", 402, 120)) is none
}
