import ../../share/dates { march }
import ../helpers/rule_breaking { broken_rule_in, rule_against_replacing }
import ../helpers/samples { city_with, ended, sample_loan }

test "a lapsed loan records the day that it's extended" {
  rule = "a lapsed loan records the day that it's extended"
  before = city_with([sample_loan(1, "ann", 202, 1, 5), sample_loan(2, "bo", 201, 6, 9)])
  revived = each(none, some(march(9)), some(march(10)))
  extended = Loan { ..sample_loan(2, "bo", 201, 6, 12), revived }
  broken = broken_rule_in(before, "bo", db => db.loans.put(2, extended))
  expect if revived == march(10) { broken is none } else { broken == rule }

  // One that was only overdue has had its signals all along.
  restarted = Loan { ..sample_loan(1, "ann", 202, 1, 12), revived: march(10) }
  expect rule_against_replacing("ann", sample_loan(1, "ann", 202, 1, 5), restarted) == rule
}

test "no trial starts after its last day" {
  (late, lapsed) = (sample_loan(1, "ann", 202, 1, 5), sample_loan(2, "bo", 201, 6, 9))
  before = city_with([copy late, copy lapsed])
  expect broken_rule_in(before, "ann", db => db.loans.put(1, ended(late, :restored, "ann"))) is none

  // Another rule would stop Ann's permit from being lost, so this asks the one rule by itself.
  expect not starts_nothing_late(before, city_with([lapsed]), march(10))
}
