import server/store
import ../share/dates { in_march, march }
import ./helpers/samples { ended, sample_loan }

fn stages_on(day: Int, open_loans: [Loan], late_returns: [Loan] = []) -> List<Stage> {
  out = out_on(march(day), open_loans, late_returns, store.Table())
  open_loans.map(loan => loan.stage(out, march(day)))
}

test "a loan runs from its first day through its last" {
  loan = sample_loan(1, "ann", 202, 8, 12)
  expect [7, 8, 12, 13].flat_map(day => stages_on(day, [copy loan]))
    == [:booked, :running, :running, :overdue]
  expect ended(loan, :kept, "ann").stage([], march(13)) == :kept
}

test "a loan waits for an overdue one only if it needs the same signals" {
  (late, near, far) = (
    sample_loan(1, "ann", 202, 1, 5),
    sample_loan(2, "bo", 201, 6, 9),
    sample_loan(3, "cy", 204, 6, 9),
  )
  expect stages_on(6, [copy late, copy near, copy far]) == [:overdue, :waiting, :running]
  expect stages_on(9, [copy near, copy late]) == [:waiting, :overdue]
  expect stages_on(10, [copy near, copy late]) == [:lapsed, :overdue]
  expect stages_on(6, [copy near]) == [:running]
}

test "a loan gets its signals if they come back by its last day" {
  back_on_the_tenth = [ended(sample_loan(1, "ann", 202, 1, 5), :restored, "ann")]
  expect stages_on(11, [sample_loan(2, "bo", 201, 6, 10)], back_on_the_tenth) == [:overdue]
  expect stages_on(11, [sample_loan(2, "bo", 201, 6, 9)], back_on_the_tenth) == [:lapsed]
  expect stages_on(11, [sample_loan(2, "bo", 204, 6, 9)], back_on_the_tenth) == [:overdue]
}

test "an overdue loan takes up its signals through today" {
  loan = sample_loan(1, "ann", 202, 1, 5)
  expect loan.booking_as_of([copy loan], march(3)).dates == in_march(1, 5)
  expect loan.booking_as_of([copy loan], march(9)).dates == in_march(1, 9)
}
