import ../share/dates { march }
import ../share/stages { Stage }
import ./helpers/samples { city_with, ended, sample_loan }

fn stages_on(day: Int, open_loans: [Loan], late_returns: [Loan] = []) -> List<Stage> {
  out = out_on(march(day), open_loans, late_returns, store.Table())
  open_loans.map(loan => loan.stage(out, march(day)))
}

test "a loan runs from its first day through its last" {
  loan = sample_loan(1, "ann", 202, 8, 12)
  expect [7, 8, 12, 13].flat_map(day => stages_on(day, [copy loan]))
    == [:booked, :running, :running, :overdue]
  expect ended(loan, :kept, "ann").stage([], march(13)) == :kept
}

test "a loan waits for an overdue one only if it needs the same signals" {
  (late, near, far) = (
    sample_loan(1, "ann", 202, 1, 5),
    sample_loan(2, "bo", 201, 6, 9),
    sample_loan(3, "cy", 204, 6, 9),
  )
  expect stages_on(6, [copy late, copy near, copy far]) == [:overdue, :waiting, :running]
  expect stages_on(9, [copy near, copy late]) == [:waiting, :overdue]
  expect stages_on(10, [copy near, copy late]) == [:lapsed, :overdue]
  expect stages_on(6, [copy near]) == [:running]
}

test "a loan gets its signals if they come back by its last day" {
  back_on_the_tenth = [ended(sample_loan(1, "ann", 202, 1, 5), :restored, "ann")]
  expect stages_on(11, [sample_loan(2, "bo", 201, 6, 10)], back_on_the_tenth) == [:overdue]
  expect stages_on(11, [sample_loan(2, "bo", 201, 6, 9)], back_on_the_tenth) == [:lapsed]
  expect stages_on(11, [sample_loan(2, "bo", 204, 6, 9)], back_on_the_tenth) == [:overdue]
}

test "a loan began on its first day, or when it was revived, or when its signals came back" {
  loan = sample_loan(2, "bo", 201, 6, 12)
  (near, far) = (sample_loan(1, "ann", 202, 1, 5), sample_loan(1, "ann", 204, 1, 5))
  expect city_with([ended(far, :restored, "ann")]).first_day_out(loan) == march(6)
  expect city_with([ended(near, :canceled, "ann")]).first_day_out(loan) == march(6)

  back_on_the_tenth = city_with([ended(near, each(:kept, :restored), "ann")])
  expect back_on_the_tenth.first_day_out(loan) == march(10)
  expect back_on_the_tenth.first_day_out(Loan { ..loan, revived: march(9) }) == march(10)
  expect back_on_the_tenth.first_day_out(Loan { ..loan, revived: march(11) }) == march(11)
  expect back_on_the_tenth.first_day_out(sample_loan(2, "bo", 201, 11, 12)) == march(11)
}

test "a loan that an earlier release revived began no sooner than any rival's return" {
  on_time = ended(sample_loan(3, "cy", 301, 8, 12), :restored, "cy")
  expect city_with([on_time]).first_day_out(sample_loan(2, "bo", 201, 6, 12)) == march(10)
}
