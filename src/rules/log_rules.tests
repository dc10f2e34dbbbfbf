import ../../share/timing { Shares }
import ../helpers/rule_breaking {
  anns_loan, broken_rule, broken_rule_in, rule_against, rule_against_replacing,
}
import ../helpers/samples {
  city_with, city_with_run, ended, sample_loan, sample_run, shares, signed_by, struck_run,
  with_plan,
}

const fit_plans = "a plan is signed, and is a new timing for a running trial"

test "a plan is signed, fits the sheet and differs from the earlier ones" {
  tuned = with_plan(anns_loan(), shares(55))
  expect rule_against_replacing("ann", tuned, with_plan(tuned, shares(52))) is none
  unfit = each(
    with_plan(tuned, shares(60)),
    with_plan(tuned, shares(50)),
    with_plan(tuned, shares(55)),
    with_plan(tuned, :cycle(100)),
    with_plan(tuned, :shares(Shares { main: 40, turn: 20, cross: 40 })),
    with_plan(tuned, shares(52), by_id: "sue"),
    with_plan(tuned, shares(52), day: 9),
    with_plan(with_plan(tuned, shares(60)), shares(52)),
  )
  expect rule_against_replacing("ann", tuned, unfit) == fit_plans
}

test "a plan is only added to a running loan that has room for it" {
  var full = anns_loan()
  for main in 51..=54 { full = with_plan(full, shares(main)) }
  loan = each(full, sample_loan(1, "ann", 202, 8, 9), sample_loan(1, "ann", 202, 11, 12))
  expect rule_against_replacing("ann", loan, with_plan(loan, shares(55))) == fit_plans
  expect rule_against("ann", with_plan(sample_loan(2, "ann", 204, 10, 12), shares(55))) == fit_plans
}

test "a permit's plans are all one kind of change" {
  mixed = with_plan(anns_loan(), :cycle(100))
  expect rule_against_replacing("ann", mixed, ended(mixed, :restored, "ann"))
    == "a permit's plans are all one kind of change"
}

// Ann logs a run on permit 1.
fn rule_against_run(run: Run, saved: [Loan], number: Int = 1) -> Text? {
  broken_rule_in(city_with(saved), "ann", db => db.runs.put((1, number), run))
}

test "a run is dated on a day when its loan had its signals and its plan" {
  rule = "a run is dated on a day when its loan had its signals and its plan"
  tuned = [with_plan(anns_loan(), shares(55), day: 9)]
  for run in [sample_run(8), sample_run(10, :a), sample_run(9, :b)] {
    expect rule_against_run(run, tuned) is none
  }

  for run in [sample_run(7), sample_run(11), sample_run(8, :b), sample_run(10, :c)] {
    expect rule_against_run(run, tuned) == rule
  }

  late = sample_loan(2, "bo", 201, 1, 5)
  expect rule_against_run(sample_run(), [anns_loan(), copy late]) == rule
  expect rule_against_run(sample_run(9), [anns_loan(), ended(late, :restored, "bo")]) == rule
  expect rule_against_run(sample_run(), []) == rule
}

test "a run is signed, and is one of its permit's 500" {
  rule = "a run is signed, and is one of its permit's 500"
  expect rule_against_run(sample_run(), [anns_loan()], number: 500) is none
  expect rule_against_run(sample_run(), [anns_loan()], number: each(0, 501)) == rule
  forged = Run { ..sample_run(), logged: each(signed_by("sue"), signed_by("ann", 9)) }
  expect rule_against_run(forged, [anns_loan()]) == rule
}

const fixed_runs = "a run can only be struck, and stays that way"

test "a run is never removed or rewritten" {
  before = city_with_run(anns_loan(), sample_run())
  expect broken_rule_in(before, "ann", db => db.runs.remove((1, 1))) == fixed_runs
  expect broken_rule_in(before, "ann", db => db.runs.put((1, 1), sample_run(9))) == fixed_runs
}

const own_logs = "only its borrower or a supervisor writes in a log, and only while it's open"

test "only its borrower or a supervisor logs a run, and not as the loan ends" {
  expect broken_rule("sue", db => db.runs.put((1, 1), sample_run(by_id: "sue"))) is none
  expect broken_rule("bo", db => db.runs.put((1, 1), sample_run(by_id: "bo"))) == own_logs
  expect own_logs == broken_rule("ann", db => {
    db.loans.put(1, ended(anns_loan(), :restored, "ann"))
    db.runs.put((1, 1), sample_run())
  })
}

fn rule_against_striking(user_id: Str, loan: Loan, was: Run, now: Run) -> Text? {
  broken_rule_in(city_with_run(loan, was), user_id, db => db.runs.put((1, 1), now))
}

test "a strike is signed, and isn't undone or signed again" {
  expect rule_against_striking("sue", anns_loan(), sample_run(), struck_run("sue")) is none
  (was, now) = each(
    (sample_run(), struck_run("ann")),
    (sample_run(), struck_run("sue", 9)),
    (sample_run(9), struck_run("sue")),
    (struck_run(), sample_run()),
    (struck_run(), struck_run("sue")),
  )
  expect rule_against_striking("sue", anns_loan(), was, now) == fixed_runs
}

test "only its borrower or a supervisor strikes a run, and not once the loan has ended" {
  expect rule_against_striking("bo", anns_loan(), sample_run(), struck_run("bo")) == own_logs
  returned = ended(anns_loan(), :restored, "ann")
  expect rule_against_striking("ann", returned, sample_run(), struck_run()) == own_logs
}
