import ../share/dates { march }
import ../share/measurements
import ../share/plans { Letter }
import ../share/streets { Corner }
import ../share/timing { Change, Cycle, Shares }
import ./helpers/rule_breaking {
  anns_loan, broken_rule, broken_rule_in, retime, rule_against, rule_against_replacing,
}
import ./helpers/samples {
  city_with, city_with_run, cycle_loan, ended, even_shares, sample_loan, sample_run, sample_signal,
  shares, signed_by, struck_run, with_plan,
}
import ./loans { Ending, Outcome }
import ./sample_city
import ./standings

const fit_plans = "a plan is signed, and is a new timing for a running trial"

test "a plan is signed, fits the sheet and differs from the earlier ones" {
  tuned = with_plan(anns_loan(), shares(55))
  expect rule_against_replacing("ann", tuned, with_plan(tuned, shares(52))) is none
  unfit = each(
    with_plan(tuned, shares(60)),
    with_plan(tuned, shares(50)),
    with_plan(tuned, shares(55)),
    with_plan(tuned, :cycle(100)),
    with_plan(tuned, :shares(Shares { main: 40, turn: 20, cross: 40 })),
    with_plan(tuned, shares(52), by_id: "sue"),
    with_plan(tuned, shares(52), day: 9),
    with_plan(with_plan(tuned, shares(60)), shares(52)),
  )
  expect rule_against_replacing("ann", tuned, unfit) == fit_plans
}

test "a plan is only added to a running loan that has room for it" {
  var full = anns_loan()
  for main in 51..=54 { full = with_plan(full, shares(main)) }
  loan = each(full, sample_loan(1, "ann", 202, 8, 9), sample_loan(1, "ann", 202, 11, 12))
  expect rule_against_replacing("ann", loan, with_plan(loan, shares(55))) == fit_plans
  expect rule_against("ann", with_plan(sample_loan(2, "ann", 204, 10, 12), shares(55))) == fit_plans
}

test "a permit's plans are all one kind of change" {
  mixed = with_plan(anns_loan(), :cycle(100))
  expect rule_against_replacing("ann", mixed, ended(mixed, :restored, "ann"))
    == "a permit's plans are all one kind of change"
}

fn may_return_and_retime(outcome: Outcome, number: Int, change: Change) -> Bool {
  broken_rule("ann", db => {
    db.loans.put(1, ended(anns_loan(), outcome, "ann"))
    retime(edit db, number, change, 1)
  }) is none
}

test "a supervisor adds a sheet, and only a kept trial changes it" {
  expect may_return_and_retime(:kept, 202, even_shares)
  expect not may_return_and_retime(:restored, 202, even_shares)
  expect not may_return_and_retime(:kept, 201, even_shares)  // That one is only held.
  expect not may_return_and_retime(:kept, 202, :cycle(120))
  expect broken_rule("ann", db => retime(edit db, 202, even_shares, 1)) is not none
  expect broken_rule("sue", db => db.signals.remove(404)) is not none
  expect broken_rule("ann", db => db.signals.put(999, sample_signal(404))) is not none
}

test "a loan that's waiting doesn't count as a kept trial" {
  var before = State {}
  bos_loan = sample_loan(2, "bo", 201, 13, 15)
  for loan in [anns_loan(), copy bos_loan] { before.loans.put(loan.number, loan) }
  var after = copy before
  after.loans.put(2, ended(bos_loan, :kept, "bo"))
  expect row_rules.newly_kept(before, after, 2, march(14)) is none
}

// Bo keeps a cycle of 120 seconds in Eastgate, and these sheets are revised.
fn rule_against_revising(numbers: [Int]) -> Text? {
  loan = cycle_loan(1, "bo", 402, 120)
  broken_rule_in(city_with([copy loan]), "bo", db => {
    db.loans.put(1, ended(loan, :kept, "bo"))
    for number in numbers { retime(edit db, number, loan.change, 1) }
  })
}

test "a kept trial revises every sheet that it borrowed" {
  rule = "a kept trial revises every sheet that it borrowed"
  expect rule_against("ann", ended(anns_loan(), :kept, "ann")) == rule

  (eastgate, left_out) = ([401, 402, 403, 404], each(401..=404))
  expect rule_against_revising(eastgate) is none
  expect rule_against_revising(eastgate.filter(number => number != left_out)) == rule
}

// Ann's plans are 50/50 and 55/45. She keeps one, and the sheet's main street gets this share.
fn rule_against_filing(plan: Letter, main: Int) -> Text? {
  tuned = with_plan(anns_loan(), shares(55))
  kept = ended(tuned, :kept, "ann")
  broken_rule_in(city_with([copy tuned]), "ann", db => {
    db.loans.put(1, Loan { ..kept, ending: kept.ending.map(it => Ending { ..it, plan }) })
    retime(edit db, 202, shares(main), 1)
  })
}

test "a sheet takes just the plan that was kept" {
  (plan, main) = (each(Letter.a, :b, :c), each(50, 55))
  expect (rule_against_filing(plan, main) is none) == ((plan, main) is (:a, 50) | (:b, 55))
}

// Sue adds a signal to Eastgate, whose cycle is 100 seconds.
fn rule_against_adding(cycle: Cycle, saved: [Loan] = [], filed_under: Int = 405) -> Text? {
  var signal = Signal { ..sample_signal(404), number: 405, corner: Corner { east: 5, south: 3 } }
  signal.timing.cycle = cycle
  broken_rule_in(city_with(saved), "sue", db => db.signals.put(filed_under, signal))
}

test "each sheet has a number of its own" {
  expect rule_against_adding(100, filed_under: 406) == "each sheet has a number of its own"
}

test "a group's signals share one cycle length" {
  expect rule_against_adding(100) is none
  rule = "a group's signals share one cycle length"
  expect rule_against_adding(each(99, 101)) == rule
  expect rule == broken_rule_in(State {}, "sue", db => {
    db.signals.put(101, sample_signal(101))
    db.signals.put(201, Signal { ..sample_signal(201), group: "Harbor" })
  })
}

test "a signal can't join a group whose cycle is on loan" {
  loan = cycle_loan(1, "bo", 402, 120)
  expect rule_against_adding(100, [copy loan]) == "an open cycle trial has its whole group"
  expect rule_against_adding(100, [ended(loan, :restored, "bo")]) is none
  expect rule_against_adding(100, [cycle_loan(1, "bo", 302, 120)]) is none
}

// Someone keeps `trial`, which is of 201. Ann's loan holds that signal.
fn rule_against_keeping(user_id: Str, trial: Loan, anns: Loan) -> Text? {
  broken_rule_in(city_with([copy anns, copy trial]), user_id, db => {
    db.loans.put(2, ended(trial, :kept, user_id))
    retime(edit db, 201, trial.change, 2)
  })
}

test "nobody else changes a sheet that a running trial borrows or holds" {
  rule = "nobody else changes a sheet that a running trial borrows or holds"
  (running, booked) =
    (sample_loan(1, "ann", 202, 8, each(9, 12)), sample_loan(1, "ann", 202, 11, 12))
  her_other = sample_loan(2, "ann", 201, 8, 12)
  expect rule_against_keeping("ann", her_other, running) is none
  expect rule_against_keeping("sue", her_other, running) == rule
  expect rule_against_keeping("sue", her_other, booked) is none

  // This could only happen if two loans that clash had been saved.
  expect rule_against_keeping("bo", sample_loan(2, "bo", 201, 8, 12), running) == rule
}

// Ann logs a run on permit 1.
fn rule_against_run(run: Run, saved: [Loan], number: Int = 1) -> Text? {
  broken_rule_in(city_with(saved), "ann", db => db.runs.put((1, number), run))
}

test "a run is dated on a day when its loan had its signals and its plan" {
  rule = "a run is dated on a day when its loan had its signals and its plan"
  tuned = [with_plan(anns_loan(), shares(55), day: 9)]
  for run in [sample_run(8), sample_run(10, :a), sample_run(9, :b)] {
    expect rule_against_run(run, tuned) is none
  }

  for run in [sample_run(7), sample_run(11), sample_run(8, :b), sample_run(10, :c)] {
    expect rule_against_run(run, tuned) == rule
  }

  late = sample_loan(2, "bo", 201, 1, 5)
  expect rule_against_run(sample_run(), [anns_loan(), copy late]) == rule
  expect rule_against_run(sample_run(9), [anns_loan(), ended(late, :restored, "bo")]) == rule
  expect rule_against_run(sample_run(), []) == rule
}

test "a run is signed, and is one of its permit's 500" {
  rule = "a run is signed, and is one of its permit's 500"
  expect rule_against_run(sample_run(), [anns_loan()], number: 500) is none
  expect rule_against_run(sample_run(), [anns_loan()], number: each(0, 501)) == rule
  forged = Run { ..sample_run(), logged: each(signed_by("sue"), signed_by("ann", 9)) }
  expect rule_against_run(forged, [anns_loan()]) == rule
}

const fixed_runs = "a run can only be struck, and stays that way"

test "a run is never removed or rewritten" {
  before = city_with_run(anns_loan(), sample_run())
  expect broken_rule_in(before, "ann", db => db.runs.remove((1, 1))) == fixed_runs
  expect broken_rule_in(before, "ann", db => db.runs.put((1, 1), sample_run(9))) == fixed_runs
}

const own_logs = "only its borrower or a supervisor writes in a log, and only while it's open"

test "only its borrower or a supervisor logs a run, and not as the loan ends" {
  expect broken_rule("sue", db => db.runs.put((1, 1), sample_run(by_id: "sue"))) is none
  expect broken_rule("bo", db => db.runs.put((1, 1), sample_run(by_id: "bo"))) == own_logs
  expect own_logs == broken_rule("ann", db => {
    db.loans.put(1, ended(anns_loan(), :restored, "ann"))
    db.runs.put((1, 1), sample_run())
  })
}

fn rule_against_striking(user_id: Str, loan: Loan, was: Run, now: Run) -> Text? {
  broken_rule_in(city_with_run(loan, was), user_id, db => db.runs.put((1, 1), now))
}

test "a strike is signed, and isn't undone or signed again" {
  expect rule_against_striking("sue", anns_loan(), sample_run(), struck_run("sue")) is none
  (was, now) = each(
    (sample_run(), struck_run("ann")),
    (sample_run(), struck_run("sue", 9)),
    (sample_run(9), struck_run("sue")),
    (struck_run(), sample_run()),
    (struck_run(), struck_run("sue")),
  )
  expect rule_against_striking("sue", anns_loan(), was, now) == fixed_runs
}

test "only its borrower or a supervisor strikes a run, and not once the loan has ended" {
  expect rule_against_striking("bo", anns_loan(), sample_run(), struck_run("bo")) == own_logs
  returned = ended(anns_loan(), :restored, "ann")
  expect rule_against_striking("ann", returned, sample_run(), struck_run()) == own_logs
}

// A new release checks every loan like this before it serves anyone. The time limit is the test.
test "a fully booked year is checked in good time" {
  set_time_limit(30s)
  purpose = "路".repeat(500)
  rule = broken_rule_in(city_with([]), "ann", db => {
    for signal in sample_city.signals() {
      shares = signal.timing.shares
      change = Change.shares(Shares { ..shares, main: shares.cross, cross: shares.main })
      for day in 10..=375 {
        number = db.loans.size() + 1
        loan = sample_loan(number, "ann", signal.number, day, day)
        db.loans.put(number, Loan { ..loan, change, purpose })
      }
    }
  })

  expect rule is none
}
