import ../../share/dates { march }
import ../../share/plans { Letter }
import ../../share/streets { Corner }
import ../../share/timing { Change, Cycle }
import ../helpers/rule_breaking { anns_loan, broken_rule, broken_rule_in, retime, rule_against }
import ../helpers/samples {
  city_with, cycle_loan, ended, even_shares, sample_loan, sample_signal, shares, with_plan,
}
import ../loans { Ending, Outcome }

fn may_return_and_retime(outcome: Outcome, number: Int, change: Change) -> Bool {
  broken_rule("ann", db => {
    db.loans.put(1, ended(anns_loan(), outcome, "ann"))
    retime(edit db, number, change, 1)
  }) is none
}

test "a supervisor adds a sheet, and only a kept trial changes it" {
  expect may_return_and_retime(:kept, 202, even_shares)
  expect not may_return_and_retime(:restored, 202, even_shares)
  expect not may_return_and_retime(:kept, 201, even_shares)  // That one is only held.
  expect not may_return_and_retime(:kept, 202, :cycle(120))
  expect broken_rule("ann", db => retime(edit db, 202, even_shares, 1)) is not none
  expect broken_rule("sue", db => db.signals.remove(404)) is not none
  expect broken_rule("ann", db => db.signals.put(999, sample_signal(404))) is not none
}

test "a loan that's waiting doesn't count as a kept trial" {
  var before = State {}
  bos_loan = sample_loan(2, "bo", 201, 13, 15)
  for loan in [anns_loan(), copy bos_loan] { before.loans.put(loan.number, loan) }
  var after = copy before
  after.loans.put(2, ended(bos_loan, :kept, "bo"))
  expect newly_kept(before, after, 2, march(14)) is none
}

// Bo keeps a cycle of 120 seconds in Eastgate, and these sheets are revised.
fn rule_against_revising(numbers: [Int]) -> Text? {
  loan = cycle_loan(1, "bo", 402, 120)
  broken_rule_in(city_with([copy loan]), "bo", db => {
    db.loans.put(1, ended(loan, :kept, "bo"))
    for number in numbers { retime(edit db, number, loan.change, 1) }
  })
}

test "a kept trial revises every sheet that it borrowed" {
  rule = "a kept trial revises every sheet that it borrowed"
  expect rule_against("ann", ended(anns_loan(), :kept, "ann")) == rule

  (eastgate, left_out) = ([401, 402, 403, 404], each(401..=404))
  expect rule_against_revising(eastgate) is none
  expect rule_against_revising(eastgate.filter(number => number != left_out)) == rule
}

// Ann's plans are 50/50 and 55/45. She keeps one, and the sheet's main street gets this share.
fn rule_against_filing(plan: Letter, main: Int) -> Text? {
  tuned = with_plan(anns_loan(), shares(55))
  kept = ended(tuned, :kept, "ann")
  broken_rule_in(city_with([copy tuned]), "ann", db => {
    db.loans.put(1, Loan { ..kept, ending: kept.ending.map(it => Ending { ..it, plan }) })
    retime(edit db, 202, shares(main), 1)
  })
}

test "a sheet takes just the plan that was kept" {
  (plan, main) = (each(Letter.a, :b, :c), each(50, 55))
  expect (rule_against_filing(plan, main) is none) == ((plan, main) is (:a, 50) | (:b, 55))
}

// Sue adds a signal to Eastgate, whose cycle is 100 seconds.
fn rule_against_adding(cycle: Cycle, saved: [Loan] = [], filed_under: Int = 405) -> Text? {
  var signal = Signal { ..sample_signal(404), number: 405, corner: Corner { east: 5, south: 3 } }
  signal.timing.cycle = cycle
  broken_rule_in(city_with(saved), "sue", db => db.signals.put(filed_under, signal))
}

test "each sheet has a number of its own" {
  expect rule_against_adding(100, filed_under: 406) == "each sheet has a number of its own"
}

test "a group's signals share one cycle length" {
  expect rule_against_adding(100) is none
  rule = "a group's signals share one cycle length"
  expect rule_against_adding(each(99, 101)) == rule
  expect rule == broken_rule_in(State {}, "sue", db => {
    db.signals.put(101, sample_signal(101))
    db.signals.put(201, Signal { ..sample_signal(201), group: "Harbor" })
  })
}

test "a signal can't join a group whose cycle is on loan" {
  loan = cycle_loan(1, "bo", 402, 120)
  expect rule_against_adding(100, [copy loan]) == "an open cycle trial has its whole group"
  expect rule_against_adding(100, [ended(loan, :restored, "bo")]) is none
  expect rule_against_adding(100, [cycle_loan(1, "bo", 302, 120)]) is none
}

// Someone keeps `trial`, which is of 201. Ann's loan holds that signal.
fn rule_against_keeping(user_id: Str, trial: Loan, anns: Loan) -> Text? {
  broken_rule_in(city_with([copy anns, copy trial]), user_id, db => {
    db.loans.put(2, ended(trial, :kept, user_id))
    retime(edit db, 201, trial.change, 2)
  })
}

test "nobody else changes a sheet that a running trial borrows or holds" {
  rule = "nobody else changes a sheet that a running trial borrows or holds"
  (running, booked) =
    (sample_loan(1, "ann", 202, 8, each(9, 12)), sample_loan(1, "ann", 202, 11, 12))
  her_other = sample_loan(2, "ann", 201, 8, 12)
  expect rule_against_keeping("ann", her_other, running) is none
  expect rule_against_keeping("sue", her_other, running) == rule
  expect rule_against_keeping("sue", her_other, booked) is none

  // This could only happen if two loans that clash had been saved.
  expect rule_against_keeping("bo", sample_loan(2, "bo", 201, 8, 12), running) == rule
}
