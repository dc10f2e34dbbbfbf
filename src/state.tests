import ../share/dates { march }
import ../share/measurements
import ../share/plans { Letter }
import ../share/streets { Corner }
import ../share/timing { Change, Cycle, Shares }
import ./helpers/rule_breaking {
  anns_loan, broken_rule, broken_rule_in, retime, rule_against, rule_against_replacing,
}
import ./helpers/samples {
  city_with, cycle_loan, ended, even_shares, sample_loan, sample_run, sample_signal, shares,
  signed_by, transferred, with_plan,
}
import ./loans { Ending, Outcome }
import ./sample_city
import ./standings { Standing }

test "only its borrower or a supervisor changes a loan" {
  user_id = each("ann", "sue")
  expect rule_against(user_id, ended(anns_loan(), :restored, user_id)) is none
  expect rule_against("bo", ended(anns_loan(), :restored, "bo"))
    == "only its borrower or a supervisor changes a loan"
}

test "a permit is never removed or rewritten" {
  rule = "a permit is never removed or rewritten"
  expect broken_rule("sue", db => db.loans.remove(1)) == rule
  expect rule_against("ann", Loan { ..anns_loan(), change: :cycle(120) }) == rule
  expect rule_against("ann", sample_loan(1, "ann", 202, 8, 13)) is none
  expect rule_against("ann", sample_loan(1, "ann", 202, 8, 11)) == rule
  expect rule_against("ann", sample_loan(1, "ann", 202, 11, 12)) == rule
  expect not row_rules.keeps_terms(ended(anns_loan(), :canceled, "ann"), anns_loan())
}

test "a plan is never removed or rewritten" {
  tuned = with_plan(anns_loan(), shares(55))
  forged = each(
    anns_loan(),
    with_plan(anns_loan(), shares(56)),
    with_plan(anns_loan(), shares(55), day: 9),
  )
  expect rule_against_replacing("ann", tuned, forged) == "a permit is never removed or rewritten"
}

const true_transfers = "a loan only changes hands by a signed transfer, which changes nothing else"

test "only its current borrower or a supervisor transfers a loan, and only while it's open" {
  (bos, user_id) = (transferred(anns_loan(), "bo"), each("ann", "bo", "cy", "sue"))
  broken = rule_against_replacing(user_id, bos, transferred(bos, "cy", by_id: user_id))
  expect if user_id is "bo" | "sue" {
    broken is none
  } else {
    broken == "only its borrower or a supervisor changes a loan"
  }

  returned = ended(anns_loan(), :restored, "ann")
  expect rule_against_replacing("ann", returned, transferred(returned, "bo"))
    == "a permit is never removed or rewritten"
}

test "a transfer is signed, and changes nothing but the borrower" {
  bos = transferred(anns_loan(), "bo")
  forged = each(
    Loan { ..transferred(bos, "cy", by_id: "bo"), transfers: bos.transfers },
    Loan { ..transferred(bos, "cy", by_id: "bo"), booking: bos.booking },
    Loan { ..transferred(bos, "di", by_id: "bo"), booking: transferred(bos, "cy").booking },
    transferred(Loan { ..bos, booking: anns_loan().booking }, "cy", by_id: "bo"),
    transferred(bos, "bo", by_id: "bo"),
    transferred(bos, "cy", by_id: "sue"),
    transferred(bos, "cy", by_id: "bo", day: 9),
    transferred(transferred(bos, "di", by_id: "bo"), "cy", by_id: "bo"),
    transferred(transferred(sample_loan(1, "ann", 202, 8, 13), "bo"), "cy", by_id: "bo"),
    transferred(with_plan(bos, shares(55), by_id: "bo"), "cy", by_id: "bo"),
  )
  expect rule_against_replacing("bo", bos, forged) == true_transfers
}

test "a transfer is never removed or rewritten, and nor is who booked the loan" {
  bos = transferred(anns_loan(), "bo")
  forged = each(
    anns_loan(),
    sample_loan(1, "bo", 202, 8, 12),
    transferred(anns_loan(), "cy"),
    transferred(anns_loan(), "bo", day: 9),
  )
  expect rule_against_replacing("bo", bos, forged) is not none
  expect not row_rules.keeps_terms(bos, forged)
  expect not row_rules.keeps_terms(anns_loan(), sample_loan(1, "bo", 202, 8, 12))
}

test "a permit isn't issued with a transfer" {
  expect rule_against("ann", transferred(sample_loan(2, "ann", 204, 10, 12), "bo"))
    == true_transfers
}

test "a transfer changes no sheet or run" {
  is_run = each(true, false)
  expect "a transfer changes no sheet or run" == broken_rule("sue", db => {
    db.loans.put(1, transferred(anns_loan(), "bo", by_id: "sue"))
    if is_run {
      db.runs.put((1, 1), sample_run(by_id: "sue"))
    } else {
      retime(edit db, 202, even_shares, 1)
    }
  })
}

// Ann's loan is running, and Bo's is waiting for Cy's.
fn rule_against_standing(permit: Int, standing: Standing) -> Text? {
  saved = [anns_loan(), sample_loan(2, "cy", 402, 1, 5), sample_loan(3, "bo", 404, 8, 12)]
  broken_rule_in(city_with(saved), "ann", db => db.standings.put(permit, standing))
}

test "a loan's standing is written down as it was" {
  rule = "a loan's standing is written down as it was"
  expect rule_against_standing(1, :out_since(march(8))) is none
  expect rule_against_standing(3, :not_before(march(10))) is none
  (permit, forged) = each(
    (1, Standing.out_since(march(9))),
    (1, Standing.not_before(march(10))),
    (3, Standing.out_since(march(8))),
    (3, Standing.not_before(march(9))),
    (4, Standing.not_before(march(10))),
  )
  expect rule_against_standing(permit, forged) == rule

  var noted = city_with([anns_loan()])
  noted.standings.put(1, :out_since(march(8)))
  expect broken_rule_in(noted, "sue", db => db.standings.remove(1)) == rule
}

test "a transfer takes no loan's signals, and doesn't change the day that any began" {
  // Her loan would lose its signals, seem to have begun later, and seem to have begun sooner.
  (late, bos) = (sample_loan(2, "ann", 201, 1, 5), sample_loan(2, "bo", 201, 1, 5))
  other = each(late, ended(late, :restored, "ann"), bos)
  handing_over = transferred(anns_loan(), "bo")
  expect broken_rule_in(city_with([anns_loan(), copy other]), "ann", db => {
    db.loans.put(1, handing_over)
  }) == "a transfer takes no loan's signals, and doesn't change the day that any began"
}

const fit_plans = "a plan is signed, and is a new timing for a running trial"

test "a plan is signed, fits the sheet and differs from the earlier ones" {
  tuned = with_plan(anns_loan(), shares(55))
  expect rule_against_replacing("ann", tuned, with_plan(tuned, shares(52))) is none
  unfit = each(
    with_plan(tuned, shares(60)),
    with_plan(tuned, shares(50)),
    with_plan(tuned, shares(55)),
    with_plan(tuned, :cycle(100)),
    with_plan(tuned, :shares(Shares { main: 40, turn: 20, cross: 40 })),
    with_plan(tuned, shares(52), by_id: "sue"),
    with_plan(tuned, shares(52), day: 9),
    with_plan(with_plan(tuned, shares(60)), shares(52)),
  )
  expect rule_against_replacing("ann", tuned, unfit) == fit_plans
}

test "a plan is only added to a running loan that has room for it" {
  var full = anns_loan()
  for main in 51..=54 { full = with_plan(full, shares(main)) }
  loan = each(full, sample_loan(1, "ann", 202, 8, 9), sample_loan(1, "ann", 202, 11, 12))
  expect rule_against_replacing("ann", loan, with_plan(loan, shares(55))) == fit_plans
  expect rule_against("ann", with_plan(sample_loan(2, "ann", 204, 10, 12), shares(55))) == fit_plans
}

test "a permit's plans are all one kind of change" {
  mixed = with_plan(anns_loan(), :cycle(100))
  expect rule_against_replacing("ann", mixed, ended(mixed, :restored, "ann"))
    == "a permit's plans are all one kind of change"
}

test "a lapsed loan records the day that it's extended" {
  rule = "a lapsed loan records the day that it's extended"
  before = city_with([sample_loan(1, "ann", 202, 1, 5), sample_loan(2, "bo", 201, 6, 9)])
  revived = each(none, some(march(9)), some(march(10)))
  extended = Loan { ..sample_loan(2, "bo", 201, 6, 12), revived }
  broken = broken_rule_in(before, "bo", db => db.loans.put(2, extended))
  expect if revived == march(10) { broken is none } else { broken == rule }

  // One that was only overdue has had its signals all along.
  restarted = Loan { ..sample_loan(1, "ann", 202, 1, 12), revived: march(10) }
  expect rule_against_replacing("ann", sample_loan(1, "ann", 202, 1, 5), restarted) == rule
}

test "an ending has its real signer, day and sheet" {
  rule = "an ending has its real signer, day and sheet"
  sheet = sample_signal(202).timing
  real = Ending { outcome: :restored, by_id: "sue", day: march(10), findings: "", sheet }
  expect rule_against("sue", Loan { ..anns_loan(), ending: real }) is none
  expect rule_against("ann", Loan { ..anns_loan(), ending: real }) == rule

  forged = each(
    Ending { ..real, by_id: "ann" },
    Ending { ..real, day: march(9) },
    Ending { ..real, day: march(11) },
    Ending { ..real, sheet: sheet.after(even_shares) },
    Ending { ..real, sheet: sample_signal(201).timing },
  )
  expect rule_against("sue", Loan { ..anns_loan(), ending: forged }) == rule
}

// Sue ends Bo's loan of 201. Ann holds that signal too, if she's late.
fn rule_against_ending(
  outcome: Outcome,
  first: Int,
  last: Int,
  is_ann_late: Bool = false,
) -> Text? {
  loan = sample_loan(2, "bo", 201, first, last)
  var before = city_with([copy loan])
  if is_ann_late { before.loans.put(1, sample_loan(1, "ann", 202, 1, 5)) }
  broken_rule_in(before, "sue", db => db.loans.put(2, ended(loan, outcome, "sue")))
}

const ends_in_turn = "a loan isn't canceled in mid-trial, or returned before its trial"

test "a loan is canceled only until its first day is over, or while it waits" {
  expect rule_against_ending(:canceled, each(10, 11), 12) is none
  expect rule_against_ending(:canceled, 8, 12, is_ann_late: true) is none
  expect rule_against_ending(:canceled, 9, each(9, 12)) == ends_in_turn
}

test "a loan is returned only once its trial has begun" {
  expect rule_against_ending(:restored, 10, 12) is none
  expect rule_against_ending(:restored, 8, 9) is none
  outcome: Outcome = each(:kept, :restored)
  expect rule_against_ending(outcome, 11, 12) == ends_in_turn
  expect rule_against_ending(outcome, 8, 12, is_ann_late: true) == ends_in_turn
}

test "no trial starts after its last day" {
  (late, lapsed) = (sample_loan(1, "ann", 202, 1, 5), sample_loan(2, "bo", 201, 6, 9))
  before = city_with([copy late, copy lapsed])
  expect broken_rule_in(before, "ann", db => db.loans.put(1, ended(late, :restored, "ann"))) is none

  // Another rule would stop Ann's permit from being lost, so this asks the one rule by itself.
  expect not row_rules.starts_nothing_late(before, city_with([lapsed]), march(10))
}

test "a permit isn't issued with its ending filled in" {
  loan = ended(sample_loan(2, "bo", 204, 10, 14), each(:kept, :restored, :canceled), "bo")
  expect rule_against("bo", loan) == ends_in_turn
}

fn may_return_and_retime(outcome: Outcome, number: Int, change: Change) -> Bool {
  broken_rule("ann", db => {
    db.loans.put(1, ended(anns_loan(), outcome, "ann"))
    retime(edit db, number, change, 1)
  }) is none
}

test "a supervisor adds a sheet, and only a kept trial changes it" {
  expect may_return_and_retime(:kept, 202, even_shares)
  expect not may_return_and_retime(:restored, 202, even_shares)
  expect not may_return_and_retime(:kept, 201, even_shares)  // That one is only held.
  expect not may_return_and_retime(:kept, 202, :cycle(120))
  expect broken_rule("ann", db => retime(edit db, 202, even_shares, 1)) is not none
  expect broken_rule("sue", db => db.signals.remove(404)) is not none
  expect broken_rule("ann", db => db.signals.put(999, sample_signal(404))) is not none
}

test "a loan that's waiting doesn't count as a kept trial" {
  var before = State {}
  bos_loan = sample_loan(2, "bo", 201, 13, 15)
  for loan in [anns_loan(), copy bos_loan] { before.loans.put(loan.number, loan) }
  var after = copy before
  after.loans.put(2, ended(bos_loan, :kept, "bo"))
  expect row_rules.newly_kept(before, after, 2, march(14)) is none
}

// Bo keeps a cycle of 120 seconds in Eastgate, and these sheets are revised.
fn rule_against_revising(numbers: [Int]) -> Text? {
  loan = cycle_loan(1, "bo", 402, 120)
  broken_rule_in(city_with([copy loan]), "bo", db => {
    db.loans.put(1, ended(loan, :kept, "bo"))
    for number in numbers { retime(edit db, number, loan.change, 1) }
  })
}

test "a kept trial revises every sheet that it borrowed" {
  rule = "a kept trial revises every sheet that it borrowed"
  expect rule_against("ann", ended(anns_loan(), :kept, "ann")) == rule

  (eastgate, left_out) = ([401, 402, 403, 404], each(401..=404))
  expect rule_against_revising(eastgate) is none
  expect rule_against_revising(eastgate.filter(number => number != left_out)) == rule
}

// Ann's plans are 50/50 and 55/45. She keeps one, and the sheet's main street gets this share.
fn rule_against_filing(plan: Letter, main: Int) -> Text? {
  tuned = with_plan(anns_loan(), shares(55))
  kept = ended(tuned, :kept, "ann")
  broken_rule_in(city_with([copy tuned]), "ann", db => {
    db.loans.put(1, Loan { ..kept, ending: kept.ending.map(it => Ending { ..it, plan }) })
    retime(edit db, 202, shares(main), 1)
  })
}

test "a sheet takes just the plan that was kept" {
  (plan, main) = (each(Letter.a, :b, :c), each(50, 55))
  expect (rule_against_filing(plan, main) is none) == ((plan, main) is (:a, 50) | (:b, 55))
}

// Sue adds a signal to Eastgate, whose cycle is 100 seconds.
fn rule_against_adding(cycle: Cycle, saved: [Loan] = [], filed_under: Int = 405) -> Text? {
  var signal = Signal { ..sample_signal(404), number: 405, corner: Corner { east: 5, south: 3 } }
  signal.timing.cycle = cycle
  broken_rule_in(city_with(saved), "sue", db => db.signals.put(filed_under, signal))
}

test "each sheet has a number of its own" {
  expect rule_against_adding(100, filed_under: 406) == "each sheet has a number of its own"
}

test "a group's signals share one cycle length" {
  expect rule_against_adding(100) is none
  rule = "a group's signals share one cycle length"
  expect rule_against_adding(each(99, 101)) == rule
  expect rule == broken_rule_in(State {}, "sue", db => {
    db.signals.put(101, sample_signal(101))
    db.signals.put(201, Signal { ..sample_signal(201), group: "Harbor" })
  })
}

test "a signal can't join a group whose cycle is on loan" {
  loan = cycle_loan(1, "bo", 402, 120)
  expect rule_against_adding(100, [copy loan]) == "an open cycle trial has its whole group"
  expect rule_against_adding(100, [ended(loan, :restored, "bo")]) is none
  expect rule_against_adding(100, [cycle_loan(1, "bo", 302, 120)]) is none
}

// Someone keeps `trial`, which is of 201. Ann's loan holds that signal.
fn rule_against_keeping(user_id: Str, trial: Loan, anns: Loan) -> Text? {
  broken_rule_in(city_with([copy anns, copy trial]), user_id, db => {
    db.loans.put(2, ended(trial, :kept, user_id))
    retime(edit db, 201, trial.change, 2)
  })
}

test "nobody else changes a sheet that a running trial borrows or holds" {
  rule = "nobody else changes a sheet that a running trial borrows or holds"
  (running, booked) =
    (sample_loan(1, "ann", 202, 8, each(9, 12)), sample_loan(1, "ann", 202, 11, 12))
  her_other = sample_loan(2, "ann", 201, 8, 12)
  expect rule_against_keeping("ann", her_other, running) is none
  expect rule_against_keeping("sue", her_other, running) == rule
  expect rule_against_keeping("sue", her_other, booked) is none

  // This could only happen if two loans that clash had been saved.
  expect rule_against_keeping("bo", sample_loan(2, "bo", 201, 8, 12), running) == rule
}

// Ann logs a run on permit 1.
fn rule_against_run(run: Run, saved: [Loan], number: Int = 1) -> Text? {
  broken_rule_in(city_with(saved), "ann", db => db.runs.put((1, number), run))
}

test "a run is dated on a day when its loan had its signals and its plan" {
  rule = "a run is dated on a day when its loan had its signals and its plan"
  tuned = [with_plan(anns_loan(), shares(55), day: 9)]
  for run in [sample_run(8), sample_run(10, :a), sample_run(9, :b)] {
    expect rule_against_run(run, tuned) is none
  }

  for run in [sample_run(7), sample_run(11), sample_run(8, :b), sample_run(10, :c)] {
    expect rule_against_run(run, tuned) == rule
  }

  late = sample_loan(2, "bo", 201, 1, 5)
  expect rule_against_run(sample_run(), [anns_loan(), copy late]) == rule
  expect rule_against_run(sample_run(9), [anns_loan(), ended(late, :restored, "bo")]) == rule
  expect rule_against_run(sample_run(), []) == rule
}

test "a run is signed, and is one of its permit's 500" {
  rule = "a run is signed, and is one of its permit's 500"
  expect rule_against_run(sample_run(), [anns_loan()], number: 500) is none
  expect rule_against_run(sample_run(), [anns_loan()], number: each(0, 501)) == rule
  forged = Run { ..sample_run(), logged: each(signed_by("sue"), signed_by("ann", 9)) }
  expect rule_against_run(forged, [anns_loan()]) == rule
}

fn city_with_run(loan: Loan, run: Run) -> State {
  var db = city_with([copy loan])
  db.runs.put((loan.number, 1), run)
  db
}

const fixed_runs = "a run can only be struck, and stays that way"

test "a run is never removed or rewritten" {
  before = city_with_run(anns_loan(), sample_run())
  expect broken_rule_in(before, "ann", db => db.runs.remove((1, 1))) == fixed_runs
  expect broken_rule_in(before, "ann", db => db.runs.put((1, 1), sample_run(9))) == fixed_runs
}

const own_logs = "only its borrower or a supervisor writes in a log, and only while it's open"

test "only its borrower or a supervisor logs a run, and not as the loan ends" {
  expect broken_rule("sue", db => db.runs.put((1, 1), sample_run(by_id: "sue"))) is none
  expect broken_rule("bo", db => db.runs.put((1, 1), sample_run(by_id: "bo"))) == own_logs
  expect own_logs == broken_rule("ann", db => {
    db.loans.put(1, ended(anns_loan(), :restored, "ann"))
    db.runs.put((1, 1), sample_run())
  })
}

fn struck_run(by_id: Str = "ann", day: Int = 10) -> Run {
  Run { ..sample_run(), struck: signed_by(by_id, day) }
}

fn rule_against_striking(user_id: Str, loan: Loan, was: Run, now: Run) -> Text? {
  broken_rule_in(city_with_run(loan, was), user_id, db => db.runs.put((1, 1), now))
}

test "a strike is signed, and isn't undone or signed again" {
  expect rule_against_striking("sue", anns_loan(), sample_run(), struck_run("sue")) is none
  (was, now) = each(
    (sample_run(), struck_run("ann")),
    (sample_run(), struck_run("sue", 9)),
    (sample_run(9), struck_run("sue")),
    (struck_run(), sample_run()),
    (struck_run(), struck_run("sue")),
  )
  expect rule_against_striking("sue", anns_loan(), was, now) == fixed_runs
}

test "only its borrower or a supervisor strikes a run, and not once the loan has ended" {
  expect rule_against_striking("bo", anns_loan(), sample_run(), struck_run("bo")) == own_logs
  returned = ended(anns_loan(), :restored, "ann")
  expect rule_against_striking("ann", returned, sample_run(), struck_run()) == own_logs
}

test "a loan is only canceled once all its runs are struck" {
  (loan, run) = (sample_loan(1, "ann", 202, 10, 12), each(sample_run(), struck_run()))
  rule = broken_rule_in(
    city_with_run(loan, run),
    "ann",
    db => db.loans.put(1, ended(loan, :canceled, "ann")),
  )
  expect if run.struck is none {
    rule == "a loan is only canceled once all its runs are struck"
  } else {
    rule is none
  }
}

// A new release checks every loan like this before it serves anyone. The time limit is the test.
test "a fully booked year is checked in good time" {
  set_time_limit(30s)
  purpose = "路".repeat(500)
  rule = broken_rule_in(city_with([]), "ann", db => {
    for signal in sample_city.signals() {
      shares = signal.timing.shares
      change = Change.shares(Shares { ..shares, main: shares.cross, cross: shares.main })
      for day in 10..=375 {
        number = db.loans.size() + 1
        loan = sample_loan(number, "ann", signal.number, day, day)
        db.loans.put(number, Loan { ..loan, change, purpose })
      }
    }
  })

  expect rule is none
}
