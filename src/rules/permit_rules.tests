import ../../share/dates { march }
import ../helpers/rule_breaking {
  anns_loan, broken_rule, broken_rule_in, rule_against, rule_against_replacing,
}
import ../helpers/samples {
  city_with, city_with_run, ended, even_shares, sample_loan, sample_run, sample_signal, shares,
  struck_run, with_plan,
}
import ../loans { Ending }

test "only its borrower or a supervisor changes a loan" {
  user_id = each("ann", "sue")
  expect rule_against(user_id, ended(anns_loan(), :restored, user_id)) is none
  expect rule_against("bo", ended(anns_loan(), :restored, "bo"))
    == "only its borrower or a supervisor changes a loan"
}

test "a permit is never removed or rewritten" {
  rule = "a permit is never removed or rewritten"
  expect broken_rule("sue", db => db.loans.remove(1)) == rule
  expect rule_against("ann", Loan { ..anns_loan(), change: :cycle(120) }) == rule
  expect rule_against("ann", sample_loan(1, "ann", 202, 8, 13)) is none
  expect rule_against("ann", sample_loan(1, "ann", 202, 8, 11)) == rule
  expect rule_against("ann", sample_loan(1, "ann", 202, 11, 12)) == rule
  expect not keeps_terms(ended(anns_loan(), :canceled, "ann"), anns_loan())
}

test "a plan is never removed or rewritten" {
  tuned = with_plan(anns_loan(), shares(55))
  forged = each(
    anns_loan(),
    with_plan(anns_loan(), shares(56)),
    with_plan(anns_loan(), shares(55), day: 9),
  )
  expect rule_against_replacing("ann", tuned, forged) == "a permit is never removed or rewritten"
}

test "an ending has its real signer, day and sheet" {
  rule = "an ending has its real signer, day and sheet"
  sheet = sample_signal(202).timing
  real = Ending { outcome: :restored, by_id: "sue", day: march(10), findings: "", sheet }
  expect rule_against("sue", Loan { ..anns_loan(), ending: real }) is none
  expect rule_against("ann", Loan { ..anns_loan(), ending: real }) == rule

  forged = each(
    Ending { ..real, by_id: "ann" },
    Ending { ..real, day: march(9) },
    Ending { ..real, day: march(11) },
    Ending { ..real, sheet: sheet.after(even_shares) },
    Ending { ..real, sheet: sample_signal(201).timing },
  )
  expect rule_against("sue", Loan { ..anns_loan(), ending: forged }) == rule
}

// Sue ends Bo's loan of 201. Ann holds that signal too, if she's late.
fn rule_against_ending(
  outcome: Outcome,
  first: Int,
  last: Int,
  is_ann_late: Bool = false,
) -> Text? {
  loan = sample_loan(2, "bo", 201, first, last)
  var before = city_with([copy loan])
  if is_ann_late { before.loans.put(1, sample_loan(1, "ann", 202, 1, 5)) }
  broken_rule_in(before, "sue", db => db.loans.put(2, ended(loan, outcome, "sue")))
}

const ends_in_turn = "a loan isn't canceled in mid-trial, or returned before its trial"

test "a loan is canceled only until its first day is over, or while it waits" {
  expect rule_against_ending(:canceled, each(10, 11), 12) is none
  expect rule_against_ending(:canceled, 8, 12, is_ann_late: true) is none
  expect rule_against_ending(:canceled, 9, each(9, 12)) == ends_in_turn
}

test "a loan is returned only once its trial has begun" {
  expect rule_against_ending(:restored, 10, 12) is none
  expect rule_against_ending(:restored, 8, 9) is none
  outcome: Outcome = each(:kept, :restored)
  expect rule_against_ending(outcome, 11, 12) == ends_in_turn
  expect rule_against_ending(outcome, 8, 12, is_ann_late: true) == ends_in_turn
}

test "a permit isn't issued with its ending filled in" {
  loan = ended(sample_loan(2, "bo", 204, 10, 14), each(:kept, :restored, :canceled), "bo")
  expect rule_against("bo", loan) == ends_in_turn
}

test "a loan is only canceled once all its runs are struck" {
  (loan, run) = (sample_loan(1, "ann", 202, 10, 12), each(sample_run(), struck_run()))
  rule = broken_rule_in(
    city_with_run(loan, run),
    "ann",
    db => db.loans.put(1, ended(loan, :canceled, "ann")),
  )
  expect if run.struck is none {
    rule == "a loan is only canceled once all its runs are struck"
  } else {
    rule is none
  }
}
