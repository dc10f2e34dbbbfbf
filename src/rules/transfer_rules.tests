import ../../share/dates { march }
import ../helpers/rule_breaking {
  anns_loan, broken_rule, broken_rule_in, retime, rule_against, rule_against_replacing,
}
import ../helpers/samples {
  city_with, ended, even_shares, sample_loan, sample_run, shares, transferred, with_plan,
}
import ./permit_rules

const true_transfers = "a loan only changes hands by a signed transfer, which changes nothing else"

test "only its current borrower or a supervisor transfers a loan, and only while it's open" {
  (bos, user_id) = (transferred(anns_loan(), "bo"), each("ann", "bo", "cy", "sue"))
  broken = rule_against_replacing(user_id, bos, transferred(bos, "cy", by_id: user_id))
  expect if user_id is "bo" | "sue" {
    broken is none
  } else {
    broken == "only its borrower or a supervisor changes a loan"
  }

  returned = ended(anns_loan(), :restored, "ann")
  expect rule_against_replacing("ann", returned, transferred(returned, "bo"))
    == "a permit is never removed or rewritten"
}

test "a transfer is signed, and changes nothing but the borrower" {
  bos = transferred(anns_loan(), "bo")
  forged = each(
    Loan { ..transferred(bos, "cy", by_id: "bo"), transfers: bos.transfers },
    Loan { ..transferred(bos, "cy", by_id: "bo"), booking: bos.booking },
    Loan { ..transferred(bos, "di", by_id: "bo"), booking: transferred(bos, "cy").booking },
    transferred(Loan { ..bos, booking: anns_loan().booking }, "cy", by_id: "bo"),
    transferred(bos, "bo", by_id: "bo"),
    transferred(bos, "cy", by_id: "sue"),
    transferred(bos, "cy", by_id: "bo", day: 9),
    transferred(transferred(bos, "di", by_id: "bo"), "cy", by_id: "bo"),
    transferred(transferred(sample_loan(1, "ann", 202, 8, 13), "bo"), "cy", by_id: "bo"),
    transferred(with_plan(bos, shares(55), by_id: "bo"), "cy", by_id: "bo"),
  )
  expect rule_against_replacing("bo", bos, forged) == true_transfers
}

test "a transfer is never removed or rewritten, and nor is who booked the loan" {
  bos = transferred(anns_loan(), "bo")
  forged = each(
    anns_loan(),
    sample_loan(1, "bo", 202, 8, 12),
    transferred(anns_loan(), "cy"),
    transferred(anns_loan(), "bo", day: 9),
  )
  expect rule_against_replacing("bo", bos, forged) is not none
  expect not permit_rules.keeps_terms(bos, forged)
  expect not permit_rules.keeps_terms(anns_loan(), sample_loan(1, "bo", 202, 8, 12))
}

test "a permit isn't issued with a transfer" {
  expect rule_against("ann", transferred(sample_loan(2, "ann", 204, 10, 12), "bo"))
    == true_transfers
}

test "a transfer changes no sheet or run" {
  is_run = each(true, false)
  expect "a transfer changes no sheet or run" == broken_rule("sue", db => {
    db.loans.put(1, transferred(anns_loan(), "bo", by_id: "sue"))
    if is_run {
      db.runs.put((1, 1), sample_run(by_id: "sue"))
    } else {
      retime(edit db, 202, even_shares, 1)
    }
  })
}

// Ann's loan is running, and Bo's is waiting for Cy's.
fn rule_against_standing(permit: Int, standing: Standing) -> Text? {
  saved = [anns_loan(), sample_loan(2, "cy", 402, 1, 5), sample_loan(3, "bo", 404, 8, 12)]
  broken_rule_in(city_with(saved), "ann", db => db.standings.put(permit, standing))
}

test "a loan's standing is written down as it was" {
  rule = "a loan's standing is written down as it was"
  expect rule_against_standing(1, :out_since(march(8))) is none
  expect rule_against_standing(3, :not_before(march(10))) is none
  (permit, forged) = each(
    (1, Standing.out_since(march(9))),
    (1, Standing.not_before(march(10))),
    (3, Standing.out_since(march(8))),
    (3, Standing.not_before(march(9))),
    (4, Standing.not_before(march(10))),
  )
  expect rule_against_standing(permit, forged) == rule

  var noted = city_with([anns_loan()])
  noted.standings.put(1, :out_since(march(8)))
  expect broken_rule_in(noted, "sue", db => db.standings.remove(1)) == rule
}

test "a transfer takes no loan's signals, and doesn't change the day that any began" {
  // Her loan would lose its signals, seem to have begun later, and seem to have begun sooner.
  (late, bos) = (sample_loan(2, "ann", 201, 1, 5), sample_loan(2, "bo", 201, 1, 5))
  other = each(late, ended(late, :restored, "ann"), bos)
  handing_over = transferred(anns_loan(), "bo")
  expect broken_rule_in(city_with([anns_loan(), copy other]), "ann", db => {
    db.loans.put(1, handing_over)
  }) == "a transfer takes no loan's signals, and doesn't change the day that any began"
}
