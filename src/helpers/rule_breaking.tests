// The tests in src/rules break each rule on purpose. The mutations never do, so nothing else would
// notice if one were weakened or removed.
import server/saved_state
import ../roles { Role }
import ../../share/dates { march }
import ../../share/streets { Signal }
import ../../share/timing { Change }
import ../loans { Loan }
import ../state { State }
import ./samples { city_with, sample_loan, sample_signal }

pub fn anns_loan() -> Loan { sample_loan(1, "ann", 202, 8, 12) }

// Returns the rule that an edit breaks. It's March 10, and Sue is the supervisor.
pub fn broken_rule_in(before: State, user_id: Str, make_edit: fn(edit State)) -> Text? {
  role: Role = if user_id == "sue" { :supervisor } else { :engineer }
  var after = copy before
  var tx = saved_state.fake_tx(user_id, march(10).start_of_day() + 18h, role.rank())
  make_edit(edit after)
  saved_state.run_rules(before, after, edit tx)
  tx.broken_rule.map(rule => "{rule.text()}")
}

// The same, while Ann's loan is running.
pub fn broken_rule(user_id: Str, make_edit: fn(edit State)) -> Text? {
  broken_rule_in(city_with([anns_loan()]), user_id, make_edit)
}

pub fn rule_against(user_id: Str, loan: Loan) -> Text? {
  broken_rule(user_id, db => db.loans.put(loan.number, loan))
}

pub fn rule_against_replacing(user_id: Str, was: Loan, now: Loan) -> Text? {
  broken_rule_in(city_with([copy was]), user_id, db => db.loans.put(1, now))
}

pub fn retime(edit db: State, number: Int, change: Change, permit: Int) {
  was = sample_signal(number)
  db.signals.put(number, Signal { ..was, timing: was.timing.after(change), revised_under: permit })
}
