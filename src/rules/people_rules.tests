import ../helpers/rule_breaking { broken_rule, broken_rule_in }
import ../state { UserName }

test "only a supervisor can set someone else's name" {
  expect broken_rule(each("ann", "sue"), db => db.names.put("ann", "Ann")) is none
  expect broken_rule("bo", db => db.names.put("ann", "Ann")) is not none
}

// José has a name already, and Bo takes this one.
fn rule_against_name(name: UserName) -> Text? {
  var before = State {}
  before.names.put("jose", "José Ruiz")
  broken_rule_in(before, "bo", db => db.names.put("bo", name))
}

test "a new name can be seen, and is nobody else's" {
  for name in ["José Ruiz", " JOSÉ\u{a0} ruiz", "Jose\u{301} Ruiz", "José\u{ad} Ruiz", "\u{ad}"] {
    expect rule_against_name(name) == "a new name can be seen, and is nobody else's"
  }

  for name in ["José A. Ruiz", "Bo O’Neil-Smith, Jr. ", "山田\u{3000}太郎", "علی\u{200c}رضا"] {
    expect rule_against_name(name) is none
  }
}

test "an invitation names the supervisor who sent it" {
  rule = "an invitation names the supervisor who sent it"
  expect broken_rule("sue", db => db.inviters.put("bo", "sue")) is none
  expect broken_rule(each("sue", "ann"), db => db.inviters.put("bo", "ann")) == rule
}
