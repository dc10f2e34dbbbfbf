// What the server saves. Rows are held in memory, and each change is synced to a log on disk before
// the reply is sent.
//
// The rules that every change has to follow are in rules/, by subject. They check the mutations, so
// the mutations never call them, even where the two look alike.
import time { Date }
import server/members
import server/saved_state
import server/store
import ../share/dates { later_of }
import ../share/streets { Signal }
import ./bookings { Booking }
import ./city_clock
import ./loans { Loan }
import ./roles { Role }
import ./rules/booking_rules
import ./rules/lapse_rules
import ./rules/log_rules
import ./rules/people_rules
import ./rules/permit_rules
import ./rules/sheet_rules
import ./rules/transfer_rules
import ./runs { Run }
import ./standings { Standings }
import ./valid_state { is_valid }

part lookups, loans_out

// A form shows the message that follows a `where`.
pub type UserName = Text
  where not it.is_blank() and it.char_count() <= 100, "Enter a name of up to 100 characters."

// All staff may read all of these rows, so none is private.
pub type State {
  // By user id. Show these to others, and not email addresses.
  pub names: store.Table<Text, UserName> = store.Table(),
  pub signals: store.Table<Int, Signal> = store.Table(),                           // by number
  pub loans: store.Table<Int, Loan, store.InMemory, LoanIndexes> = store.Table(),  // by number

  // By permit, and then by the run's number in its log, from 1.
  pub runs: store.Table<(Int, Int), Run> = store.Table(),

  pub standings: Standings = store.Table(),

  // Who sent each person's latest invitation. Both are user ids. The first releases saved none.
  pub inviters: store.Table<Text, Text> = store.Table(),
}

pub State is store.Tables

pub const database = saved_state.Database<State>.new()

// Users sign in with an email address that they've shown is theirs. Their session is in a cookie.
pub const store_options: saved_state.Options = saved_state.Options {
  members: members.Options {
    token_transport: :cookie,
    names: :confirmed_emails,
    // This lets one supervisor remove another who has left.
    top_role: Role.supervisor.rank(),
  },
}

pub State is saved_state.Stored {
  keeps_members = true
  keeps_jobs = true
  staff_role = Role.supervisor.rank()  // The lowest rank for an export that takes `Staff`.

  // This runs after every change, and nothing is saved if a rule is broken. A rule that's followed
  // by `proved require` is proved too, so no mutation can break it.
  fn rules(before: State, after: State, edit tx: saved_state.Tx) {
    // A new table won't compile until it's listed here, as a reminder to give it rules.
    State { names: _, signals: _, loans: _, runs: _, standings: _, inviters: _ } = after
    today = city_clock.day_at(tx.now)

    people_rules.check_change(before, after, edit tx)
    booking_rules.check_change(before, after, edit tx, today)
    permit_rules.check_change(before, after, edit tx, today)
    transfer_rules.check_change(before, after, edit tx, today)
    lapse_rules.check_change(before, after, edit tx, today)
    log_rules.check_change(before, after, edit tx, today)
    sheet_rules.check_change(before, after, edit tx, today)

    // Only the tests that break a rule on purpose may skip this proof.
    if not tx.skips_proof {
      proved require if is_valid(before) { is_valid(after) }
    }
  }

  // This also runs after every change, and a release tests it on the rows that it starts with.
  fn invariants(before: State, after: State, edit checks: saved_state.Checks) {
    // This rule is about the table's keys, and has to stay here. A function only passes the proofs
    // of those below on to the mutations if it has a `proved require` of its own.
    is_numbered = after.loans.all_changes(before.loans, (number, old_loan, new_loan) => {
      old_loan is not none or new_loan?.number == number
    })

    kept_numbers = checks.keeps_rule("each permit has a number of its own", is_numbered)
    proved require kept_numbers

    booking_rules.check_rows(before, after, edit checks)
    log_rules.check_rows(before, after, edit checks)
    sheet_rules.check_rows(before, after, edit checks)
  }
}
