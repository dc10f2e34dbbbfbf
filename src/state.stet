// What the server saves, and the rules that every change has to follow. Rows are held in memory,
// and each change is synced to a log on disk before the reply is sent.
import time { Date }
import server/members
import server/saved_state
import server/store
import ../share/dates { later_of }
import ../share/streets { Signal }
import ./bookings { Booking }
import ./city_clock
import ./loans { Loan, Signature }
import ./naming
import ./roles { Role }
import ./row_rules
import ./rules/booking_rules
import ./rules/lapse_rules
import ./rules/people_rules
import ./rules/permit_rules
import ./rules/transfer_rules
import ./runs { Run }
import ./standings { Standings }
import ./valid_state { is_valid }

part lookups, loans_out

// A form shows the message that follows a `where`.
pub type UserName = Text
  where not it.is_blank() and it.char_count() <= 100, "Enter a name of up to 100 characters."

// All staff may read all of these rows, so none is private.
pub type State {
  // By user id. Show these to others, and not email addresses.
  pub names: store.Table<Text, UserName> = store.Table(),
  pub signals: store.Table<Int, Signal> = store.Table(),                           // by number
  pub loans: store.Table<Int, Loan, store.InMemory, LoanIndexes> = store.Table(),  // by number

  // By permit, and then by the run's number in its log, from 1.
  pub runs: store.Table<(Int, Int), Run> = store.Table(),

  pub standings: Standings = store.Table(),

  // Who sent each person's latest invitation. Both are user ids. The first releases saved none.
  pub inviters: store.Table<Text, Text> = store.Table(),
}

pub State is store.Tables

pub const database = saved_state.Database<State>.new()

// Users sign in with an email address that they've shown is theirs. Their session is in a cookie.
pub const store_options: saved_state.Options = saved_state.Options {
  members: members.Options {
    token_transport: :cookie,
    names: :confirmed_emails,
    // This lets one supervisor remove another who has left.
    top_role: Role.supervisor.rank(),
  },
}

pub State is saved_state.Stored {
  keeps_members = true
  keeps_jobs = true
  staff_role = Role.supervisor.rank()  // The lowest rank for an export that takes `Staff`.

  // This runs after every change, and nothing is saved if a rule is broken. Each `proved require`
  // also shows that no mutation can break it.
  fn rules(before: State, after: State, edit tx: saved_state.Tx) {
    // A new table won't compile until it's listed here, so give it its rules.
    State { names: _, signals, loans, runs, standings: _, inviters: _ } = after
    is_supervisor = roles.is_supervisor(tx.role)
    today = city_clock.day_at(tx.now)
    signature = Signature { by_id: tx.user_id, day: today }

    people_rules.check_change(before, after, edit tx)
    booking_rules.check_change(before, after, edit tx, today)
    permit_rules.check_change(before, after, edit tx, today)
    transfer_rules.check_change(before, after, edit tx, today)
    lapse_rules.check_change(before, after, edit tx, today)

    has_fit_plans = loans.all_changes(before.loans, (_, old_loan, new_loan) => {
      loan = new_loan else return true
      was = old_loan else return loan.later_plans.is_empty()
      loan.later_plans.size == was.later_plans.size
        or row_rules.adds_fit_plan(before, was, loan, tx.user_id, today)
    })

    kept_fit_plans =
      tx.keeps_rule("a plan is signed, and is a new timing for a running trial", has_fit_plans)
    proved require kept_fit_plans

    has_true_runs = runs.all_changes(before.runs, (key, old_run, new_run) => {
      run = new_run else return true
      old_run is not none or row_rules.had_signals_for(before, key.0, run.measured, today)
    })

    kept_true_runs = tx.keeps_rule(
      "a run is dated on a day when its loan had its signals and its plan",
      has_true_runs,
    )
    proved require kept_true_runs

    has_signed_runs = runs.all_changes(before.runs, (key, old_run, new_run) => {
      run = new_run else return true
      old_run is not none
        or (1 <= key.1 <= 500 and run == Run { measured: run.measured, logged: signature })
    })

    kept_signed_runs =
      tx.keeps_rule("a run is signed, and is one of its permit's 500", has_signed_runs)
    proved require kept_signed_runs

    has_fixed_runs = runs.all_changes(before.runs, (_, old_run, new_run) => {
      was = old_run else return true
      was.struck is none and new_run == Run { ..was, struck: signature }
    })

    kept_fixed_runs = tx.keeps_rule("a run can only be struck, and stays that way", has_fixed_runs)
    proved require kept_fixed_runs

    only_own_open_logs = runs.all_changes(before.runs, (key, _, _) => {
      loan = loans.get(key.0) else return false
      loan.is_open() and (is_supervisor or loan.booking.borrower_id == tx.user_id)
    })

    kept_own_logs = tx.keeps_rule(
      "only its borrower or a supervisor writes in a log, and only while it's open",
      only_own_open_logs,
    )
    proved require kept_own_logs

    is_by_permit = signals.all_changes(before.signals, (number, old_signal, new_signal) => {
      was = old_signal else return is_supervisor
      new_signal is some(signal)
        and signal.revised_under is some(permit)
        and row_rules.newly_kept(before, after, permit, today) is some(loan)
        and row_rules.follows_permit(loan, number, was, signal)
    })

    kept_sheets =
      tx.keeps_rule("a supervisor adds a sheet, and only a kept trial changes it", is_by_permit)
    proved require kept_sheets

    is_carried_out = loans.all_changes(before.loans, (permit, _, new_loan) => {
      loan = new_loan else return true
      loan.ending?.outcome != :kept or row_rules.has_revised_all(before, after, permit, loan)
    })

    kept_carried_out =
      tx.keeps_rule("a kept trial revises every sheet that it borrowed", is_carried_out)
    proved require kept_carried_out

    spares_trials = signals.all_changes(before.signals, (number, old_signal, _) => {
      old_signal is none
        or row_rules.spares_running_trials(before, after, number, tx.user_id, today)
    })

    tx.guard_rule(
      "nobody else changes a sheet that a running trial borrows or holds",
      spares_trials,
    )

    // Only the tests that break a rule on purpose may skip these.
    if not tx.skips_proof {
      proved require if is_valid(before) { is_valid(after) }
      proved require if is_valid(before) { spares_trials }
    }
  }

  // A release also tests this on the rows that it starts with.
  fn invariants(before: State, after: State, edit checks: saved_state.Checks) {
    booking_rules.check_rows(before, after, edit checks)

    has_one_kind = after.loans.all_changes(before.loans, (_, _, new_loan) => {
      loan = new_loan else return true
      loan.later_plans.all(plan => plan.change.kind() == loan.change.kind())
    })

    checks.guard_rule("a permit's plans are all one kind of change", has_one_kind)

    // These read every sheet, so they only run at a start, whose `before` is empty, and when a
    // sheet changes.
    sheets_before = before.signals.all().values()
    if sheets_before.is_empty() or sheets_before != after.signals.all().values() {
      checks.guard_rule("each sheet has a number of its own", valid_state.check_sheets(after))
      checks.guard_rule("a group's signals share one cycle length", valid_state.check_cycles(after))
      checks.guard_rule("an open cycle trial has its whole group", valid_state.check_trials(after))
    }
  }
}
