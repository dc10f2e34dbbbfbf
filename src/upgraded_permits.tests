// Upgrades a server whose rows were saved before permits had a field log or transfers.
import time { Date }
import server/rules
import server/saved_state
import server/scenarios
import server/store
import ../share/dates { march }
import ../share/streets { Signal }
import ../share/timing { Change, Timing }
import ./bookings { Booking }
import ./catalog
import ./helpers/accounts { joined, signed_in }
import ./helpers/desk_calls { permit_of, plan, run, transfer_as }
import ./helpers/samples { booking, even_shares, sample_signal, shares }
import ./loans { Findings, Outcome, Purpose }
import ./main { play_from }
import ./permits
import ./sample_city
import ./state { UserName }

data Ending { outcome: Outcome, by_id: Text, day: Date, findings: Findings, sheet: Timing }

data Loan {
  number: Int,
  signal: Int,
  change: Change,
  purpose: Purpose,
  booking: Booking,
  issued: Date,
  ending: Ending? = none,
}

type State {
  names: store.Table<Text, UserName> = store.Table(),
  signals: store.Table<Int, Signal> = store.Table(),
  loans: store.Table<Int, Loan> = store.Table(),
}

State is store.Tables

State is saved_state.Stored {
  fn rules(_before: State, _after: State, edit _tx: saved_state.Tx) {}
}

fn old_loan(number: Int, borrower_id: Str, signal: Int, first: Int, last: Int) -> Loan {
  booked = booking(borrower_id, signal, :shares, first, last)
  Loan { number, signal, change: even_shares, purpose: "Runs", booking: booked, issued: march(-9) }
}

fn old_sheets() -> List<Signal> {
  sample_city.signals().map(it => {
    if it.number != 202 { return it }
    Signal { ..it, timing: it.timing.after(even_shares), revised_under: 1 }
  })
}

// Ann kept her trial of 202 on February 27, which was late. Bo had waited for it since the 25th.
// His own trial of 202 was booked last, and was over by the 21st.
fn save_old_rows() {
  database = saved_state.Database<State>.new()
  ending = Ending {
    outcome: :kept,
    by_id: "ann",
    day: march(-1),
    findings: "",
    sheet: sample_signal(202).timing,
  }

  with saved_state.Store = database.open(saved_state.Options {}) {
    database.change(rules.no_caller(), (edit db, edit _tx) => {
      for name in ["ann", "bo"] { db.names.put(name, name) }
      for sheet in old_sheets() { db.signals.put(sheet.number, sheet) }
      db.loans.put(1, Loan { ..old_loan(1, "ann", 202, -5, -4), ending })
      db.loans.put(2, old_loan(2, "bo", 302, -3, 5))
      restored = Ending { ..ending, outcome: :restored, by_id: "bo", day: march(-7) }
      db.loans.put(3, Loan { ..old_loan(3, "bo", 202, -8, -7), ending: restored })
    })
  }
}

fn upgraded() -> u8 {
  save_old_rows() catch e { panic("the old rows weren't saved: {e}") }
  main.main()
}

fn play_upgraded(scene: fn()) { play_from(upgraded, scene) }

test "permits on file have plan A alone, and one that's running takes runs and plans"
    with scenarios {
  play_upgraded(() => {
    supervisor = signed_in("admin")
    kept = permit_of(supervisor, 1)
    expect kept.kept_plan == :a and kept.plans.map(it => it.change) == [even_shares]
    expect kept.runs.is_empty() and kept.results.is_empty()
    expect supervisor.send(Server.catalog.signals()) == old_sheets()

    expect supervisor.send(plan(2, shares(55))) == :b and supervisor.send(run(2, -1, on: :a)) == 1
    expect supervisor.send(run(2, -2)) fails e
      and e.message == "The day has to be from Feb 27 to Mar 1, 2027."
  })
}

test "permits on file were booked by their borrowers, and an open one can be transferred"
    with scenarios {
  play_upgraded(() => {
    cy = joined("cy")
    on_file = [1, 2].map(number => permit_of(cy, number))
    expect on_file.map(it => (it.booked_by, it.transfers.size)) == [("ann", 0), ("bo", 0)]

    transfer_as(signed_in("admin"), 2, "cy")
    permit = permit_of(cy, 2)
    expect permit.entry.is_mine and permit.booked_by == "bo" and permit.plans == on_file[1].plans
    expect cy.send(run(2, -2)) fails e
      and e.message == "The day has to be from Feb 27 to Mar 1, 2027."
  })
}

test "a sheet lists the trials on file by their day of return" with scenarios {
  play_upgraded(() => {
    expect signed_in("admin").send(Server.permits.past_trials(202)).map(it => it.number) == [1, 3]
  })
}
