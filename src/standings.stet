// Writing down where each loan stands, so that a transfer doesn't change the past. loans_out.stet
// reads these notes, and says how they combine with the other records.
import time { Date }
import server/store
import ./loans { Loan }
import ./rules/transfer_rules
import ./state { State }
import ./valid_state

pub type Standing =
  | out_since(Date)   // It has had its signals from that day on.
  | not_before(Date)  // It was waiting or lapsed on that day.

pub type Standings = store.Table<Int, Standing>  // by permit

// A transfer can bear on other loans too, so this has each open one whose first day has come.
pub fn as_of(db: State, today: Date) -> List<(Int, Standing)> {
  claim every note in result { standing_of(db, note.0, today) == note.1 }
  claim every permit: Int {
    if standing_of(db, permit, today) is some(standing) { result.has((permit, standing)) }
  }

  out = db.loans_out(today)
  db.loans.all_with_key(it => it.is_open, true).keys().filter_map(permit => {
    loan = try db.loans.get(permit)
    if today < loan.booking.dates.first { return none }
    standing: Standing = if out.has(loan) {
      :out_since(db.first_day_out(loan))
    } else {
      :not_before(today)
    }

    (permit, standing)
  })
}

pub spec fn standing_of(db: State, permit: Int, today: Date) -> Standing? {
  loan = try db.loans.row(permit)
  if not loan.is_open() or today < loan.booking.dates.first { return none }
  if db.loans_out(today).has(loan) {
    :out_since(db.first_day_out(loan))
  } else {
    :not_before(today)
  }
}

pub fn write_down(edit standings: Standings, notes: [(Int, Standing)]) {
  claim every permit: Int {
    if any note in notes { note.0 == permit } {
      standings.row(permit) is some(standing) and notes.has((permit, standing))
    } else {
      standings.row(permit) == (old standings).row(permit)
    }
  }

  for done, (permit, standing) in notes {
    invariant every it: Int {
      if any note in notes[..done] { note.0 == it } {
        standings.row(it) is some(written) and notes.has((it, written))
      } else {
        standings.row(it) == (old standings).row(it)
      }
    }

    standings.put(permit, standing)
  }
}

// Once the standings are written down, a new borrower can only start a loan that was waiting.
pub proof fn keep_the_past(before: State, after: State, was: Loan, now: Loan, today: Date) {
  spec were_out = before.loans_out(today)
  spec out = after.loans_out(today)

  require valid_state.has_permits_in_place(before) and valid_state.has_no_clashes(before)
  require before.loans.row(was.number) == was and was.is_open() and now.is_open()
  require now.number == was.number and now.booking.dates == was.booking.dates
  require every permit: Int {
    after.loans.row(permit)
      == if permit == was.number { some(now) } else { before.loans.row(permit) }
  }

  require every permit: Int {
    if standing_of(before, permit, today) is some(it) { after.standings.row(permit) == it }
  }

  require if were_out.has(was) {
    every other in were_out {
      other.number == was.number or not now.booking.competes_with(other.booking)
    }
  }

  claim transfer_rules.keeps_days_out(before, after, today)

  // Only a loan that was out can be out after its last day, and so be ahead of another.
  prove every loan in out {
    before.loans.row(loan.number) is some(it)
      and (were_out.has(it) or today <= loan.booking.dates.last)
  }

  // None of those that were out is behind another, so they all still are.
  prove every a in were_out {
    every b in were_out { not a.is_behind(b) }
  }

  prove every loan in were_out { after.loans.row(loan.number) is some(it) and out.has(it) } by {
    spec it = if loan.number == was.number { now } else { loan }
    prove before.loans.row(loan.number) == loan and after.loans.row(loan.number) == it
    prove after.open_loans().has(it)
    prove after.standings.row(it.number) is some(:out_since(_))
    prove every other in out { not it.is_behind(other) }
    prove out.has(it)
  }

  prove every loan in out {
    before.loans.row(loan.number) is some(it)
      and if were_out.has(it) {
        after.first_day_out(loan) == before.first_day_out(it)
      } else {
        today <= after.first_day_out(loan)
      }
  }
}
