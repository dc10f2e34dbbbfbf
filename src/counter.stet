// What's done at the counter once a permit has been issued: extending, transferring, canceling and
// returning it.
import calls { Seen }
import time { Date }
import server/backend { Tx, User }
import server/store
import ../share/dates { Dates }
import ../share/plans { Letter }
import ../share/streets { Signal }
import ../share/terms { Review, Terms }
import ../share/timing { Change }
import ./access
import ./access { LoanAction }
import ./bookings { Booking }
import ./city_clock
import ./clashes
import ./field_log
import ./loans { Ending, Loan, Outcome, Signature, Transfer }
import ./requests
import ./standings
import ./state { State }
import ./valid_state { is_valid }

pub type Findings = loans.Findings

export mutation extend(user: User, edit db: State, edit tx: Tx, seen: Seen<Terms>, last: Date) {
  today = city_clock.day_at(tx.now)
  var loan = loan_as_seen(db, user, seen, :extend, today)
  if last < today {
    fail calls.invalid("That day has already passed.", field: "last")
  }

  if last <= loan.booking.dates.last {
    fail calls.invalid("Choose a day after the loan's current last day.", field: "last")
  }

  if loan.stage(db.loans_out(today), today) is :lapsed { loan.revived = today }
  loan.booking.dates = Dates { first: loan.booking.dates.first, last }
  requests.check_length(loan.booking.dates)
  check_can_extend(db, loan, today)
  db.loans.put(seen.value.number, loan)
}

// This goes by the dates that were booked, so a loan that has waited can make up its lost days.
fn check_can_extend(db: State, loan: Loan, today: Date) {
  claim if succeeds {
    every number: Int {
      if db.loans.row(number) is some(other) and other.is_open() and other.number != loan.number {
        not loan.booking.clashes_with(other.booking)
          and not other.booking.clashes_with(loan.booking)
      }
    }
  }

  in_the_way = db.open_loans()
    .filter(other => other.number != loan.number and loan.booking.clashes_with(other.booking))
  if in_the_way.is_empty() { return }
  found = clashes.describe(db, in_the_way, loan.booking, db.loans_out(today), today)
  fail calls.invalid("The loan wasn't extended. {clashes.in_words(found)}")
}

export mutation transfer(user: User, edit db: State, edit tx: Tx, seen: Seen<Terms>, to_id: Text) {
  // It goes to the very colleague who was chosen, and they can sign in to use it.
  claim if succeeds {
    db.loans.row(seen.value.number)?.booking.borrower_id == to_id
      and (old tx).members.get(to_id) is some(member)
      and not member.invited
      and not member.disabled
  }

  today = city_clock.day_at(tx.now)
  was = loan_as_seen(db, user, seen, :transfer, today)
  access.check_recipient(was, to_id, tx.members.get(to_id))

  var loan = copy was
  loan.booking.borrower_id = to_id
  loan.transfers.push(Transfer {
    from_id: was.booking.borrower_id,
    to_id,
    made: Signature { by_id: user.id, day: today },
  })

  check_can_part(db, was, loan.booking, today)
  notes = standings.as_of(db, today)
  standings.write_down(edit db.standings, notes)
  spec saved = loan
  db.loans.put(seen.value.number, loan)
  proof if is_valid(old db) { standings.keep_the_past(old db, db, was, saved, today) }
}

// One person may borrow a signal that they hold, but two may not. An overdue loan can have its
// signals along with another of its borrower's, though their dates don't meet.
fn check_can_part(db: State, was: Loan, wanted: Booking, today: Date) {
  claim if succeeds {
    every number: Int {
      if db.loans.row(number) is some(other) and other.is_open() and other.number != was.number {
        not wanted.clashes_with(other.booking) and not other.booking.clashes_with(wanted)
      }
    }
  }

  // Two people aren't left with conflicting signals out at once.
  claim if succeeds and db.loans_out(today).has(was) {
    every other in db.loans_out(today) {
      other.number == was.number or not wanted.competes_with(other.booking)
    }
  }

  // A server that refused every transfer would keep those too.
  claim if fails {
    any other in db.open_loans() {
      other.number != was.number
        and (wanted.clashes_with(other.booking)
          or (wanted.competes_with(other.booking)
            and db.loans_out(today).has(was)
            and db.loans_out(today).has(other)))
    }
  }

  out = db.loans_out(today)
  is_out = out.has(was)
  in_the_way = db.open_loans().filter(other => {
    other.number != was.number
      and wanted.competes_with(other.booking)
      and (wanted.dates.overlaps(other.booking.dates) or (is_out and out.has(other)))
  })

  if in_the_way.is_empty() { return }
  found = clashes.describe(db, in_the_way, wanted, out, today)
  fail calls.invalid(
    "The loan wasn't transferred, since two people would then need the same signals. "
      + clashes.in_words(found)
  )
}

export mutation cancel(user: User, edit db: State, edit tx: Tx, seen: Seen<Terms>) {
  today = city_clock.day_at(tx.now)
  var loan = loan_as_seen(db, user, seen, :cancel, today)
  loan.ending = ending(db, user, loan, :canceled, "", today)
  db.loans.put(seen.value.number, loan)
}

// `kept` is the plan that stays on the street, if any does.
export mutation give_back(
  user: User,
  edit db: State,
  edit tx: Tx,
  seen: Seen<Review>,
  kept: Letter?,
  findings: Findings,
) {
  // Each borrowed sheet takes the very plan that the caller chose.
  claim if succeeds and kept is some(chosen) {
    (old db.loans).row(seen.value.number) is some(was)
      and was.plan(chosen) is some(choice)
      and every signal in was.booking.reach.borrowed {
        if (old db.signals).row(signal) is some(sheet) {
          db.signals.row(signal)?.timing == sheet.timing.after(choice.change)
        }
      }
  }

  (number, today) = (seen.value.number, city_clock.day_at(tx.now))
  var loan = loan_as_seen(db, user, Seen.of(seen.value.terms()), :give_back, today)
  Seen.of(seen.value.log_entries).check_unchanged(db.log_entries(loan))

  letter = kept else {
    loan.ending = ending(db, user, loan, :restored, findings, today)
    db.loans.put(number, loan)
    return
  }

  change = field_log.plan_of(loan, letter).change
  access.check_may_keep(db, user, loan, today)
  loan.ending = Ending { ..ending(db, user, loan, :kept, findings, today), plan: letter }
  db.loans.put(number, loan)
  revise_sheets(edit db.signals, number, loan, change)
}

fn revise_sheets(edit signals: store.Table<Int, Signal>, permit: Int, loan: Loan, change: Change) {
  claim every number: Int {
    signals.row(number) == revised((old signals).row(number), number, permit, loan, change)
  }

  numbers = signals.all().keys()
  for done, number in numbers {
    invariant every it: Int {
      was = (old signals).row(it)
      signals.row(it)
        == if numbers[..done].has(it) { revised(was, it, permit, loan, change) } else { was }
    }

    if not loan.booking.reach.borrowed.has(number) { continue }
    _ = signals.update(number, signal => {
      signal.timing = signal.timing.after(change)
      signal.revised_under = permit
    })
  }
}

spec fn revised(sheet: Signal?, number: Int, permit: Int, loan: Loan, change: Change) -> Signal? {
  was = try sheet
  if not loan.booking.reach.borrowed.has(number) { return was }
  Signal { ..was, timing: was.timing.after(change), revised_under: permit }
}

fn loan_as_seen(db: State, user: User, seen: Seen<Terms>, action: LoanAction, today: Date) -> Loan {
  loan = access.loan_to_change(db, user, seen.value.number, action, today)
  seen.check_unchanged(Terms(loan.number, loan.booking.dates, loan.transfers))
  loan
}

fn ending(
  db: State,
  user: User,
  loan: Loan,
  outcome: Outcome,
  findings: Findings,
  day: Date,
) -> Ending {
  Ending {
    outcome,
    by_id: user.id,
    day,
    findings,
    sheet: access.signal(db, user, loan.signal).timing,
  }
}
