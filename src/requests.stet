// Asking for a loan.
import calls
import time { Date }
import server/backend { Now, Tx, User }
import ../share/dates { Dates, days_from, max_days_ahead, max_loan_days }
import ../share/reach { Reach }
import ../share/timing { Change, ChangeKind, Timing }
import ./access
import ./bookings { Booking }
import ./city_clock
import ./clashes { Clash }
import ./loans { Loan }
import ./state { State }
import ./valid_state

pub type Purpose = loans.Purpose
pub data Request { change: Change, dates: Dates, purpose: Purpose }

pub data Availability {
  clashes: List<Clash>,
  first_clear: Dates?,   // This is none if there are no clear dates that can be booked yet.
  overdue: List<Clash>,  // The trial would wait for these, whatever its dates.
}

// Says what `book` would find, so that the form can show it before it's sent.
export query availability(
  user: User,
  db: State,
  now: Now,
  signal: Int,
  kind: ChangeKind,
  dates: Dates,
) -> Availability {
  today = city_clock.day_at(now)
  check_dates(dates, today)
  availability_of(db, booking_for(db, user, signal, kind, dates), today)
}

// Returns the permit's number. Mutations run one at a time, so of two requests that arrive
// together, the second finds the first in its way.
export mutation book(
  user: User,
  edit db: State,
  edit tx: Tx,
  signal: Int,
  request: Request,
) -> Int {
  Request { change, dates, purpose } = request
  today = city_clock.day_at(tx.now)
  check_change(access.signal(db, user, signal).timing, change)
  check_dates(dates, today)

  booking = booking_for(db, user, signal, change.kind(), dates)
  check_can_book(db, booking, today)

  number = db.loans.size() + 1
  db.loans.insert(number, Loan { number, signal, change, purpose, booking, issued: today })
  number
}

fn booking_for(db: State, user: User, signal: Int, kind: ChangeKind, dates: Dates) -> Booking {
  claim if succeeds and kind is :cycle and valid_state.has_sheets_in_place(db) {
    valid_state.is_group_of(db, signal, result.reach.borrowed)
  }

  reach = Reach(access.signals(db, user), access.signal(db, user, signal), kind)
  Booking { borrower_id: user.id, reach, dates }
}

fn availability_of(db: State, wanted: Booking, today: Date) -> Availability {
  // The dates that are offered aren't too far ahead, and no loan is in their way.
  claim if result.first_clear is some(dates) {
    dates.day_count() == wanted.dates.day_count()
      and days_from(today, dates.first) <= 365
      and is_free(db, Booking { ..wanted, dates }, today)
  }

  // No earlier ones that could be booked are passed over.
  claim every delay in 0..=(365 - days_from(today, wanted.dates.first)) {
    if wanted.dates.later_by(delay) is some(dates)
        and is_free(db, Booking { ..wanted, dates }, today) {
      result.first_clear is some(found) and found.first <= dates.first
    }
  }

  (open_loans, out) = (db.open_loans(), db.loans_out(today))
  in_the_way = open_loans.filter(loan => loan.is_in_way_of(wanted, out, today))
  overdue =
    out.filter(loan => loan.booking.dates.last < today and wanted.competes_with(loan.booking))
  taken = open_loans.map(loan => loan.booking_as_of(out, today))
  max_delay = max_days_ahead - days_from(today, wanted.dates.first)
  Availability {
    clashes: clashes.describe(db, in_the_way, wanted, out, today),
    first_clear: wanted.first_clear_dates(taken, max_delay),
    overdue: clashes.describe(db, overdue, wanted, out, today),
  }
}

spec fn is_free(db: State, wanted: Booking, today: Date) -> Bool {
  every loan in db.open_loans() { not loan.is_in_way_of(wanted, db.loans_out(today), today) }
}

fn explain(found: Availability) -> Text {
  advice: Text = match found.first_clear {
    some(dates) => "The first clear dates are {dates.label()}."
    none => "No later dates are clear within a year."
  }

  "Nothing was booked. {clashes.in_words(found.clashes)} {advice}"
}

fn check_can_book(db: State, wanted: Booking, today: Date) {
  claim if succeeds {
    every number: Int {
      if db.loans.row(number) is some(loan) and loan.is_open() {
        not wanted.clashes_with(loan.booking)
      }
    }
  }

  // Nobody is told that they have a signal today while a late trial is still running there.
  claim if succeeds and wanted.dates.first == today {
    every loan in db.loans_out(today) { not wanted.competes_with(loan.booking) }
  }

  // A server that refused everything would keep those too.
  claim if fails {
    any number: Int {
      db.loans.row(number) is some(loan)
        and loan.is_open()
        and loan.is_in_way_of(wanted, db.loans_out(today), today)
    }
  }

  out = db.loans_out(today)
  if db.open_loans().any(loan => loan.is_in_way_of(wanted, out, today)) {
    fail calls.invalid(explain(availability_of(db, wanted, today)))
  }
}

pub fn check_change(sheet: Timing, change: Change) {
  trial = sheet.after(change)
  if trial == sheet {
    fail calls.invalid("That's the current timing. Enter the one that you want to try.")
  }

  if (trial.shares.turn is none) != (sheet.shares.turn is none) {
    fail calls.invalid("A trial can't add or remove a left-turn phase.")
  }
}

fn check_dates(dates: Dates, today: Date) {
  spec days_ahead = dates.first.day_number() - today.day_number()
  spec length = dates.last.day_number() - dates.first.day_number() + 1
  claim succeeds == (0 <= days_ahead <= 365 and length <= 28)

  if dates.first < today { fail calls.invalid("The first day has already passed.") }
  if days_from(today, dates.first) > max_days_ahead {
    fail calls.invalid("A loan can start at most {max_days_ahead} days from today.")
  }

  check_length(dates)
}

pub fn check_length(dates: Dates) {
  if dates.day_count() > max_loan_days {
    fail calls.invalid("A loan can last at most {max_loan_days} days.")
  }
}
