// When two people's claims on the signals clash, and how to get out of the way.
import time { Date }
import ../share/dates { Dates }
import ../share/reach { Reach, Use }

// Who has which signals, and when.
pub data Booking { borrower_id: Text, reach: Reach, dates: Dates }

// You may retime a signal that you hold yourself, but it can only run one trial at a time.
table can_share(mine: Use, theirs: Use, is_same_person: Bool) -> Bool {
  :borrowed | :borrowed | _     => false
  :borrowed | :held     | false => false
  :held     | :borrowed | false => false
  _         | _         | _     => true
}

fn Booking.contests(self, other: Booking, signal: Int) -> Bool {
  not can_share(
    @reach.use_of(signal),
    other.reach.use_of(signal),
    @borrower_id == other.borrower_id,
  )
}

// The signals that the two couldn't both have on one day.
pub fn Booking.contested_with(self, other: Booking) -> List<Int> {
  (@reach.borrowed + @reach.held).filter(signal => @contests(other, signal))
}

// Whether they would clash if their dates met.
pub fn Booking.competes_with(self, other: Booking) -> Bool {
  claim result == any signal: Int {
    (@reach.borrowed.has(signal) and other.reach.borrowed.has(signal))
      or (@borrower_id != other.borrower_id
        and @reach.borrowed.has(signal)
        and other.reach.held.has(signal))
      or (@borrower_id != other.borrower_id
        and @reach.held.has(signal)
        and other.reach.borrowed.has(signal))
  }

  @reach.borrowed.any(signal => @contests(other, signal))
    or other.reach.borrowed.any(signal => @contests(other, signal))
}

pub fn Booking.clashes_with(self, other: Booking) -> Bool {
  @dates.overlaps(other.dates) and @competes_with(other)
}

// Whether it would clash with nothing in `taken`, if it were for these dates.
fn Booking.is_clear_on(self, dates: Dates, taken: [Booking]) -> Bool {
  taken.all(other => not (dates.overlaps(other.dates) and @competes_with(other)))
}

// Puts a booking off by as few days as will clear it, but by no more than `max_delay`.
pub fn Booking.first_clear_dates(self, taken: [Booking], max_delay: Int) -> Dates? {
  claim if result is some(dates) {
    (any delay in 0..=max_delay { @dates.later_by(delay) == dates })
      and every other in taken { not Booking { ..self, dates }.clashes_with(other) }
  }

  // No clear dates are passed over.
  claim every delay in 0..=max_delay {
    if @dates.later_by(delay) is some(dates)
        and every other in taken { not Booking { ..self, dates }.clashes_with(other) } {
      result is some(found) and found.first <= dates.first
    }
  }

  for delay in 0..=max_delay {
    if @dates.later_by(delay) is some(dates) and @is_clear_on(dates, taken) { return dates }
  }

  none
}

// ## What a clash means, in the brief's words

spec fn borrows(booking: Booking, signal: Int, day: Date) -> Bool {
  booking.reach.borrowed.has(signal) and booking.dates.first <= day <= booking.dates.last
}

spec fn holds(booking: Booking, signal: Int, day: Date) -> Bool {
  booking.reach.held.has(signal) and booking.dates.first <= day <= booking.dates.last
}

pub proof fn a_borrowed_signal_is_nobody_elses(
  mine: Booking,
  theirs: Booking,
  signal: Int,
  day: Date,
) {
  claim if mine.borrower_id != theirs.borrower_id
      and borrows(mine, signal, day)
      and (borrows(theirs, signal, day) or holds(theirs, signal, day)) {
    mine.clashes_with(theirs) and theirs.clashes_with(mine)
  }
}

// So holds may overlap, and nobody is refused for no reason.
pub proof fn a_clash_is_over_a_borrowed_signal(a: Booking, b: Booking) {
  spec day = if a.dates.first < b.dates.first { b.dates.first } else { a.dates.first }
  claim if a.clashes_with(b) {
    any signal: Int {
      (borrows(a, signal, day) and (borrows(b, signal, day) or holds(b, signal, day)))
        or (holds(a, signal, day) and borrows(b, signal, day))
    }
  }
}
