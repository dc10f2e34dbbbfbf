// A loan, from its booking to its end.
import time { Date }
import ../share/stages { Stage }
import ../share/timing { Change, Timing }
import ./bookings { Booking }

pub type Purpose = Text
  where not it.is_blank() and it.char_count() <= 500,
    "Say what the trial is for, in up to 500 characters."

pub type Findings = Text where it.char_count() <= 1_000, "Keep the findings to 1,000 characters."

pub type Outcome = kept | restored | canceled

pub table Outcome.stage(self) -> Stage {
  :kept     => :kept
  :restored => :restored
  :canceled => :canceled
}

pub data Ending {
  outcome: Outcome,
  by_id: Text,
  day: Date,
  findings: Findings,
  sheet: Timing,  // What the trial was measured against, since the sheet itself moves on.
}

pub data Loan {
  number: Int,
  signal: Int,  // The one that the request was made from.
  change: Change,
  purpose: Purpose,
  booking: Booking,
  issued: Date,
  ending: Ending? = none,
}

pub fn Loan.is_open(self) -> Bool { @ending is none }

// A loan that hasn't been returned may still have its timing on the street, however late it is.
pub fn Loan.waits_for(self, other: Loan) -> Bool {
  other.booking.dates.last < @booking.dates.first and @booking.competes_with(other.booking)
}

// Whether its borrower has the signals now.
pub fn Loan.is_out(self, open_loans: [Loan], today: Date) -> Bool {
  // Once its first day has come, all that holds a trial up is an earlier loan of its signals.
  claim result
    == (@ending is none and today >= @booking.dates.first and every other in open_loans {
      other.booking.dates.last >= @booking.dates.first or not @booking.competes_with(other.booking)
    })

  @is_open() and @booking.dates.first <= today and not open_loans.any(other => @waits_for(other))
}

// Keeping the dates apart is enough, even when loans come back late.
pub proof fn loans_that_are_out_never_compete(open_loans: [Loan], today: Date) {
  claim every a in open_loans {
    every b in open_loans {
      if not a.booking.clashes_with(b.booking)
          and a.is_out(open_loans, today)
          and b.is_out(open_loans, today) {
        not a.booking.competes_with(b.booking)
      }
    }
  }
}

pub fn Loan.stage(self, open_loans: [Loan], today: Date) -> Stage {
  // The rules protect the loans that are out, so those are just the ones that are shown as such.
  claim (result is :running | :overdue) == @is_out(open_loans, today)

  // Nobody loses a booked day, except to someone who really has their signals.
  claim if result is :waiting {
    any other in open_loans {
      other.is_out(open_loans, today) and @booking.competes_with(other.booking)
    }
  }

  match @ending?.outcome {
    some(outcome) => outcome.stage()
    none if today < @booking.dates.first => :booked
    none if not @is_out(open_loans, today) => :waiting
    none if today <= @booking.dates.last => :running
    none => :overdue
  }
}

// What an open loan takes up, as far as is known today. An overdue one runs on through today.
pub fn Loan.booking_as_of(self, today: Date) -> Booking {
  Booking { ..@booking, dates: @booking.dates.stretched_to(today) }
}

pub fn Loan.is_in_way_of(self, wanted: Booking, today: Date) -> Bool {
  claim if wanted.clashes_with(@booking) { result }
  claim if result and not wanted.clashes_with(@booking) {
    @booking.dates.last < wanted.dates.first <= today and wanted.competes_with(@booking)
  }

  wanted.clashes_with(@booking_as_of(today))
}
