// A loan, from its booking to its end.
import time { Date }
import ../share/plans { Letter }
import ../share/stages { Stage }
import ../share/timing { Change, Timing }
import ./bookings { Booking }

pub type Purpose = Text
  where not it.is_blank() and it.char_count() <= 500,
    "Say what the trial is for, in up to 500 characters."

pub type Findings = Text where it.char_count() <= 1_000, "Keep the findings to 1,000 characters."

pub type Outcome = kept | restored | canceled

pub table Outcome.stage(self) -> Stage {
  :kept     => :kept
  :restored => :restored
  :canceled => :canceled
}

pub data Ending {
  outcome: Outcome,
  by_id: Text,
  day: Date,
  findings: Findings,
  sheet: Timing,      // What the trial was measured against, since the sheet itself moves on.
  plan: Letter = :a,  // The one that was kept, if the outcome says that any was.
}

// Who wrote something on a permit or in its log, and when.
pub data Signature { by_id: Text, day: Date }

pub data Plan { change: Change, added: Signature }

pub data Transfer { from_id: Text, to_id: Text, made: Signature }

pub data Loan {
  number: Int,
  signal: Int,     // The one that the request was made from.
  change: Change,  // Plan A.
  purpose: Purpose,
  booking: Booking,
  issued: Date,
  ending: Ending? = none,
  later_plans: List<Plan> = [],    // From plan B on.
  revived: Date? = none,           // When it was last extended after lapsing (loans_out.stet).
  transfers: List<Transfer> = [],  // Oldest first. `booking` has the current borrower.
}

pub fn Loan.is_open(self) -> Bool { @ending is none }

pub fn Loan.booker_id(self) -> Text {
  // The rule against booking in another's name goes by this.
  claim if @transfers.is_empty() { result == @booking.borrower_id }

  @transfers.first()?.from_id else @booking.borrower_id
}

pub fn Loan.plan(self, letter: Letter) -> Plan? {
  // The rules and the mutations both call this, so only these claims would notice a wrong letter.
  claim if letter is :a { result?.change == @change and result?.added.day == @issued }
  claim if letter is :a { result?.added.by_id == @booker_id() }
  claim every at, later in [Letter.b, :c, :d, :e] {
    if letter == later { result == @later_plans.get(at) }
  }

  if letter is not :a { return @later_plans.get(Int(letter) - 1) }
  Plan { change: @change, added: Signature { by_id: @booker_id(), day: @issued } }
}

pub fn Loan.kept_plan(self) -> Letter? {
  ending = try @ending
  if ending.outcome is :kept { ending.plan } else { none }
}

pub fn Loan.kept_change(self) -> Change? { @plan(try @kept_plan())?.change }

// The plan that stands for the trial in a list.
pub fn Loan.listed_change(self) -> Change {
  @kept_change() else @later_plans.last()?.change else @change
}

pub fn Loan.returned_on(self) -> Date? {
  ending = try @ending
  if ending.outcome is :canceled { none } else { ending.day }
}

pub fn Loan.came_back_late(self) -> Bool {
  @ending is some(ending) and ending.outcome != :canceled and @booking.dates.last < ending.day
}

// Whether `other` is booked to have some of its signals first.
pub fn Loan.is_behind(self, other: Loan) -> Bool {
  other.booking.dates.last < @booking.dates.first and @booking.competes_with(other.booking)
}

// `out` is from `State.loans_out`.
pub fn Loan.stage(self, out: [Loan], today: Date) -> Stage {
  // The rules protect the loans that are out, so those are just the ones that are shown as such.
  claim (result is :running | :overdue) == (@is_open() and out.has(self))

  is_past = @booking.dates.last < today
  match @ending?.outcome {
    some(outcome) => outcome.stage()
    none if out.has(self) => if is_past { :overdue } else { :running }
    none if today < @booking.dates.first => :booked
    none => if is_past { :lapsed } else { :waiting }
  }
}

// What an open loan takes up, as far as is known today. An overdue one runs on through today.
pub fn Loan.booking_as_of(self, out: [Loan], today: Date) -> Booking {
  if not out.has(self) { return @booking }
  Booking { ..@booking, dates: @booking.dates.stretched_to(today) }
}

pub fn Loan.is_in_way_of(self, wanted: Booking, out: [Loan], today: Date) -> Bool {
  claim if wanted.clashes_with(@booking) { result }
  claim if result and not wanted.clashes_with(@booking) {
    out.has(self)
      and @booking.dates.last < wanted.dates.first <= today
      and wanted.competes_with(@booking)
  }

  wanted.clashes_with(@booking_as_of(out, today))
}
