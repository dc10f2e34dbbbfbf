// Telling someone who is in their way.
import time { Date }
import ../share/dates { Dates }
import ./account
import ./bookings { Booking }
import ./loans { Loan }
import ./state { State }

// `signals` are the ones that both need.
pub data Clash {
  key permit: Int,
  borrower: Text,
  dates: Dates,
  is_overdue: Bool,
  signals: List<Int>,
}

// The earliest comes first.
pub fn describe(
  db: State,
  in_the_way: [Loan],
  wanted: Booking,
  out: [Loan],
  today: Date,
) -> List<Clash> {
  in_the_way.sorted_by(loan => loan.booking.dates.first).map(loan => Clash {
    permit: loan.number,
    borrower: account.name_of(db, loan.booking.borrower_id),
    dates: loan.booking.dates,
    is_overdue: loan.stage(out, today) is :overdue,
    signals: wanted.contested_with(loan.booking).sorted(),
  })
}

pub fn in_words(clashes: [Clash]) -> Text { clashes.map(clash => clash.sentence()).join(" ") }

fn Clash.sentence(self) -> Text {
  lateness = if @is_overdue { ", not yet returned" } else { "" }
  "{@borrower} is in the way, with permit {@permit} ({@dates.label()}{lateness})."
}
