// Calls to the desk. Each day is one of March 2027.
import calls { ExportCall, Seen }
import server/scenarios { TestClient }
import ../../share/dates { in_march, march }
import ../../share/measurements { Direction, Measurement, Period, Seconds }
import ../../share/plans { Letter }
import ../../share/stages { Stage }
import ../../share/terms { Review, Terms }
import ../../share/timing { Change }
import ../counter
import ../field_log
import ../permits { Permit }
import ../requests { Request }
import ./accounts { id_of, signed_in }
import ./samples { even_shares }

// ## Calls for a client to send

pub fn borrow(signal: Int, first: Int, last: Int, change: Change = even_shares) -> ExportCall<Int> {
  Server.requests.book(signal, Request {
    change,
    dates: in_march(first, last),
    purpose: "Travel time runs",
  })
}

pub fn plan(permit: Int, change: Change) -> ExportCall<Letter> {
  Server.field_log.add_plan(permit, change)
}

pub fn run(
  permit: Int,
  day: Int,
  seconds: Seconds = 120,
  on: Letter? = none,
  period: Period = :am_peak,
  direction: Direction = :eastbound,
) -> ExportCall<Int> {
  Server.field_log.log_run(permit, Measurement {
    day: march(day),
    plan: on,
    period,
    direction,
    seconds,
  })
}

// ## Reading a permit

pub fn permit_of(reader: TestClient, number: Int) -> Permit {
  reader.send(Server.permits.one(number))
}

pub fn stage_of(reader: TestClient, number: Int) -> Stage {
  reader.send(Server.permits.one(number)).entry.stage
}

pub fn terms(reader: TestClient, number: Int) -> Seen<Terms> {
  permit = permit_of(reader, number)
  Seen.of(Terms(number, permit.entry.dates, permit.transfers))
}

pub fn review(reader: TestClient, number: Int) -> Seen<Review> {
  Seen.of(Review(terms(reader, number).value, permit_of(reader, number).log_entries))
}

// ## Reading a permit, and then deciding on it

pub fn extend_as(user: TestClient, number: Int, last: Int) {
  user.send(Server.counter.extend(terms(user, number), march(last)))
}

pub fn transfer_as(user: TestClient, number: Int, to: Str) {
  user.send(Server.counter.transfer(terms(user, number), id_of(signed_in("admin"), to)))
}

pub fn cancel_as(user: TestClient, number: Int) {
  user.send(Server.counter.cancel(terms(user, number)))
}

pub fn return_as(user: TestClient, number: Int, kept: Letter? = none) {
  user.send(Server.counter.give_back(review(user, number), kept, ""))
}
