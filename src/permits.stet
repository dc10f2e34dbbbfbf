// Reading loans.
import time { Date }
import unicode
import server/backend { Now, User }
import ../share/dates { Dates }
import ../share/measurements { Measurement, max_runs }
import ../share/plans { Letter }
import ../share/reach { Reach }
import ../share/signatures { SignOff, Signed }
import ../share/stages { Stage }
import ../share/timing { Change, Timing }
import ./access
import ./account
import ./city_clock
import ./loans { Loan, Signature }
import ./results { Study }
import ./runs { Run }
import ./state { State, database }

// A loan as it's listed. `sheet` is the timing that its trial is compared with.
pub data Entry {
  key number: Int,
  signal: Int,
  place: Text,  // The signal or the group that it borrows.
  borrower: Text,
  is_mine: Bool,
  sheet: Timing,
  change: Change,  // The plan that was kept, or else the newest.
  reach: Reach,
  dates: Dates,
  stage: Stage,
}

pub data PlanLine { key letter: Letter, change: Change, added: Signed }
pub data RunLine { key number: Int, measured: Measurement, logged: Signed, struck: Signed? }
pub data TransferLine { from: Text, to: Text, made: Signed }

pub data Permit {
  entry: Entry,
  today: Date,
  purpose: Text,
  issued: Date,
  booked_by: Text,
  transfers: List<TransferLine>,
  sign_off: SignOff?,
  waits_for: List<Entry>,
  plans: List<PlanLine>,
  kept_plan: Letter?,
  runs: List<RunLine>,
  results: List<Study>,
  log_entries: Int,
  may_extend: Bool,
  may_transfer: Bool,
  may_cancel: Bool,
  may_return: Bool,
  may_add_plan: Bool,
  may_log_run: Bool,
  may_strike: Bool,
}

// `today` is the city's.
pub data OpenLoans { today: Date, loans: List<Entry> }

// The loan that starts first comes first.
export query open(user: User, db: State, now: Now) -> OpenLoans {
  today = city_clock.day_at(now)
  in_order = db.open_loans().sorted_by(loan => loan.booking.dates.first)
  OpenLoans { today, loans: open_entries(db, user, in_order, today) }
}

// This list grows over the years. It doesn't take the time, so it's only run again after a save.
export query ended(user: User, db: State) -> List<Entry> {
  ended_entries(db, user, access.ended_loans(db, user))
}

export query past_trials(user: User, db: State, signal: Int) -> List<Entry> {
  ended_entries(db, user, access.past_trials(db, user, signal))
}

export query one(user: User, db: State, now: Now, number: Int) -> Permit {
  (loan, today) = (access.loan(db, user, number), city_clock.day_at(now))
  out = db.loans_out(today)
  entry = entry_for(db, user, loan, loan.stage(out, today))
  ahead = out.filter(other => entry.stage is :waiting and loan.is_behind(other))
  log = access.runs_of(db, user, number)
  Permit {
    entry,
    today,
    purpose: loan.purpose,
    issued: loan.issued,
    booked_by: account.name_of(db, loan.booker_id()),
    transfers: loan.transfers.map(it => TransferLine {
      from: account.name_of(db, it.from_id),
      to: account.name_of(db, it.to_id),
      made: signed(db, it.made),
    }),
    sign_off: loan.ending.map(it => SignOff {
      by: account.name_of(db, it.by_id),
      day: it.day,
      findings: it.findings,
    }),
    waits_for: open_entries(db, user, ahead, today),
    plans: plan_lines(db, loan),
    kept_plan: loan.kept_plan(),
    runs: log.map(((at, run)) => run_line(db, at, run)),
    results: results.studies(log.map(it => it.1)),
    log_entries: db.log_entries(loan),
    may_extend: access.may(db, user, loan, :extend, today),
    may_transfer: access.may(db, user, loan, :transfer, today),
    may_cancel: access.may(db, user, loan, :cancel, today),
    may_return: access.may(db, user, loan, :give_back, today),
    may_add_plan: access.may(db, user, loan, :add_plan, today) and loan.plan(:e) is none,
    may_log_run: access.may(db, user, loan, :log_run, today) and log.size < max_runs,
    may_strike: access.may(db, user, loan, :strike, today),
  }
}

pub data Colleague { key id: Text, name: Text }

// Those to whom a loan can be transferred, by name.
export query colleagues(user: User, number: Int) -> List<Colleague> {
  db = database.state()
  access.recipient_ids(user, access.loan(db, user, number))
    .map(id => Colleague { id, name: account.name_of(db, id) })
    .sorted_by(colleague => unicode.lower(colleague.name))
}

fn plan_lines(db: State, loan: Loan) -> List<PlanLine> {
  Letter.all.filter_map(letter => {
    loan.plan(letter).map(it => PlanLine { letter, change: it.change, added: signed(db, it.added) })
  })
}

fn run_line(db: State, number: Int, run: Run) -> RunLine {
  RunLine {
    number,
    measured: run.measured,
    logged: signed(db, run.logged),
    struck: run.struck.map(it => signed(db, it)),
  }
}

fn signed(db: State, signature: Signature) -> Signed {
  Signed { by: account.name_of(db, signature.by_id), day: signature.day }
}

fn open_entries(db: State, user: User, loans: [Loan], today: Date) -> List<Entry> {
  out = db.loans_out(today)
  loans.map(loan => entry_for(db, user, loan, loan.stage(out, today)))
}

fn ended_entries(db: State, user: User, loans: [Loan]) -> List<Entry> {
  loans.filter_map(loan => loan.ending.map(it => entry_for(db, user, loan, it.outcome.stage())))
}

fn entry_for(db: State, user: User, loan: Loan, stage: Stage) -> Entry {
  signal = access.signal(db, user, loan.signal)
  Entry {
    number: loan.number,
    signal: loan.signal,
    place: match loan.change.kind() {
      :shares => "{signal.number} {signal.name()}"
      :cycle => "{signal.group} group"
    },
    borrower: account.name_of(db, loan.booking.borrower_id),
    is_mine: access.is_borrower(user, loan),
    sheet: loan.ending?.sheet else signal.timing,
    change: loan.listed_change(),
    reach: loan.booking.reach,
    dates: loan.booking.dates,
    stage,
  }
}
