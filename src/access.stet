// Who may see and do what. Queries and mutations get their rows from these functions, and don't
// test the user themselves. All staff may read everything, so reading only takes a `User`.
import calls
import error
import time { Date }
import server/backend { User }
import server/members { Member }
import ../share/stages { Stage }
import ../share/streets { Signal }
import ./loans { Loan }
import ./roles
import ./runs { Run }
import ./state { State, database }
import ./valid_state { is_valid }

pub fn signals(db: State, _reader: User) -> List<Signal> { db.signals.all().values() }

pub fn signal(db: State, _reader: User, number: Int) -> Signal {
  db.signals.get(number) else fail calls.not_found("There's no signal {number}.")
}

pub fn loan(db: State, _reader: User, number: Int) -> Loan {
  db.loans.get(number) else fail calls.not_found("There's no permit {number}.")
}

// A permit's runs with their numbers, in the order that they were logged.
pub fn runs_of(db: State, _reader: User, permit: Int) -> List<(Int, Run)> {
  db.runs.all().under(permit).map(row => (row.key().1, row.value()))
}

pub fn ended_loans(db: State, _reader: User) -> List<Loan> {
  db.loans.all_with_key(it => it.is_open, false).values()
}

pub fn past_trials(db: State, _reader: User, signal: Int) -> List<Loan> { db.past_trials(signal) }

// ## Changing a loan

pub type LoanAction = extend | cancel | give_back | add_plan | log_run | strike | transfer

pub fn is_borrower(user: User, saved: Loan) -> Bool { saved.booking.borrower_id == user.id }

fn is_in_charge_of(user: User, saved: Loan) -> Bool {
  is_borrower(user, saved) or roles.is_supervisor(user.role)
}

// Why it's too early or too late for an action, or none if it isn't.
table stage_refusal(action: LoanAction, stage: Stage, is_first_day: Bool) -> Str? {
  _                     | :canceled                      | _     => "This loan has already been canceled."
  _                     | :kept or :restored             | _     => "This loan has already been returned."
  :cancel               | :running or :overdue           | false => "This trial is under way, so return it instead."
  :give_back            | :booked or :waiting or :lapsed | _     => "This trial hasn't started, so cancel it instead."
  :add_plan or :log_run | :booked or :waiting or :lapsed | _     => "This trial hasn't started, so its log isn't open."
  :add_plan             | :overdue                       | _     => "This loan is overdue, so extend it first."
  _                     | _                              | _     => none
}

fn refusal_today(db: State, saved: Loan, action: LoanAction, today: Date) -> Str? {
  stage = saved.stage(db.loans_out(today), today)
  if stage_refusal(action, stage, saved.booking.dates.first == today) is some(reason) {
    return reason
  }

  if action is :cancel and db.has_unstruck_run(saved.number) {
    return "This trial has runs that aren't struck, so return it instead."
  }

  none
}

// A permit asks this, so that the page offers only what `loan_to_change` would allow.
pub fn may(db: State, user: User, saved: Loan, action: LoanAction, today: Date) -> Bool {
  is_in_charge_of(user, saved) and refusal_today(db, saved, action, today) is none
}

pub fn loan_to_change(db: State, user: User, number: Int, action: LoanAction, today: Date) -> Loan {
  saved = loan(db, user, number)
  if not is_in_charge_of(user, saved) {
    fail calls.forbidden("Only its borrower or a supervisor can change a loan.")
  }

  if refusal_today(db, saved, action, today) is some(reason) { fail calls.invalid(reason) }
  saved
}

// Why a loan can't be transferred to someone, or none if it can.
fn recipient_refusal(saved: Loan, id: Str, member: Member) -> Str? {
  if id == saved.booking.borrower_id { return "That's already this loan's borrower." }
  if member.disabled { return "That colleague's account has been disabled." }
  if member.invited { return "That colleague hasn't joined yet." }
  none
}

// The ids of those to whom a loan can be transferred.
pub fn recipient_ids(_reader: User, saved: Loan) -> List<Text> {
  everyone = database.members().list().items
  everyone
    .filter(member => recipient_refusal(saved, member.id, member) is none)
    .map(member => member.id)
}

pub fn check_recipient(saved: Loan, id: Str, found: Member?) {
  claim succeeds
    == (id != saved.booking.borrower_id
      and found is some(it)
      and not it.invited
      and not it.disabled)

  member = found else fail calls.invalid("There's no such colleague.", field: "to_id")
  if recipient_refusal(saved, id, member) is some(reason) {
    fail calls.invalid(reason, field: "to_id")
  }
}

// One person's loans may overlap, so keeping one can retime a signal that they hold for another.
// That's their own choice, and not a supervisor's.
pub fn check_may_keep(db: State, user: User, saved: Loan, today: Date) {
  // Only the borrower's loans need looking at, since nobody else's can be running on these signals.
  claim if succeeds
      and is_valid(db)
      and db.loans.row(saved.number) == saved
      and db.loans_out(today).has(saved) {
    every other in db.loans_out(today) {
      if other.number != saved.number and other.booking.borrower_id != user.id {
        every number in saved.booking.reach.borrowed { not other.booking.reach.has(number) }
      }
    }
  }

  if is_borrower(user, saved) { return }
  out = db.loans_out(today)
  disturbed = out.first_where(other => {
    other.number != saved.number
      and other.booking.borrower_id == saved.booking.borrower_id
      and saved.booking.reach.borrowed.any(number => other.booking.reach.has(number))
  })

  if disturbed is some(other) {
    fail calls.invalid(
      "Only its borrower can keep this trial while permit {other.number} is running, "
        + "since that holds a signal that this would retime."
    )
  }
}

// ## Joining

// An invitation is withdrawn when its sender stops being a supervisor, which takes knowing who that
// was. So one with no sender on file is no good. `account` is from before the link was used.
pub fn check_may_set_password(db: State, id: Str, account: Member?) {
  has_joined = account is some(it) and not it.invited
  if not has_joined and not db.inviters.has(id) {
    fail error.new(400, "This invitation no longer works. Ask a supervisor to invite you again.")
  }
}
