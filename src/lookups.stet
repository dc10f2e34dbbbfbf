// Finding loans and runs in the tables.
part of state

// ## Indexes

pub data LoanIndexes {
  is_open: store.Index<Bool>,
  came_back_late: store.Index<Bool>,
  tried_at: store.Index<(Int, Date, Date)>,  // by signal, day of return and first day
  returned_on: store.Index<Int>,             // by day number
}

pub LoanIndexes is store.Indexes<Int, Loan> {
  fn add_keys(edit self, _number: Int, loan: Loan) {
    claim every key: Bool {
      @is_open.has(key) == ((old @is_open).has(key) or key == loan.is_open())
    }

    claim every key: Bool {
      @came_back_late.has(key) == ((old @came_back_late).has(key) or key == loan.came_back_late())
    }

    claim every key: Int {
      @returned_on.has(key)
        == ((old @returned_on).has(key) or loan.returned_on()?.day_number() == key)
    }

    @is_open.add(loan.is_open())
    @came_back_late.add(loan.came_back_late())
    if loan.returned_on() is some(day) {
      @returned_on.add(day.day_number())
      add_trial(edit @tried_at, loan.booking, day)
    }
  }
}

// A proof can't follow a walk of `returned_on` if `add_keys` itself has a loop.
fn add_trial(edit index: store.Index<(Int, Date, Date)>, booking: Booking, returned: Date) {
  for signal in booking.reach.borrowed { index.add((signal, returned, booking.dates.first)) }
}

// ## Lookups

// The loans that haven't been canceled or returned.
pub fn State.open_loans(self) -> List<Loan> {
  // The rules and the mutations both call this, so only this claim would notice one left out.
  claim every number: Int {
    if @loans.row(number) is some(loan) and loan.ending is none { result.has(loan) }
  }

  claim every loan in result {
    loan.ending is none and any number: Int { @loans.row(number) == loan }
  }

  @loans.all_with_key(it => it.is_open, true).values()
}

// Of the loans that borrowed a signal, the ten that were returned last, latest first. Those that
// were returned on one day go by their first days, and then by their numbers.
pub fn State.past_trials(self, signal: Int) -> List<Loan> {
  @loans.all_by(it => it.tried_at).under(signal).reversed().limit(10).values()
}

pub fn State.has_unstruck_run(self, permit: Int) -> Bool {
  claim result == any number: Int {
    @runs.row((permit, number)) is some(run) and run.struck is none
  }

  @runs.all()
    .under(permit)
    .keys()
    .any(key => @runs.get((permit, key.1)) is some(run) and run.struck is none)
}

// How many plans, runs and strikes have been written in a log. Every change to it adds one.
pub fn State.log_entries(self, loan: Loan) -> Int {
  log = @runs.all().under(loan.number).values()
  loan.later_plans.size + log.size + log.count(run => run.struck is not none)
}
