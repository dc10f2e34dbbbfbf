// What's true of all the saved rows at once. It holds on a new server. state.stet proves that every
// change keeps it, and its `invariants` check it of any rows that another build has saved.
import ./loans { Loan }
import ./state { State }

pub spec fn is_valid(db: State) -> Bool {
  has_sheets_in_place(db)
    and groups_share_a_cycle(db)
    and cycle_trials_have_their_groups(db)
    and has_permits_in_place(db)
    and has_no_clashes(db)
    and plans_are_of_one_kind(db)
}

pub proof fn a_new_server_is_valid() { claim is_valid(State {}) }

pub spec fn has_sheets_in_place(db: State) -> Bool {
  every number: Int {
    if db.signals.row(number) is some(signal) { signal.number == number }
  }
}

spec fn groups_share_a_cycle(db: State) -> Bool {
  every one: Int {
    every other: Int {
      if db.signals.row(one) is some(a)
          and db.signals.row(other) is some(b)
          and a.group == b.group {
        a.timing.cycle == b.timing.cycle
      }
    }
  }
}

// If a signal joined a group in mid-loan, keeping that trial would leave it on the old cycle.
spec fn cycle_trials_have_their_groups(db: State) -> Bool {
  every permit: Int {
    if db.loans.row(permit) is some(loan) and loan.ending is none and loan.change is :cycle(_) {
      is_group_of(db, loan.signal, loan.booking.reach.borrowed)
    }
  }
}

pub spec fn is_group_of(db: State, member: Int, numbers: [Int]) -> Bool {
  db.signals.row(member) is not none and every number: Int {
    if db.signals.row(member) is some(origin) and db.signals.row(number) is some(signal) {
      numbers.has(signal.number) == (signal.group == origin.group)
    }
  }
}

pub spec fn has_permits_in_place(db: State) -> Bool {
  every permit: Int {
    if db.loans.row(permit) is some(loan) { loan.number == permit }
  }
}

pub spec fn has_no_clashes(db: State) -> Bool {
  every one: Int {
    every other: Int {
      if db.loans.row(one) is some(a) and db.loans.row(other) is some(b) and one != other {
        not (a.ending is none and b.ending is none and a.booking.clashes_with(b.booking))
      }
    }
  }
}

// Otherwise a loan of one signal could be kept with a cycle length that its group doesn't have.
spec fn plans_are_of_one_kind(db: State) -> Bool {
  every permit: Int {
    if db.loans.row(permit) is some(loan) {
      every plan in loan.later_plans { plan.change.kind() == loan.change.kind() }
    }
  }
}

// ## How the server checks the first three

pub fn check_sheets(db: State) -> Bool {
  claim result == has_sheets_in_place(db)

  db.signals.all().keys().all(number => db.signals.get(number)?.number == number)
}

pub fn check_cycles(db: State) -> Bool {
  claim result == groups_share_a_cycle(db)

  signals = db.signals.all().values()
  signals.all(a => signals.all(b => a.group != b.group or a.timing.cycle == b.timing.cycle))
}

pub fn check_trials(db: State) -> Bool {
  claim result == cycle_trials_have_their_groups(db)

  db.open_loans().all(loan => loan.change is not :cycle(_) or has_whole_group(db, loan))
}

fn has_whole_group(db: State, loan: Loan) -> Bool {
  claim result == is_group_of(db, loan.signal, loan.booking.reach.borrowed)

  origin = db.signals.get(loan.signal) else return false
  signals = db.signals.all().values()
  signals.all(it => loan.booking.reach.borrowed.has(it.number) == (it.group == origin.group))
}
