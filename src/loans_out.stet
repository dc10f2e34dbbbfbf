// Which loans are out, and since when. A loan is *out* while its borrower has its signals. It stays
// out until it's returned, however late that is, since its timing may still be on the street.
//
// Nobody tells the desk that a trial has begun, so that's worked out from three records:
// - **Returns.** A loan begins no sooner than the latest return of one that it competes with.
// - **`Loan.revived`.** One that lapsed begins no sooner than the day that it was extended.
// - **`Standing`.** A transfer changes which loans compete, so the returns no longer explain what
//   came before it. So it notes that each loan was `:out_since` some day, or `:not_before` today.
//
// `:out_since` settles the matter. Otherwise a loan begins on the latest of those days and its
// first booked day, unless it has to wait for a loan that's still out. If its last day goes by
// first, it has lapsed.
part of state

// ## Whether a loan is out

pub fn State.loans_out(self, today: Date) -> List<Loan> {
  // A trial is running on each of its days, unless another is late with its signals.
  claim every loan in @open_loans() {
    if loan.booking.dates.has(today) and not result.has(loan) {
      any other in result {
        other.booking.dates.last < today and loan.booking.competes_with(other.booking)
      }
    }
  }

  // A loan only lapses if another had its signals until after its last day. A transfer since may
  // have hidden which, and then `standings` says that it had lapsed.
  claim every loan in @open_loans() {
    if loan.booking.dates.last < today and not result.has(loan) {
      (@standings.row(loan.number) is some(:not_before(day)) and loan.booking.dates.last < day)
        or any number: Int {
          @loans.row(number) is some(other)
            and loan.is_behind(other)
            and (result.has(other)
              or (other.ending is some(ending)
                and ending.outcome != :canceled
                and loan.booking.dates.last < ending.day))
        }
    }
  }

  out_on(today, @open_loans(), @late_returns(), @standings)
}

fn out_on(
  today: Date,
  open_loans: [Loan],
  late_returns: [Loan],
  standings: Standings,
) -> List<Loan> {
  claim every loan in result {
    open_loans.has(loan)
      and loan.booking.dates.first <= today
      and not has_missed_its_turn(loan, late_returns, standings, today)
  }

  // Keeping the dates apart is enough, even when loans come back late.
  claim every a in result {
    every b in result {
      if a.booking.competes_with(b.booking) { a.booking.clashes_with(b.booking) }
    }
  }

  // Nobody loses a booked day, except to someone who really has their signals.
  claim every loan in open_loans {
    if loan.booking.dates.first <= today
        and not has_missed_its_turn(loan, late_returns, standings, today) {
      result.has(loan) or any other in result { loan.is_behind(other) }
    }
  }

  due = open_loans
    .filter(
      loan => loan.booking.dates.first <= today
        and not has_missed_its_turn(loan, late_returns, standings, today)
    )
    .sorted_by(loan => loan.booking.dates.first)

  var out = List<Loan>()
  for done, loan in due {
    invariant every it in out { due[..done].has(it) }
    invariant every it in due[..done] {
      out.has(it) != (any other in out { it.is_behind(other) })
    }

    if not out.any(other => loan.is_behind(other)) { out.push(loan) }
  }

  out
}

// Whether all of its days had gone by when a transfer found it without its signals, or when a loan
// that it was behind came back. `revived` can't cause that, since it's never after the last day.
fn has_missed_its_turn(
  loan: Loan,
  late_returns: [Loan],
  standings: Standings,
  today: Date,
) -> Bool {
  last = loan.booking.dates.last
  last < today and match standings.get(loan.number) {
    some(:out_since(_)) => false
    some(:not_before(day)) if last < day => true
    else => late_returns.any(other => {
      other.ending is some(ending) and last < ending.day and loan.is_behind(other)
    })
  }
}

fn State.late_returns(self) -> List<Loan> {
  claim every number: Int {
    if @loans.row(number) is some(loan) and loan.came_back_late() { result.has(loan) }
  }

  claim every loan in result {
    loan.came_back_late() and any number: Int { @loans.row(number) == loan }
  }

  @loans.all_with_key(it => it.came_back_late, true).values()
}

// ## Since when

// The day on which a loan that's out got its signals.
pub fn State.first_day_out(self, loan: Loan) -> Date {
  // The rules and the mutations both call this, so only these claims would notice a day ignored.
  spec standing = @standings.row(loan.number)
  spec is_settled = standing is some(:out_since(_))
  claim if standing is some(:out_since(day)) { result == day }

  // Otherwise it isn't a day before the loan was due, or that it spent lapsed or waiting.
  claim if not is_settled { loan.booking.dates.first <= result }
  claim if not is_settled and loan.revived is some(day) { day <= result }
  claim if standing is some(:not_before(day)) { day <= result }
  claim every number: Int {
    if not is_settled
        and @loans.row(number) is some(other)
        and other.ending is some(ending)
        and ending.outcome != :canceled
        and loan.booking.competes_with(other.booking) {
      ending.day <= result
    }
  }

  // Nor is it any later than those make it.
  claim is_settled
    or result == loan.booking.dates.first
    or loan.revived == result
    or standing == some(:not_before(result))
    or any number: Int {
      @loans.row(number) is some(other)
        and other.returned_on() == result
        and loan.booking.competes_with(other.booking)
    }

  var earliest = loan.booking.dates.first
  match @standings.get(loan.number) {
    some(:out_since(day)) => return day
    some(:not_before(day)) => earliest = later_of(earliest, day)
    none => {}
  }

  if loan.revived is some(day) { earliest = later_of(earliest, day) }

  // The loan has been out ever since it began, so no rival has been returned after that day.
  rivals = @returns_since(earliest).filter(other => loan.booking.competes_with(other.booking))
  rivals.filter_map(other => other.returned_on()).max() else earliest
}

fn State.returns_since(self, first: Date) -> List<Loan> {
  claim every number: Int {
    if @loans.row(number) is some(loan) and loan.returned_on() is some(day) and first <= day {
      result.has(loan)
    }
  }

  claim every loan in result {
    loan.returned_on() is some(day)
      and first <= day
      and any number: Int { @loans.row(number) == loan }
  }

  @loans.all_by(it => it.returned_on).from(first.day_number()).values()
}
