// Which signals a trial takes.
import ./streets { Signal }
import ./timing { ChangeKind }

// A borrowed signal may be retimed, and a held one has to stay as it is.
pub table Use | label: Str {
  borrowed    | "Borrowed"
  held        | "Held"
  free        | "Free"
}

// Both lists have signals' numbers.
pub data Reach { borrowed: List<Int>, held: List<Int> }

pub fn Reach.new(signals: [Signal], origin: Signal, kind: ChangeKind) -> Reach {
  // Green shares borrow that one signal, and hold just its neighbors.
  claim if kind is :shares {
    result.borrowed == [origin.number] and every number: Int {
      result.held.has(number)
        == (any it in signals { it.number == number and it.is_next_to(origin) })
    }
  }

  // A cycle length borrows just the whole group.
  claim if kind is :cycle {
    result.held.is_empty() and every number: Int {
      result.borrowed.has(number)
        == (any it in signals { it.number == number and it.group == origin.group })
    }
  }

  match kind {
    :shares => Reach {
      borrowed: [origin.number],
      held: signals.filter(it => it.is_next_to(origin)).map(it => it.number),
    }
    :cycle => Reach {
      borrowed: signals.filter(it => it.group == origin.group).map(it => it.number),
      held: [],
    }
  }
}

pub fn Reach.has(self, signal: Int) -> Bool { @borrowed.has(signal) or @held.has(signal) }

pub fn Reach.use_of(self, signal: Int) -> Use {
  if @borrowed.has(signal) { :borrowed } else if @held.has(signal) { :held } else { :free }
}
