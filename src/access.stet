// Who may see and do what. Queries and mutations get their rows from these functions, and don't
// test the user themselves. All staff may read everything, so reading only takes a `User`.
import calls
import server/backend { User }
import ../share/streets { Signal }
import ./state { State }

pub fn signals(db: State, _reader: User) -> List<Signal> { db.signals.all().values() }

pub fn signal(db: State, _reader: User, number: Int) -> Signal {
  db.signals.get(number) else fail calls.not_found("There's no signal {number}.")
}
