// The catalog of signals.
import calls
import server/backend { Staff, User }
import ../share/streets { Signal }
import ./access
import ./sample_city
import ./state { State }

export query signals(user: User, db: State) -> List<Signal> { access.signals(db, user) }

export query signal(user: User, db: State, number: Int) -> Signal {
  access.signal(db, user, number)
}

export mutation load_sample(_: Staff, edit db: State) {
  if db.signals.size() > 0 { fail calls.invalid("The catalog has already been loaded.") }
  for signal in sample_city.signals() { db.signals.put(signal.number, signal) }
}
