// The catalog of signals.
import server/backend { User }
import ../share/streets { Signal }
import ./access
import ./state { State }

export query signals(user: User, db: State) -> List<Signal> { access.signals(db, user) }
