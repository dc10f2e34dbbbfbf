// Signing in, and a user's own account.
import calls { Edit }
import server/backend { Password, Session, User }
import ./naming
import ./roles
import ./state { database, State }

pub type UserName = state.UserName

pub fn name_of(db: State, user_id: Str) -> Text { db.names.get(user_id) else "" }

fn own_name(db: State, user: User) -> UserName { db.names.get(user.id) else fail calls.not_found() }

export query my_name(user: User, db: State) -> UserName { own_name(db, user) }

export query is_supervisor(user: User) -> Bool { roles.is_supervisor(user.role) }

export mutation rename(user: User, edit db: State, name: Edit<UserName>) -> UserName {
  new_name = name.over(own_name(db, user))
  naming.set_name(edit db, user.id, new_name)
  new_name
}

// Anyone with an account can tie up signals, so a supervisor has to invite each person. The page
// doesn't call this, which only says so to whoever does.
// allow(unread): the parameters stay so that a call is still read, and refused, as it always was.
export mutation join(
  edit session: Session,
  name: UserName,
  email: Text,
  password: Password,
  code: Text?,
) by anyone {
  safe to repeat

  fail calls.forbidden("You need an invitation to join.")
}

export mutation sign_in(edit session: Session, email: Text, password: Password) by anyone {
  safe to repeat

  backend.sign_in(edit session, email, password, database)
}

export mutation change_password(
  edit session: Session,
  user: User,
  old_password: Password,
  new_password: Password,
) {
  backend.change_password(edit session, user, old_password, new_password, database, (_, _) => {})
}
