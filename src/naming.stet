// A permit shows only its borrower's name, so names have to tell people apart.
import error
import unicode
import server/account
import ./state { State, UserName }

// A page shows any run of spaces as one.
fn as_shown(name: Str) -> Text { unicode.words(name).join(" ") }

pub fn is_visible(name: Str) -> Bool { account.is_visible_name(as_shown(name)) }

// Persian and Indic names may have joiners in them, which hardly show.
fn key_of(name: Str) -> Text {
  unicode.name_key(as_shown(name).replace("\u{200c}", "").replace("\u{200d}", ""))
}

pub fn is_anothers(db: State, user_id: Str, name: Str) -> Bool {
  key = key_of(name)
  db.names.all().to_list().any(((id, theirs)) => id != user_id and key_of(theirs) == key)
}

pub fn set_name(edit db: State, user_id: Str, name: UserName) {
  if not is_visible(name) {
    fail error.new(400, "That name has an invisible character in it. Type it again.")
  }

  if is_anothers(db, user_id, name) {
    fail error.new(400, "Someone else has that name. Add an initial to tell them apart.")
  }

  db.names.put(user_id, name)
}

// For a supervisor whom the settings add. That's the way back in, so it mustn't be refused.
pub fn unused_supervisor_name(db: State, user_id: Str) -> UserName {
  var name: Text = "Supervisor", count = 1
  while is_anothers(db, user_id, name) {
    count += 1
    name = "Supervisor {count}"
  }

  name
}
