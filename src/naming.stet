// A permit shows only its borrower's name, so names have to tell people apart.
import unicode
import server/account
import ./state { State }

// A page shows any run of spaces as one.
fn as_shown(name: Str) -> Text { unicode.words(name).join(" ") }

pub fn is_visible(name: Str) -> Bool { account.is_visible_name(as_shown(name)) }

// Persian and Indic names may have joiners in them, which hardly show.
fn key_of(name: Str) -> Text {
  unicode.name_key(as_shown(name).replace("\u{200c}", "").replace("\u{200d}", ""))
}

pub fn is_anothers(db: State, user_id: Str, name: Str) -> Bool {
  key = key_of(name)
  db.names.all().to_list().any(((id, theirs)) => id != user_id and key_of(theirs) == key)
}
