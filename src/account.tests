// Scenes get their users from `joined` and `signed_in`, and from people.tests.
import tasks
import test_tabs { BrowserTab, css, open_tab }
import server/scenarios {
  Checkpoint, TestClient, anonymous, as_user, becomes_true, checkpoint, last_as_reply,
}
import ./main { play }
import ./people { invited }

// `Server.FILE.NAME(…)` makes the call that the page would. A client's `send` sends it and returns
// the result, or fails as it would on the page. `post_call` returns the whole reply.
pub fn joined(name: Str) -> TestClient { invited(name).0 }

// Returns the code in the newest mail to them, which starts with that or with a link that ends in
// it.
pub fn mailed_code(name: Str, since: Checkpoint) -> Text {
  to_them: Text = "MAIL {name.lower_ascii()}@example.com"
  expect becomes_true(20s, () => not since.outgoing_calls(to_them).is_empty())
  line = copy last_as_reply(since.outgoing_calls(to_them)).body.lines()[0]
  Text(line.cut('#').1 else line)
}

// The settings in `play` add a supervisor, who is `signed_in("admin")`.
pub fn signed_in(name: Str) -> TestClient {
  signing_in = Server.account.sign_in("{name}@example.com", "a-password")
  as_user(name).with_login(anonymous().post_call(signing_in))
}

pub fn sign_in_by_form(tab: BrowserTab, name: Str, password: Str) {
  tab.type("Email", "{name}@example.com")
  tab.type("Password", password)
  tab.click("Sign in")
}

test "signing in takes the right password, which its owner can change" with scenarios, test_tabs {
  play(() => {
    (_, tab) = (joined("ann"), open_tab("/"))
    sign_in_by_form(tab, "ann", "a-wrong-one")
    expect tab.is_visible("Those details don't match an account.")
    sign_in_by_form(tab, "ann", "a-password")
    tab.visit("/account")
    tab.type("Current password", "a-password")
    tab.type("New password", "another-password")
    tab.click("Change password")
    expect tab.is_visible("Your password has been changed.")
  })
}

test "a visitor can only sign in, and their call to join is refused" with scenarios, test_tabs {
  play(() => {
    tab = open_tab("/")
    expect tab.texts(css(":is(label, button, a)"))
      == ["Email", "Password", "Sign in", "Forgot your password?"]

    joining = Server.account.join("ann", "ann@example.com", "a-password", each(none, "123456"))
    expect anonymous().post_call(joining).status() == 403
    expect anonymous().send(joining) fails e and e.message == "You need an invitation to join."
    expect anonymous().send(Server.account.sign_in("ann@example.com", "a-password")) fails _
  })
}

test "someone changes the name that their colleagues see" with scenarios, test_tabs {
  play(() => {
    supervisor = signed_in("admin")
    tab = supervisor.open_tab("/account")
    _ = joined("ann")
    tab.type("Name on your permits", "Ann")
    tab.click("Save name")
    expect tab.is_visible("Someone else has that name. Add an initial to tell them apart.")
    tab.type("Name on your permits", "Dana Ortiz")
    tab.click("Save name")
    expect supervisor.send(Server.account.my_name()) == "Dana Ortiz"
  })
}

pub fn rename_as(user: TestClient, name: UserName) {
  _ = user.send(Server.account.rename(Edit.of(user.send(Server.account.my_name()), name)))
}

test "nobody takes a colleague's name, or is invited under it" with scenarios {
  play(() => {
    (_, bo, supervisor) = (joined("ann"), joined("bo"), signed_in("admin"))
    for name in ["ann", " Ann ", "a\u{200b}nn", "\u{202e}nna", "Supervisor"] {
      expect rename_as(bo, name) fails e and e.kind is :invalid
      expect supervisor.send(Server.people.invite(name, "cy@example.com", :engineer)) fails e
        and e.kind is :invalid
    }

    expect supervisor.send(Server.people.list()).map(it => it.name) == ["Supervisor", "ann", "bo"]
    rename_as(bo, "Bo")
  })
}

test "a name has to show" with scenarios {
  play(() => {
    expect rename_as(joined("bo"), each("\u{ad}", "\u{3164}")) fails e and e.kind is :invalid
  })
}

test "of two people who ask for one name together, exactly one gets it" with scenarios {
  play(() => {
    names: [UserName] = ["ann", "bo"]
    users = names.map(name => joined(name))
    simulate(only: [], () => {
      statuses = tasks.map_index(2, i => {
        users[i].post_call(Server.account.rename(Edit.of(names[i], "Dana"))).status()
      })

      expect statuses.sorted() == [200, 400]
    })
  })
}
