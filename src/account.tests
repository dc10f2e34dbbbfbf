import test_tabs { css, open_tab }
import server/scenarios { anonymous }
import ./helpers/accounts { joined, rename_as, sign_in_by_form, signed_in }
import ./helpers/scenes { race }
import ./main { play }
import ./people

test "signing in takes the right password, which its owner can change" with scenarios, test_tabs {
  play(() => {
    (_, tab) = (joined("ann"), open_tab("/"))
    sign_in_by_form(tab, "ann", "a-wrong-one")
    expect tab.is_visible("Those details don't match an account.")
    sign_in_by_form(tab, "ann", "a-password")
    tab.visit("/account")
    tab.type("Current password", "a-password")
    tab.type("New password", "another-password")
    tab.click("Change password")
    expect tab.is_visible("Your password has been changed.")
  })
}

test "a visitor can only sign in, and their call to join is refused" with scenarios, test_tabs {
  play(() => {
    tab = open_tab("/")
    expect tab.texts(css(":is(label, button, a)"))
      == ["Email", "Password", "Sign in", "Forgot your password?"]

    joining = Server.account.join("ann", "ann@example.com", "a-password", each(none, "123456"))
    expect anonymous().post_call(joining).status() == 403
    expect anonymous().send(joining) fails e and e.message == "You need an invitation to join."
    expect anonymous().send(Server.account.sign_in("ann@example.com", "a-password")) fails _
  })
}

test "someone changes the name that their colleagues see" with scenarios, test_tabs {
  play(() => {
    supervisor = signed_in("admin")
    tab = supervisor.open_tab("/account")
    _ = joined("ann")
    tab.type("Name on your permits", "Ann")
    tab.click("Save name")
    expect tab.is_visible("Someone else has that name. Add an initial to tell them apart.")
    tab.type("Name on your permits", "Dana Ortiz")
    tab.click("Save name")
    expect supervisor.send(Server.account.my_name()) == "Dana Ortiz"
  })
}

test "nobody takes a colleague's name, or is invited under it" with scenarios {
  play(() => {
    (_, bo, supervisor) = (joined("ann"), joined("bo"), signed_in("admin"))
    for name in ["ann", " Ann ", "a\u{200b}nn", "\u{202e}nna", "Supervisor"] {
      expect rename_as(bo, name) fails e and e.kind is :invalid
      expect supervisor.send(Server.people.invite(name, "cy@example.com", :engineer)) fails e
        and e.kind is :invalid
    }

    expect supervisor.send(Server.people.list()).map(it => it.name) == ["Supervisor", "ann", "bo"]
    rename_as(bo, "Bo")
  })
}

test "a name has to show" with scenarios {
  play(() => {
    expect rename_as(joined("bo"), each("\u{ad}", "\u{3164}")) fails e and e.kind is :invalid
  })
}

test "of two people who ask for one name together, exactly one gets it" with scenarios {
  play(() => {
    (ann, bo) = (joined("ann"), joined("bo"))
    statuses = race(
      (ann, Server.account.rename(Edit.of("ann", "Dana"))),
      (bo, Server.account.rename(Edit.of("bo", "Dana"))),
    )
    expect statuses.sorted() == [200, 400]
  })
}
