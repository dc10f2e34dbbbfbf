// What becomes of an invitation from release e2e2ccc once the server has been upgraded.
import test_tabs { open_tab }
import server/scenarios { anonymous, wait }
import ./account
import ./helpers/accounts { can_sign_in, id_of, invite, reset_code, signed_in }
import ./helpers/early_release { EarlyAccount, early_code, play_after_early_release }
import ./helpers/scenes { race, restart }
import ./people
import ./reset

with scenarios

fn gets_in(name: Str, code: Str) -> Bool {
  chosen = anonymous().post_call(Server.reset.set_password(code, "a-password"))
  is_in = can_sign_in(name)
  expect (chosen.status() == 200) == is_in
  is_in
}

const invited_di = EarlyAccount { name: "di", role: :engineer, status: :invited }

type Fate = disabled | demoted | disabled_before_the_upgrade | left_as_he_was

test "nobody joins by an invitation with no sender on file, until they're invited again" {
  fate = each(Fate.all)
  accounts = [
    EarlyAccount { name: "ann", role: :engineer, status: :joined },
    EarlyAccount { name: "sue", role: :supervisor, status: :joined },
    EarlyAccount {
      name: "max",
      role: :supervisor,
      status: if fate is :disabled_before_the_upgrade { :disabled } else { :joined },
    },
    EarlyAccount { name: "spare", role: :supervisor, status: :invited },
    invited_di,
  ]

  play_after_early_release(accounts, () => {
    (sue, spares, dis) = (signed_in("sue"), early_code("spare"), early_code("di"))
    if fate is :disabled {
      sue.send(Server.people.set_disabled(id_of(sue, "max"), true))
    }

    if fate is :demoted {
      sue.send(Server.people.set_role(id_of(sue, "max"), :engineer))
    }

    expect not gets_in("spare", spares) and not gets_in("di", dis)
    expect not gets_in("spare", reset_code("spare"))
    dis_reset = reset_code("di")
    expect not gets_in("di", dis_reset)
    expect signed_in("ann").send(Server.account.my_name()) == "ann"
    expect gets_in("ann", reset_code("ann"))

    (dis_new, eds) = (invite(sue, "di"), invite(sue, "ed"))
    restart()
    expect not gets_in("di", dis) and not gets_in("di", dis_reset)
    expect gets_in("di", dis_new) and gets_in("ed", eds)
  })
}

test "someone whose invitation has no sender on file is told what to do" with test_tabs {
  play_after_early_release([invited_di], () => {
    tab = open_tab("/reset#{early_code("di")}")
    tab.type("Password", "a-password")
    if each(false, true) {
      tab.set_network(:lost_reply(1))
      tab.click("Set password")
      wait(30s)
      expect tab.is_visible("The server didn't answer. Please try again.")
    }

    tab.click("Set password")
    expect tab.is_visible("This invitation no longer works. Ask a supervisor to invite you again.")
  })
}

test "an old link that's used as its address is invited again doesn't slip through" {
  play_after_early_release([invited_di], () => {
    (admin, code) = (signed_in("admin"), early_code("di"))
    statuses = race(
      (anonymous(), Server.reset.set_password(code, "a-password")),
      (admin, Server.people.invite("di", "di@example.com", :engineer)),
    )
    expect statuses == [400, 200]
  })
}
