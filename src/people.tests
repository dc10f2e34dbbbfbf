import test_tabs
import server/scenarios { anonymous, checkpoint, kill, start }
import ./account
import ./helpers/accounts { id_of, invite, invited, mailed_code, signed_in }
import ./helpers/scenes { race }
import ./main { play }
import ./people
import ./reset

test "a supervisor invites another, demotes them, and disables them" with scenarios, test_tabs {
  play(() => {
    (office, since) = (signed_in("admin").open_tab("/account"), checkpoint())
    office.click("People")
    office.type("Their name", "ann")
    office.type("Their email", "ann@example.com")
    office.type("Their role", "supervisor")
    office.click("Invite")
    anonymous().send(Server.reset.set_password(mailed_code("ann", since), "a-password"))

    ann = signed_in("ann")
    expect ann.send(Server.people.list()).size == 2
    office.click("Make ann@example.com engineer")
    expect ann.send(Server.people.list()) fails e and e.kind is :forbidden
    office.click("Disable ann@example.com")
    expect ann.send(Server.people.list()) fails e and e.kind is :signed_out
  })
}

test "an engineer can't invite anyone, give a role or disable an account" with scenarios {
  play(() => {
    ((ann, ann_id), (_, bo_id)) = (invited("ann"), invited("bo"))
    inviting = Server.people.invite("cy", "cy@example.com", :engineer)
    expect ann.send(inviting) fails e and e.kind is :forbidden
    expect ann.send(Server.people.set_role(ann_id, :supervisor)) fails e and e.kind is :forbidden
    expect ann.send(Server.people.set_disabled(bo_id, true)) fails e and e.kind is :forbidden
  })
}

test "a supervisor can disable another, even the first, but not themselves" with scenarios {
  play(() => {
    ((ann, ann_id), first) = (invited("ann", :supervisor), signed_in("admin"))
    ann.send(Server.people.set_disabled(id_of(ann, "admin"), true))
    expect first.send(Server.people.list()) fails e and e.kind is :signed_out
    expect ann.send(Server.people.set_disabled(ann_id, true)) fails e and e.kind is :forbidden
  })
}

test "a new ADMIN_EMAIL adds a supervisor, under a name of their own" with scenarios {
  play(() => {
    kill()
    start(["ADMIN_EMAIL=next@example.com"])
    expect signed_in("next").send(Server.people.list()).map(it => it.name)
      == ["Supervisor", "Supervisor 2"]
  })
}

test "an invitation is listed, and another supervisor can withdraw it" with scenarios {
  play(() => {
    ((ann, _), supervisor) = (invited("ann", :supervisor), signed_in("admin"))
    code = invite(ann, "spare", :supervisor)

    pending = supervisor.send(Server.people.list()).filter(it => it.is_invited)
    expect pending.map(it => it.email) == ["spare@example.com"]
    supervisor.send(Server.people.withdraw(pending[0].id))
    expect anonymous().send(Server.reset.set_password(code, "a-password")) fails _
    expect anonymous().send(Server.account.sign_in("spare@example.com", "a-password")) fails _
  })
}

test "of two supervisors who remove each other together, one is left" with scenarios {
  play(() => {
    ((ann, ann_id), (bo, bo_id)) = (invited("ann", :supervisor), invited("bo", :supervisor))
    statuses = race(
      (ann, Server.people.set_role(bo_id, :engineer)),
      (bo, Server.people.set_disabled(ann_id, true)),
    )
    expect statuses.count(status => status == 200) == 1
  })
}
