// Ann sends invitations while the first supervisor takes her role away, and gives it back.
import server/scenarios { anonymous, checkpoint, wait }
import ./account
import ./helpers/accounts { invite, invited, mailed_code, signed_in }
import ./helpers/early_release { EarlyAccount, early_code, play_after_early_release }
import ./helpers/scenes { race, restart }
import ./main { play }
import ./people
import ./reset

type Sender = ann | admin
type Guest = bo | cy

type Step =
  | invite(Sender, Guest)
  | ask_for_link(Guest)
  | accept(Guest)
  | disable
  | enable
  | demote
  | promote
  | restart

type Steps = List<Step> where it.size <= 12

// The newest link that a guest was mailed. `sender` is none if the desk has no record of one.
data Link { code: Text, sender: Sender?, should_work: Bool = true }

test "an invitation works just while its sender stays a supervisor" (steps: Steps) with scenarios {
  set_time_limit(2m)
  play(() => take_steps([:invite(:ann, :bo)] + steps))
}

test "after an upgrade, a link only works if it's from a known supervisor" (steps: Steps)
    with scenarios {
  set_time_limit(2m)
  accounts = Guest.all.map(it => EarlyAccount { name: it.name, role: :engineer, status: :invited })
  play_after_early_release(accounts, () => {
    links = Map.of(Guest.all, guest => {
      (guest, Link { code: early_code(guest.name), sender: none, should_work: false })
    })

    take_steps(steps, links)
  })
}

test "an invitation outlasts its sender once it's accepted, or another has sent it" with scenarios {
  next: Step = each(:accept(:bo), :invite(:admin, :bo))
  removal: Step = each(:disable, :demote)
  play(() => take_steps([:invite(:ann, :bo), :invite(:ann, :cy), next, removal, :enable, :promote]))
}

fn take_steps(steps: [Step], take links: Map<Guest, Link> = Map()) {
  ((_, ann_id), admin) = (invited("ann", :supervisor), signed_in("admin"))
  var is_disabled = false, is_demoted = false
  var accepted = Set<Guest>()
  for step in steps + [:accept(:bo), :accept(:cy)] {
    match step {
      :invite(sender, guest) => {
        if accepted.has(guest) or (sender is :ann and (is_disabled or is_demoted)) { continue }
        links[guest] = Link { code: invite(signed_in(sender.name), guest.name), sender }
      }
      :ask_for_link(guest) => {
        edit link = links.get(guest) else continue
        wait(11m)  // Nobody is mailed two links within ten minutes.
        since = checkpoint()
        anonymous().send(Server.reset.send_link("{guest.name}@example.com"))
        wait(20s)
        if link.should_work or not since.outgoing_calls("MAIL").is_empty() {
          link.code = mailed_code(guest.name, since)
        }
      }
      :accept(guest) => {
        link = links.swap_remove(guest) else continue
        reply = anonymous().post_call(Server.reset.set_password(link.code, "a-password"))
        expect reply.status() == if link.should_work { 200 } else { 400 }
        if link.should_work { _ = accepted.add(guest) }
      }
      :disable | :enable => {
        is_disabled = step is :disable
        admin.send(Server.people.set_disabled(ann_id, is_disabled))
      }
      :demote | :promote => {
        is_demoted = step is :demote
        admin.send(Server.people.set_role(ann_id, if is_demoted { :engineer } else { :supervisor }))
      }
      :restart => restart()
    }

    for _, edit link in links {
      if link.sender == :ann and (is_disabled or is_demoted) { link.should_work = false }
    }
  }

  for guest in accepted {
    expect signed_in(guest.name).send(Server.account.my_name()) == guest.name
  }
}

test "an invitation that's sent as its sender is disabled doesn't slip through" with scenarios {
  play(() => {
    ((ann, ann_id), admin) = (invited("ann", :supervisor), signed_in("admin"))
    inviting = Server.people.invite("Spare", "spare@example.com", :supervisor)
    statuses = race((ann, inviting), (admin, Server.people.set_disabled(ann_id, true)))
    expect statuses is [200 | 401, 200]
    expect admin.send(Server.people.list()).map(it => it.name) == ["Supervisor", "ann"]
  })
}
