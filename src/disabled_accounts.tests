// What's left to someone whose account has been disabled. access.tests tries every route as them.
// These try their own loans, and the ways back in.
import test_tabs
import server/scenarios { anonymous, becomes_true, wait }
import ../share/dates { march }
import ./catalog
import ./counter
import ./helpers/accounts { can_sign_in, invite, invited, reset_code, signed_in }
import ./helpers/desk_calls { borrow, return_as, review, stage_of, terms }
import ./helpers/scenes { play_in_city, race, restart }
import ./people
import ./permits
import ./reset

with scenarios

test "a disabled account can't read, book or touch its own loan, which stays open" {
  play_in_city(() => {
    ((ann, ann_id), supervisor) = (invited("ann", each(:engineer, :supervisor)), signed_in("admin"))
    seen = terms(ann, ann.send(borrow(202, 1, 5)))
    supervisor.send(Server.people.set_disabled(ann_id, true))
    if each(false, true) { restart() }

    expect ann.send(Server.catalog.signals()) fails e and e.kind is :signed_out
    expect ann.send(Server.permits.one(1)) fails e and e.kind is :signed_out
    expect ann.send(borrow(402, 1, 5)) fails e and e.kind is :signed_out
    expect ann.send(Server.counter.extend(seen, march(6))) fails e and e.kind is :signed_out
    expect ann.send(Server.counter.cancel(seen)) fails e and e.kind is :signed_out
    expect ann.send(Server.counter.give_back(review(supervisor, 1), :a, "")) fails e
      and e.kind is :signed_out
    expect ann.send(Server.people.set_disabled(ann_id, false)) fails e and e.kind is :signed_out
    expect not can_sign_in("ann")

    expect stage_of(supervisor, 1) == :running
    expect supervisor.send(borrow(201, 1, 5)) fails e and e.message.contains("ann is in the way")
    return_as(supervisor, 1)
  })
}

test "enabling an account lets it sign in, but doesn't revive its old session" {
  play_in_city(() => {
    ((ann, ann_id), supervisor) = (invited("ann"), signed_in("admin"))
    for is_disabled in [true, false] {
      supervisor.send(Server.people.set_disabled(ann_id, is_disabled))
    }

    expect ann.send(borrow(202, 1, 5)) fails e and e.kind is :signed_out
    expect can_sign_in("ann") and signed_in("ann").send(borrow(202, 1, 5)) == 1
  })
}

test "a link that was mailed before an account was disabled doesn't let it back in" {
  play_in_city(() => {
    (_, ann_id) = invited("ann")
    code = reset_code("ann")
    signed_in("admin").send(Server.people.set_disabled(ann_id, true))
    expect anonymous().send(Server.reset.set_password(code, "another-password")) fails _
    expect not can_sign_in("ann", "another-password")
  })
}

test "a disabled supervisor can't get back in by an invitation that they sent" {
  play_in_city(() => {
    (ann, ann_id) = invited("ann", :supervisor)
    code = invite(ann, "spare", :supervisor)
    signed_in("admin").send(Server.people.set_disabled(ann_id, true))

    expect anonymous().send(Server.reset.set_password(code, "a-password")) fails _
    expect not can_sign_in("spare")
  })
}

test "a page that was left open is shown nothing new" with test_tabs {
  play_in_city(() => {
    ((ann, ann_id), supervisor) = (invited("ann"), signed_in("admin"))
    tab = ann.open_tab("/permits")
    _ = supervisor.send(borrow(202, 1, 5))
    expect becomes_true(5s, () => tab.screen().contains("202 Market St"))

    supervisor.send(Server.people.set_disabled(ann_id, true))
    _ = supervisor.send(borrow(402, 1, 5))
    wait(2m)
    expect not tab.screen().contains("402 Union St") and tab.is_visible("Password")
  })
}

test "a request that arrives as its sender is disabled is booked whole, or not at all" {
  play_in_city(() => {
    ((ann, ann_id), supervisor) = (invited("ann"), signed_in("admin"))
    disabling = Server.people.set_disabled(ann_id, true)
    statuses = race((ann, borrow(202, 1, 5)), (supervisor, disabling))
    booked = supervisor.send(Server.permits.open()).loans.size
    expect (statuses[0], statuses[1], booked) is (200, 200, 1) | (401, 200, 0)
  })
}
