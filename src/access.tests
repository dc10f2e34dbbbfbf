import server/access_test { Customer }
import server/scenarios { anonymous }
import server/two_worlds
import ../share/plans { Letter }
import ../share/timing { Change, Shares }
import ./counter
import ./field_log
import ./helpers/accounts { id_of, invited, joined, signed_in }
import ./helpers/desk_calls { borrow, cancel_as, extend_as, plan, return_as, run, terms }
import ./helpers/samples { shares }
import ./helpers/scenes { play_in_city }
import ./main { play }
import ./people
import ./roles { Role }

// This finds each export by itself, and fails if a user can see or change what's another's, or use
// what's only for a supervisor. What's meant to be shared is listed.
test "each route keeps users apart" with scenarios {
  set_time_limit(5m)
  access_test.run(play_in_city, set_up_users, [
    :shared("/_calls/account/join"),
    :shared("/_calls/reset/*"),
    :shared("/_calls/catalog/signal"),
    :shared("/_calls/catalog/signals"),
    :shared("/_calls/permits/*"),
    :shared("/_calls/requests/*"),
  ])
}

// The test above lets a `:shared` route send anything. This one plays a scene twice, changing only
// a secret, and fails if any route then sends an outsider something different.
test "only a supervisor can tell what someone's email address is" with scenarios {
  set_time_limit(5m)
  two_worlds.run(play, worlds => {
    (admin, (bo, _)) = (signed_in("admin"), invited("bo"))
    _ = worlds.secretly_either(
      owner: admin,
      outsiders: [bo, anonymous()],
      () => admin.post_call(Server.people.invite("Ann", "ann@example.com", :engineer)),
      () => admin.post_call(Server.people.invite("Ann", "amy@example.com", :engineer)),
    )
  })
}

// An export that's added later is in this too.
const behind_sign_in: Text =
  "/_calls/* except /_calls/account/join /_calls/account/sign_in /_calls/reset/* "
    + "/_calls/session /_calls/sign_out"

// This is called for each of two users, on one server. If the test can't make an export work, it
// prints a line to add here, and a release waits for that.
fn set_up_users(name: Str) -> Customer {
  (user, signed_out, admin) = (joined(name), joined("old-{name}"), signed_in("admin"))
  expect signed_out.post("/_calls/sign_out", "").status() == 204
  admin_id = id_of(admin, "admin")
  (leaver, leaver_id) = invited("left-{name}", :supervisor)

  // A leaver may keep what's `:shared`, which is the whole desk, so the test notes that it has no
  // ids to try as them. These two are `refused` instead, which covers every route.
  disabled = [Role.engineer, :supervisor].map(role => {
    (client, id) = invited("{role.name}-{name}", role)
    admin.send(Server.people.set_disabled(id, true))
    client
  })

  // Each user cancels, restores and keeps loans with every sort of plan, transfers one, and
  // leaves one running.
  (signal, with_turn) = if name == access_test.names[0] { (202, 101) } else { (402, 404) }
  _ = user.send(borrow(with_turn, 20, 21, :shares(Shares { main: 40, turn: 20, cross: 40 })))
  cancel_as(user, user.send(borrow(signal, 1, 5)))
  return_as(user, user.send(borrow(signal, 1, 5)))
  for letter in Letter.all {
    tuned = user.send(borrow(signal, 1, 5, shares(30 + Int(letter))))
    for at in 0..Int(letter) {
      _ = user.send(plan(tuned, shares(60 + 4 * Int(letter) + at)))
    }

    _ = user.send(run(tuned, 1, on: letter))
    return_as(user, tuned, kept: letter)
  }

  turns = [25, 30].map(turn => Change.shares(Shares { main: 40, turn, cross: 60 - turn }))
  for changes in [turns, [:cycle(80), :cycle(85)]] {
    tuned = user.send(borrow(with_turn, 1, 1, changes[0]))
    _ = user.send(plan(tuned, changes[1]))
    cancel_as(user, tuned)
  }

  handed_over = user.send(borrow(signal, 25, 26))
  user.send(Server.counter.transfer(terms(user, handed_over), admin_id))

  running = user.send(borrow(signal, 1, 5))
  extend_as(user, running, 6)
  _ = (user.send(plan(running, shares(55))), user.send(run(running, 1)))
  user.send(Server.field_log.strike(running, user.send(run(running, 1))))
  Customer {
    people: [user],
    staff: [copy admin],  // They may see every user's data.
    staff_only: ["/_calls/people/*", "/_calls/catalog/load_sample"],
    refused: (disabled + [signed_out, anonymous()]).map(client => (client, behind_sign_in)),
    leavers: [(leaver, admin.new_call(Server.people.set_disabled(leaver_id, true)))],
  }
}
