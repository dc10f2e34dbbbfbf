// Setting a scene, and what can happen in one. src/main.tests starts the server.
import calls { ExportCall }
import random
import tasks
import server/scenarios { TestClient, kill, start, wait }
import ../catalog
import ../main { play }
import ./accounts { joined, signed_in }
import ./desk_calls { borrow }

// Plays a scene in which the supervisor has loaded the sample city.
pub fn play_in_city(scene: fn()) {
  play(() => {
    signed_in("admin").send(Server.catalog.load_sample())
    scene()
  })
}

// Ann is late with 202, so Bo's only day at 302 goes by while he waits. It's now March 3, and Cy's
// loan of 305 begins. That needs Bo's signal to hold steady, but only shares a hold with Ann.
pub fn miss_a_turn() -> (TestClient, TestClient, TestClient) {
  (ann, bo, cy) = (joined("ann"), joined("bo"), joined("cy"))
  _ = (ann.send(borrow(202, 1, 1)), bo.send(borrow(302, 2, 2)), cy.send(borrow(305, 3, 7)))
  wait(48h)
  (ann, bo, cy)
}

// The setting keeps early_release.tests from saving its accounts a second time.
pub fn restart() {
  kill()
  start(["RESTARTED=1"])
}

// Two clients' calls arrive together, and the test is run again for each order that's tried.
// Returns the statuses of their replies.
pub fn race<A: Owned, B: Owned>(
  one: (TestClient, ExportCall<A>),
  other: (TestClient, ExportCall<B>),
) -> List<Int> {
  simulate(only: [], () => send_together(one, other))
}

// The same in just one order, for a test that takes too long to repeat.
pub fn send_together<A: Owned, B: Owned>(
  one: (TestClient, ExportCall<A>),
  other: (TestClient, ExportCall<B>),
) -> List<Int> {
  tasks.map_index(2, i => {
    if i == 0 { one.0.post_call(one.1).status() } else { other.0.post_call(other.1).status() }
  })
}

pub fn pick<T: Copy + Owned>(edit rng: random.Rng, choices: [T]) -> T {
  choices[rng.below(choices.size)]
}
