// The scene that the screens' tests share. It's Wednesday, March 3, 2027.
//
// | Permit | Who   | Trial           | March | Stage                                 |
// | 1      | Ann   | shares at 202   | 1–2   | overdue                               |
// | 2      | Bo    | shares at 302   | 3–5   | waiting for permit 1                  |
// | 3      | Cy    | shares at 204   | 2–9   | running, and holds 203 along with Ann |
// | 4      | Bo    | Harbor cycle    | 15–19 | booked                                |
// | 5      | Cy    | Eastgate cycle  | 1     | kept                                  |
// | 6      | Ann   | shares at 304   | 8–12  | canceled                              |
import server/scenarios { TestClient, wait }
import ./accounts { joined }
import ./desk_calls { borrow, cancel_as, return_as }
import ./scenes { play_in_city }

pub data Engineers { ann: TestClient, bo: TestClient, cy: TestClient }

pub fn play_busy_week(scene: fn(Engineers)) { play_in_city(() => scene(busy_week())) }

pub fn busy_week() -> Engineers {
  (ann, bo, cy) = (joined("ann"), joined("bo"), joined("cy"))
  _ = ann.send(borrow(202, 1, 2))
  _ = bo.send(borrow(302, 3, 5))
  _ = cy.send(borrow(204, 2, 9))
  _ = bo.send(borrow(103, 15, 19, :cycle(130)))
  return_as(cy, cy.send(borrow(402, 1, 1, :cycle(120))), kept: :a)
  cancel_as(ann, ann.send(borrow(304, 8, 12)))
  wait(48h)
  Engineers { ann, bo, cy }
}
