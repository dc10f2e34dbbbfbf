import tasks
import server/scenarios { anonymous, wait }
import ../share/timing { Shares }
import ./helpers/accounts { joined, signed_in }
import ./helpers/desk_calls { borrow }
import ./helpers/scenes { play_in_city, restart }

with scenarios

test "a clash names everyone in the way, and the first clear dates" {
  play_in_city(() => {
    (ann, bo, cy) = (joined("ann"), joined("bo"), joined("cy"))
    expect ann.send(borrow(202, 11, 15)) == 1
    expect bo.send(borrow(204, 8, 12)) == 2  // Both hold 203.
    expect cy.send(borrow(203, 9, 11, :cycle(100))) fails e
      and e.message
        == "Nothing was booked. "
          + "bo is in the way, with permit 2 (Mar 8 – Mar 12, 2027). "
          + "ann is in the way, with permit 1 (Mar 11 – Mar 15, 2027). "
          + "The first clear dates are Mar 16 – Mar 18, 2027."
    expect cy.send(borrow(203, 16, 18, :cycle(100))) == 3
  })
}

test "a request that clashes over one signal takes none of the others" {
  play_in_city(() => {
    (ann, bo, cy) = (joined("ann"), joined("bo"), joined("cy"))
    _ = ann.send(borrow(201, 8, 12))
    expect bo.send(borrow(105, 8, 12, :cycle(120))) fails e
      and e.message.contains("ann is in the way")
    expect cy.send(borrow(104, 8, 12)) == 2
  })
}

test "of four clashing requests that arrive together, exactly one is booked" {
  play_in_city(() => {
    engineers = ["ann", "bo", "cy", "di"].map(name => joined(name))
    asks = [
      borrow(202, 8, 12), borrow(201, 12, 14), borrow(205, 10, 12, :cycle(100)),
      borrow(202, 12, 12),
    ]
    simulate(only: [], () => {
      replies = tasks.map_index(4, i => engineers[i].post_call(asks[i]))
      expect replies.count(reply => reply.status() == 200) == 1
      expect replies.count(reply => reply.contains("is in the way, with permit 1")) == 3
    })
  })
}

test "a request is booked once, even if the server crashes or its disk fails" {
  play_in_city(() => {
    ann = joined("ann")
    same_call = ann.with_header("idempotency-key", "first-request")
    _ = simulate(() => same_call.post_call(borrow(202, 8, 12)))
    expect same_call.send(borrow(202, 8, 12)) == 1
    expect ann.send(borrow(402, 8, 12)) == 2
  })
}

test "a loan is still in the way after a restart" {
  play_in_city(() => {
    (ann, bo) = (joined("ann"), joined("bo"))
    _ = ann.send(borrow(202, 8, 12))
    restart()
    expect bo.send(borrow(201, 8, 12)) fails e and e.message.contains("ann is in the way")
  })
}

test "an overdue loan is in the way today, but not tomorrow" {
  play_in_city(() => {
    _ = joined("ann").send(borrow(202, 1, 1))
    wait(48h)
    bo = joined("bo")
    expect bo.send(borrow(201, 3, 4)) fails e
      and e.message.ends_with(
        "(Mar 1, 2027, not yet returned). The first clear dates are Mar 4 – Mar 5, 2027."
      )
    expect bo.send(borrow(201, 4, 5)) == 2
  })
}

test "a day has passed once it's midnight in the city" {
  play_in_city(() => {
    ann = joined("ann")
    wait(20h)  // It's March 2 in UTC, and 11 at night on March 1 in the city.
    expect ann.send(borrow(202, 1, 2)) == 1
    wait(1h)
    expect ann.send(borrow(402, 1, 2)) fails e and e.message == "The first day has already passed."
  })
}

test "a loan can't be too long or too far off, and nor can the dates that are suggested" {
  play_in_city(() => {
    ann = joined("ann")
    expect ann.send(borrow(202, 1, 29)) fails e and e.message == "A loan can last at most 28 days."
    expect ann.send(borrow(202, 1, 28)) == 1
    expect ann.send(borrow(202, 367, 367)) fails e
      and e.message.contains("at most 365 days from today")
    expect ann.send(borrow(202, 366, 366)) == 2
    expect ann.send(borrow(202, 365, 366)) fails e
      and e.message.ends_with("No later dates are clear within a year.")
  })
}

test "a trial has to change something, and fit its signal's phases" {
  play_in_city(() => {
    ann = joined("ann")
    for same in [Change.cycle(90), Change.shares(Shares { main: 60, cross: 40 })] {
      expect ann.send(borrow(202, 8, 12, same)) fails e
        and e.message.starts_with("That's the current timing.")
    }

    with_turn = Change.shares(Shares { main: 40, turn: 20, cross: 40 })
    for misfit in [borrow(202, 8, 12, with_turn), borrow(203, 8, 12)] {
      expect ann.send(misfit) fails e
        and e.message == "A trial can't add or remove a left-turn phase."
    }
  })
}

test "a visitor can't book, and nobody can book a signal that doesn't exist" {
  play_in_city(() => {
    expect anonymous().send(borrow(202, 8, 12)) fails e and e.kind is :signed_out
    expect signed_in("admin").send(borrow(999, 8, 12)) fails e
      and e.message == "There's no signal 999."
  })
}
