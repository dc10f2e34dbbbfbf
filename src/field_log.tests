import calls
import server/scenarios { wait }
import ../share/dates { march }
import ../share/signatures { Signed }
import ../share/timing { Shares }
import ./catalog
import ./counter
import ./helpers/accounts { joined, signed_in }
import ./helpers/desk_calls { borrow, cancel_as, extend_as, permit_of, plan, return_as, run, terms }
import ./helpers/samples { shares }
import ./helpers/scenes { play_in_city, race, restart, send_together }
import ./permits

with scenarios

test "plans are lettered in order and signed, and the newest is listed" {
  play_in_city(() => {
    (ann, bo) = (joined("ann"), joined("bo"))
    _ = ann.send(borrow(202, 1, 5))
    wait(48h)
    expect ann.send(plan(1, shares(55))) == :b
    expect bo.send(plan(1, shares(52))) fails e and e.kind is :forbidden
    expect signed_in("admin").send(plan(1, shares(52))) == :c
    expect permit_of(bo, 1).plans.map(it => (it.letter, it.change, it.added.by, it.added.day)) == [
      (:a, shares(50), "ann", march(1)),
      (:b, shares(55), "ann", march(3)),
      (:c, shares(52), "Supervisor", march(3)),
    ]
    expect bo.send(Server.permits.open()).loans.map(it => it.change) == [shares(52)]
    expect bo.send(Server.catalog.signal(202)).timing.shares.main == 60
  })
}

test "a plan has to be a new timing of the same kind, with the same phases" {
  play_in_city(() => {
    ann = joined("ann")
    _ = (ann.send(borrow(202, 1, 5)), ann.send(plan(1, shares(55))))
    refusals: List<(Change, Text)> = [
      (shares(60), "That's the current timing."),
      (shares(50), "That's already one of this permit's plans."),
      (shares(55), "That's already one of this permit's plans."),
      (:cycle(100), "A plan has to be the same kind of change as plan A."),
      (:shares(Shares { main: 40, turn: 20, cross: 40 }), "A trial can't add or remove"),
    ]
    for (change, opening) in refusals {
      expect ann.send(plan(1, change)) fails e and e.message.starts_with(opening)
    }
  })
}

test "an overdue loan takes runs, but no plans until it's extended, and E is the last" {
  play_in_city(() => {
    cy = joined("cy")
    _ = (cy.send(borrow(203, 1, 2, :cycle(100))), cy.send(plan(1, :cycle(110))))
    wait(48h)
    expect cy.send(plan(1, :cycle(120))) fails e
      and e.message == "This loan is overdue, so extend it first."
    expect cy.send(run(1, 3)) == 1
    extend_as(cy, 1, 4)
    expect cy.send(run(1, 1)) == 2  // He has had the signals all along.
    expect [120, 80, 70].map(cycle => cy.send(plan(1, :cycle(cycle)))) == [:c, :d, :e]
    expect cy.send(plan(1, :cycle(130))) fails e
      and e.message == "A permit only has room for plans A to E."
    expect not permit_of(cy, 1).may_add_plan
  })
}

test "of two plans that arrive together, both are added unless they're the same" {
  play_in_city(() => {
    (ann, supervisor) = (joined("ann"), signed_in("admin"))
    _ = ann.send(borrow(202, 1, 5))
    mains = [55, each(52, 55)]
    statuses = race((ann, plan(1, shares(mains[0]))), (supervisor, plan(1, shares(mains[1]))))
    plans = permit_of(ann, 1).plans.map(it => it.change)
    expect statuses.sorted() == if mains[1] == 55 { [200, 400] } else { [200, 200] }
    expect plans.size == 1 + statuses.count(it => it == 200)
    expect mains.all(main => plans.has(shares(main)))
  })
}

test "a run is dated from the loan's first day, or its plan's, through today" {
  play_in_city(() => {
    ann = joined("ann")
    _ = ann.send(borrow(202, 1, 5))
    wait(48h)
    _ = ann.send(plan(1, shares(55)))
    expect [run(1, 1), run(1, 1, on: :a), run(1, 3, on: :b)].map(it => ann.send(it)) == [1, 2, 3]
    for day in [2, 4] {
      expect ann.send(run(1, day, on: :b)) fails e and e.message == "The day has to be Mar 3, 2027."
    }

    for day in [0, 4, 900_000] {
      expect ann.send(run(1, day)) fails e
        and e.message == "The day has to be from Mar 1 to Mar 3, 2027."
    }

    expect ann.send(run(1, 3, on: :c)) fails e and e.message == "Plan C isn't on this permit."
  })
}

test "a loan that waited takes runs from the day that its signals came back" {
  play_in_city(() => {
    (ann, bo) = (joined("ann"), joined("bo"))
    _ = (ann.send(borrow(202, 1, 2)), bo.send(borrow(302, 3, 7)))
    for _ in 0..2 {  // It's booked, and then it's waiting.
      expect bo.send(run(2, 3)) fails e and e.message.starts_with("This trial hasn't started")
      expect bo.send(plan(2, shares(55))) fails e
        and e.message.starts_with("This trial hasn't started")
      wait(48h)
    }

    return_as(ann, 1)
    wait(24h)
    expect bo.send(run(2, 5)) == 1 and bo.send(run(2, 6)) == 2
    expect bo.send(run(2, 4)) fails e
      and e.message == "The day has to be from Mar 5 to Mar 6, 2027."
  })
}

test "a loan that lapsed takes runs from the day that it was first extended" {
  play_in_city(() => {
    (ann, bo) = (joined("ann"), joined("bo"))
    _ = (ann.send(borrow(202, 1, 1)), bo.send(borrow(302, 2, 2)))
    wait(48h)
    return_as(ann, 1)
    expect bo.send(run(2, 3)) fails e and e.message.starts_with("This trial hasn't started")
    for last in [8, 9] {
      wait(48h)
      extend_as(bo, 2, last)
    }

    expect bo.send(run(2, 5)) == 1
    expect bo.send(run(2, 4)) fails e
      and e.message == "The day has to be from Mar 5 to Mar 7, 2027."
  })
}

test "a lapsed loan that's extended and has to wait again begins when its signals come back" {
  play_in_city(() => {
    (ann, bo) = (joined("ann"), joined("bo"))
    _ = (ann.send(borrow(202, 1, 1)), bo.send(borrow(302, 2, 2)))
    wait(48h)
    extend_as(bo, 2, 8)
    wait(24h)
    return_as(ann, 1)
    expect bo.send(run(2, 3)) fails e and e.message == "The day has to be Mar 4, 2027."
  })
}

test "a colleague reads the log, but only its borrower or a supervisor writes in it" {
  play_in_city(() => {
    (ann, bo, supervisor) = (joined("ann"), joined("bo"), signed_in("admin"))
    _ = (ann.send(borrow(202, 1, 5)), ann.send(run(1, 1)))
    wait(24h)
    expect bo.send(run(1, 1)) fails e and e.kind is :forbidden
    expect bo.send(Server.field_log.strike(1, 1)) fails e and e.kind is :forbidden
    _ = supervisor.send(run(1, 1))
    supervisor.send(Server.field_log.strike(1, 1))
    expect ann.send(Server.field_log.strike(1, 1)) fails e
      and e.message == "That run has already been struck."

    restart()
    by_supervisor = Signed { by: "Supervisor", day: march(2) }
    lines = permit_of(bo, 1).runs
    expect lines.map(it => it.logged) == [Signed { by: "ann", day: march(1) }, by_supervisor]
    expect lines.map(it => it.struck) == [some(by_supervisor), none]
  })
}

test "a loan can't be canceled until its runs are struck, and they stay on its permit" {
  play_in_city(() => {
    ann = joined("ann")
    _ = (ann.send(borrow(202, 1, 5)), ann.send(borrow(402, 1, 5)), ann.send(run(2, 1)))
    for number in [ann.send(run(1, 1, 3_600)), ann.send(run(1, 1, 3_600))] {
      expect not permit_of(ann, 1).may_cancel
      expect cancel_as(ann, 1) fails e and e.message.starts_with("This trial has runs")
      ann.send(Server.field_log.strike(1, number))
    }

    cancel_as(ann, 1)
    expect permit_of(ann, 1).runs.map(it => it.measured.seconds) == [3_600, 3_600]
  })
}

test "nobody writes in the log of a loan that has ended" {
  play_in_city(() => {
    ann = joined("ann")
    _ = (ann.send(borrow(202, 1, 5)), ann.send(run(1, 1)))
    return_as(ann, 1, kept: each(:a, none))
    for user in [ann, signed_in("admin")] {
      refusal = "This loan has already been returned."
      expect user.send(plan(1, shares(55))) fails e and e.message == refusal
      expect user.send(run(1, 1)) fails e and e.message == refusal
      expect user.send(Server.field_log.strike(1, 1)) fails e and e.message == refusal
    }
  })
}

test "of a run and a cancellation that arrive together, exactly one counts" {
  play_in_city(() => {
    (ann, supervisor) = (joined("ann"), signed_in("admin"))
    canceling = Server.counter.cancel(terms(ann, ann.send(borrow(202, 1, 5))))
    statuses = race((ann, run(1, 1)), (supervisor, canceling))
    permit = permit_of(ann, 1)
    outcome = (statuses[0], statuses[1], permit.runs.size, permit.entry.stage)
    expect outcome is (200, 400, 1, :running) | (400, 200, 0, :canceled)
  })
}

test "a permit takes 500 runs, counting struck ones, even if the last two arrive together" {
  set_time_limit(2m)
  play_in_city(() => {
    (ann, supervisor) = (joined("ann"), signed_in("admin"))
    _ = ann.send(borrow(202, 1, 5))
    for _ in 0..499 { _ = ann.send(run(1, 1)) }
    ann.send(Server.field_log.strike(1, 7))
    statuses = send_together((ann, run(1, 1)), (supervisor, run(1, 1)))
    permit = permit_of(ann, 1)
    expect statuses.sorted() == [200, 400] and permit.runs.size == 500
    expect permit.may_strike and not permit.may_log_run
  })
}
