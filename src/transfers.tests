// Transferring a loan to a colleague.
import server/scenarios { TestClient, wait }
import ../share/dates { in_march, march }
import ../share/signatures { Signed }
import ../share/timing { Shares }
import ./catalog
import ./counter
import ./field_log
import ./helpers/accounts { disable, id_of, joined, signed_in }
import ./helpers/desk_calls {
  borrow, cancel_as, extend_as, permit_of, plan, return_as, review, run, stage_of, terms,
  transfer_as,
}
import ./helpers/samples { shares }
import ./helpers/scenes { miss_a_turn, play_in_city, race, restart }
import ./people
import ./permits { TransferLine }
import ./results { Gap }

with scenarios

fn signed(by: Str, day: Int) -> Signed { Signed { by, day: march(day) } }

fn line(from: Str, to: Str, by: Str, day: Int) -> TransferLine {
  TransferLine { from, to, made: signed(by, day) }
}

fn own_loans(user: TestClient) -> List<Int> {
  user.send(Server.permits.open()).loans.filter(it => it.is_mine).map(it => it.number)
}

test "the colleague becomes the borrower, and whoever booked it has no more say" {
  play_in_city(() => {
    (ann, bo, cy) = (joined("ann"), joined("bo"), joined("cy"))
    transfer_as(ann, ann.send(borrow(202, 8, 12)), "bo")
    permit = permit_of(cy, 1)
    expect permit.entry.borrower == "bo" and own_loans(bo) == [1] and own_loans(ann).is_empty()
    expect permit.booked_by == "ann" and permit.issued == march(1)
    expect permit.transfers == [line("ann", "bo", "ann", 1)]
    expect extend_as(ann, 1, 13) fails e and e.kind is :forbidden
    expect cancel_as(ann, 1) fails e and e.kind is :forbidden
    expect transfer_as(ann, 1, "ann") fails e and e.kind is :forbidden

    expect cy.send(borrow(203, 8, 9, :shares(Shares { main: 40, turn: 20, cross: 40 }))) fails e
      and e.message
        == "Nothing was booked. bo is in the way, with permit 1 (Mar 8 – Mar 12, 2027). "
          + "The first clear dates are Mar 13 – Mar 14, 2027."
    cancel_as(bo, 1)
    for user in [bo, signed_in("admin")] {
      expect transfer_as(user, 1, "cy") fails e
        and e.message == "This loan has already been canceled."
    }

    expect permit_of(cy, 1).transfers == permit.transfers
  })
}

test "a colleague finishes a trial on the same permit, and everything keeps its name" {
  play_in_city(() => {
    (ann, bo, _) = (joined("ann"), joined("bo"), joined("cy"))
    _ = ann.send(borrow(202, 1, 5))
    wait(24h)
    for seconds in [120, 126, 130, 300] { _ = ann.send(run(1, 2, seconds)) }
    _ = ann.send(plan(1, shares(55)))
    wait(24h)
    transfer_as(ann, 1, "bo")
    expect ann.send(run(1, 3)) fails e and e.kind is :forbidden
    bo.send(Server.field_log.strike(1, 4))
    for seconds in [110, 112, 115] { _ = bo.send(run(1, 2, seconds, on: :b)) }

    permit = permit_of(ann, 1)
    expect permit.results.map(it => it.sheet_mean) == [some(125.3)]
    expect permit.results[0].plans.map(it => (it.letter, it.mean, it.effect))
      == [(:b, 112.3, :faster(Gap { seconds: 13.0, percent: 10.4 }))]
    expect permit.plans.map(it => it.added) == [signed("ann", 1), signed("ann", 2)]
    expect permit.runs.map(it => it.logged)
      == List.filled(4, signed("ann", 2)) + List.filled(3, signed("bo", 3))
    expect permit.runs.filter_map(it => it.struck) == [signed("bo", 3)]

    return_as(bo, 1, kept: :b)
    expect :shares(ann.send(Server.catalog.signal(202)).timing.shares) == shares(55)
    expect ann.send(Server.permits.past_trials(202)).map(it => it.borrower) == ["bo"]
    for user in [ann, bo, signed_in("admin")] { expect transfer_as(user, 1, "cy") fails _ }
    expect permit_of(ann, 1).transfers == [line("ann", "bo", "ann", 3)]
  })
}

test "a supervisor transfers a disabled borrower's overdue loan, and it's transferred again" {
  play_in_city(() => {
    (ann, _, cy) = (joined("ann"), joined("bo"), joined("cy"))
    _ = cy.send(borrow(203, 1, 2, :cycle(100)))
    wait(48h)
    disable("cy")
    transfer_as(signed_in("admin"), 1, "ann")
    expect stage_of(ann, 1) == :overdue
    extend_as(ann, 1, 4)
    wait(24h)
    transfer_as(ann, 1, "bo")
    restart()

    permit = permit_of(ann, 1)
    expect permit.booked_by == "cy" and permit.entry.borrower == "bo"
    expect permit.entry.dates == in_march(1, 4)
    expect permit.transfers == [line("cy", "ann", "Supervisor", 3), line("ann", "bo", "ann", 4)]
  })
}

test "a loan only goes to someone else who has joined and isn't disabled" {
  play_in_city(() => {
    (ann, bo, _) = (joined("ann"), joined("bo"), joined("cy"))
    _ = ann.send(borrow(202, 1, 5))
    disable("cy")
    signed_in("admin").send(Server.people.invite("di", "di@example.com", :engineer))
    expect ann.send(Server.permits.colleagues(1)).map(it => it.name) == ["bo", "Supervisor"]
    before = permit_of(ann, 1)
    expect transfer_as(ann, 1, "ann") fails e
      and e.message == "That's already this loan's borrower."
    expect transfer_as(ann, 1, "cy") fails e
      and e.message == "That colleague's account has been disabled."
    expect transfer_as(ann, 1, "di") fails e and e.message == "That colleague hasn't joined yet."
    expect transfer_as(bo, 1, "bo") fails e and e.kind is :forbidden
    expect ann.send(Server.counter.transfer(terms(ann, 1), "")) fails e
      and e.message == "There's no such colleague."
    expect permit_of(ann, 1) == before and before.transfers.is_empty()

    transfer_as(signed_in("admin"), 1, "admin")
    expect permit_of(ann, 1).transfers == [line("ann", "Supervisor", "Supervisor", 1)]
  })
}

const not_transferred =
  "The loan wasn't transferred, since two people would then need the same signals."

test "a loan isn't parted from its borrower's other one that holds its signal on the same day" {
  play_in_city(() => {
    (ann, _) = (joined("ann"), joined("bo"))
    _ = (ann.send(borrow(202, 8, 12)), ann.send(borrow(201, 12, 14)), ann.send(borrow(302, 13, 14)))
    expect transfer_as(ann, 1, "bo") fails e
      and e.message == "{not_transferred} ann is in the way, with permit 2 (Mar 12 – Mar 14, 2027)."
    expect own_loans(ann) == [1, 2, 3]
    cancel_as(ann, 2)
    transfer_as(ann, 1, "bo")
  })
}

test "nor are two parted while both have their signals, because one is overdue" {
  play_in_city(() => {
    (ann, _) = (joined("ann"), joined("bo"))
    _ = (ann.send(borrow(202, 1, 1)), ann.send(borrow(201, 2, 2)))
    wait(each(24h, 48h))  // The second is running, or overdue too.
    expect transfer_as(ann, 1, "bo") fails e and e.message.contains("with permit 2")
    expect transfer_as(ann, 2, "bo") fails e
      and e.message
        == "{not_transferred} ann is in the way, with permit 1 (Mar 1, 2027, not yet returned)."
  })
}

test "of a transfer and a request next door that arrive together, exactly one counts" {
  play_in_city(() => {
    (ann, _) = (joined("ann"), joined("bo"))
    seen = terms(ann, ann.send(borrow(202, 1, 5)))
    (handing_over, laptop) =
      (Server.counter.transfer(seen, id_of(signed_in("admin"), "bo")), signed_in("ann"))
    statuses = race((ann, handing_over), (laptop, borrow(201, 1, 5)))
    expect statuses.sorted() == [200, 400]
    borrowers = ann.send(Server.permits.open()).loans.map(it => it.borrower)
    expect if statuses[0] == 200 { borrowers == ["bo"] } else { borrowers == ["ann", "ann"] }
  })
}

test "a supervisor doesn't decide on a loan that has changed hands since they saw it" {
  play_in_city(() => {
    (ann, _, supervisor) = (joined("ann"), joined("bo"), signed_in("admin"))
    _ = ann.send(borrow(202, 1, 5))
    (seen, reviewed) = (terms(supervisor, 1), review(supervisor, 1))
    transfer_as(ann, 1, "bo")
    for call in [
      Server.counter.transfer(seen, id_of(supervisor, "admin")),
      Server.counter.extend(seen, march(6)),
      Server.counter.cancel(seen),
      Server.counter.give_back(reviewed, none, ""),
    ] {
      expect supervisor.send(call) fails e and e.code == "changed_elsewhere"
    }

    return_as(supervisor, 1)
  })
}

test "of two transfers that arrive together, exactly one counts" {
  play_in_city(() => {
    (ann, supervisor) = (joined("ann"), signed_in("admin"))
    _ = (joined("bo"), joined("cy"))
    seen = terms(ann, ann.send(borrow(202, 1, 5)))
    asks = ["bo", "cy"].map(name => Server.counter.transfer(seen, id_of(supervisor, name)))
    is_done = race((ann, asks[0]), (supervisor, asks[1])).map(status => status == 200)
    expect is_done[0] != is_done[1]
    expect permit_of(ann, 1).transfers
      == [if is_done[0] { line("ann", "bo", "ann", 1) } else { line("ann", "cy", "Supervisor", 1) }]
  })
}

// ## A transfer doesn't change the past

// The refusal of a run for a later day names all the days that a loan has had its signals.
fn days_out(permit: Int) -> Text {
  _ = signed_in("admin").send(run(permit, 99)) catch e { return e.message }
  panic("a run was logged for June")
}

test "a loan keeps its signals and its first day, though its borrower's other came back since" {
  play_in_city(() => {
    (ann, bo) = (joined("ann"), joined("bo"))
    _ = (ann.send(borrow(202, 1, 1)), ann.send(borrow(201, 2, 3)))
    wait(72h)
    return_as(ann, 1)
    transfer_as(ann, 2, "bo")
    expect stage_of(bo, 2) == :overdue
    expect days_out(2) == "The day has to be from Mar 2 to Mar 4, 2027."
  })
}

test "a loan that waited gains no days by going to the colleague that it waited for" {
  play_in_city(() => {
    (ann, bo) = (joined("ann"), joined("bo"))
    _ = (ann.send(borrow(202, 1, 1)), bo.send(borrow(201, 2, 5)))
    wait(48h)
    return_as(ann, 1)
    wait(24h)
    transfer_as(bo, 2, "ann")
    expect days_out(2) == "The day has to be from Mar 3 to Mar 4, 2027."
  })
}

test "a loan that was only waiting over a hold starts on the day that both become one person's" {
  play_in_city(() => {
    (ann, bo) = (joined("ann"), joined("bo"))
    _ = (ann.send(borrow(202, 1, 1)), bo.send(borrow(201, 2, 5)))
    wait(48h)
    if each(true, false) { transfer_as(ann, 1, "bo") } else { transfer_as(bo, 2, "ann") }
    wait(24h)
    expect stage_of(bo, 1) == :overdue and stage_of(bo, 2) == :running
    expect days_out(2) == "The day has to be from Mar 3 to Mar 4, 2027."
  })
}

test "a lapsed loan stays lapsed until it's extended, whoever has it or the one that it waited for" {
  play_in_city(() => {
    (ann, bo, cy) = miss_a_turn()
    supervisor = signed_in("admin")
    cancel_as(cy, 3)
    if each(true, false) { transfer_as(ann, 1, "bo") } else { transfer_as(bo, 2, "ann") }
    expect stage_of(cy, 2) == :lapsed
    if each(true, false) { return_as(supervisor, 1) } else { extend_as(supervisor, 1, 9) }
    wait(24h)
    expect stage_of(cy, 2) == :lapsed
    extend_as(supervisor, 2, 4)
    expect days_out(2) == "The day has to be Mar 4, 2027."
  })
}

test "a later loan of the earlier borrower's waits for one that they've handed over" {
  play_in_city(() => {
    (ann, bo) = (joined("ann"), joined("bo"))
    _ = (ann.send(borrow(202, 1, 1)), ann.send(borrow(201, 2, 5)))
    transfer_as(ann, 1, "bo")
    wait(48h)
    expect stage_of(ann, 2) == :waiting
    return_as(bo, 1)
    expect days_out(2) == "The day has to be Mar 3, 2027."
  })
}

test "a loan that's transferred while lapsed, and then waits, begins when its signals come back" {
  play_in_city(() => {
    (ann, bo, cy) = (joined("ann"), joined("bo"), joined("cy"))
    _ = (ann.send(borrow(202, 1, 1)), bo.send(borrow(302, 2, 2)))
    wait(48h)
    transfer_as(bo, 2, "cy")
    expect stage_of(cy, 2) == :lapsed
    wait(24h)
    extend_as(cy, 2, 9)
    expect stage_of(cy, 2) == :waiting
    wait(24h)
    return_as(ann, 1)
    wait(24h)
    transfer_as(cy, 2, "ann")
    wait(24h)
    expect stage_of(ann, 2) == :running
    expect ann.send(run(2, 4)) fails e
      and e.message == "The day has to be from Mar 5 to Mar 7, 2027."
  })
}

test "a loan that's transferred while waiting, and then lapses, begins when it's extended" {
  play_in_city(() => {
    (ann, bo, cy) = (joined("ann"), joined("bo"), joined("cy"))
    _ = (ann.send(borrow(202, 1, 1)), bo.send(borrow(302, 2, 3)))
    wait(24h)
    expect stage_of(bo, 2) == :waiting
    transfer_as(bo, 2, "cy")
    wait(48h)
    return_as(ann, 1)
    expect stage_of(cy, 2) == :lapsed
    wait(48h)
    extend_as(cy, 2, 8)
    wait(24h)
    expect stage_of(cy, 2) == :running
    expect cy.send(run(2, 5)) fails e
      and e.message == "The day has to be from Mar 6 to Mar 7, 2027."
  })
}
