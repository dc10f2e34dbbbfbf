import calls
import server/scenarios { TestClient, wait }
import ../share/dates { march }
import ../share/timing { Shares, Timing }
import ./catalog
import ./field_log
import ./helpers/accounts { joined, signed_in }
import ./helpers/desk_calls {
  borrow, cancel_as, extend_as, permit_of, plan, return_as, review, run, stage_of, terms,
}
import ./helpers/samples { sample_signal, shares }
import ./helpers/scenes { miss_a_turn, play_in_city, race }
import ./permits

with scenarios

test "only its borrower or a supervisor can cancel or return a loan" {
  play_in_city(() => {
    (ann, bo, supervisor) = (joined("ann"), joined("bo"), signed_in("admin"))
    for signal in [102, 204, 304, 402] { _ = ann.send(borrow(signal, 1, 5)) }
    expect cancel_as(bo, 1) fails e and e.kind is :forbidden
    expect return_as(bo, 1) fails e and e.kind is :forbidden

    cancel_as(ann, 1)
    cancel_as(supervisor, 2)
    return_as(ann, 3, kept: :a)
    return_as(supervisor, 4)
    expect [1, 2, 3, 4].map(number => stage_of(bo, number))
      == [:canceled, :canceled, :kept, :restored]
    expect bo.send(Server.permits.one(4)).sign_off?.by == "Supervisor"
  })
}

test "a loan that has ended frees its signals, and can't end again" {
  play_in_city(() => {
    (ann, bo) = (joined("ann"), joined("bo"))
    _ = ann.send(borrow(202, 1, 5))
    if each(true, false) { cancel_as(ann, 1) } else { return_as(ann, 1) }
    expect bo.send(borrow(201, 1, 5)) == 2
    expect cancel_as(ann, 1) fails e and e.message.starts_with("This loan has already been")
    expect return_as(ann, 1) fails e and e.message.starts_with("This loan has already been")
  })
}

test "a loan can't be returned before it starts, or canceled after its first day" {
  play_in_city(() => {
    ann = joined("ann")
    _ = ann.send(borrow(202, 2, 3))
    expect return_as(ann, 1) fails e and e.message.starts_with("This trial hasn't started")
    wait(each(48h, 72h))
    expect cancel_as(ann, 1) fails e and e.message.starts_with("This trial is under way")
    return_as(ann, 1)
  })
}

test "a loan waits for an overdue one, and can't be returned meanwhile" {
  play_in_city(() => {
    (ann, bo) = (joined("ann"), joined("bo"))
    _ = (ann.send(borrow(202, 1, 1)), bo.send(borrow(201, 2, 5)), bo.send(borrow(302, 2, 5)))
    wait(48h)
    expect stage_of(bo, 1) == :overdue and stage_of(bo, 2) == :waiting
    expect return_as(bo, 2, kept: :a) fails e and e.message.starts_with("This trial hasn't started")
    extend_as(bo, 2, 7)
    cancel_as(bo, 3)
    return_as(ann, 1)
    expect stage_of(bo, 2) == :running
  })
}

test "a loan whose days went by while it waited holds nobody up" {
  play_in_city(() => {
    (ann, _, cy) = miss_a_turn()
    if each(false, true) { return_as(ann, 1) }
    expect stage_of(cy, 3) == :running
    expect cy.send(borrow(303, 3, 3)) == 4
  })
}

test "a loan whose days went by while it waited can be canceled, but not kept" {
  play_in_city(() => {
    (ann, bo, _) = miss_a_turn()
    return_as(ann, 1)
    expect return_as(bo, 2, kept: each(:a, none)) fails e
      and e.message.starts_with("This trial hasn't started")
    cancel_as(bo, 2)
  })
}

test "a lapsed loan starts if it's extended, but not over one that has started since" {
  play_in_city(() => {
    (ann, bo, cy) = miss_a_turn()
    return_as(ann, 1)
    expect extend_as(bo, 2, 3) fails e and e.message.contains("cy is in the way")
    return_as(cy, 3)
    extend_as(bo, 2, 3)
    expect stage_of(bo, 2) == :running
    wait(24h)
    expect stage_of(bo, 2) == :overdue
  })
}

test "canceling a lapsed loan doesn't take the signals from an overdue one behind it" {
  play_in_city(() => {
    (_, bo, cy) = miss_a_turn()
    wait(120h)
    cancel_as(bo, 2)
    expect stage_of(cy, 3) == :overdue
  })
}

test "of a return and a cancellation that arrive together, exactly one counts" {
  play_in_city(() => {
    (ann, supervisor) = (joined("ann"), signed_in("admin"))
    canceling = Server.counter.cancel(terms(ann, ann.send(borrow(202, 1, 5))))
    returning = Server.counter.give_back(review(ann, 1), :a, "")
    is_done = race((ann, returning), (supervisor, canceling)).map(status => status == 200)
    expect is_done[0] != is_done[1]
    expect stage_of(ann, 1) == if is_done[0] { :kept } else { :canceled }
  })
}

// The sheets that are no longer as they were loaded.
fn revised_sheets(reader: TestClient) -> List<(Int, Timing)> {
  signals = reader.send(Server.catalog.signals())
  signals.filter(it => it != sample_signal(it.number)).map(it => (it.number, it.timing))
}

test "green shares that are kept change one sheet, and restoring them changes none" {
  play_in_city(() => {
    ann = joined("ann")
    return_as(ann, ann.send(borrow(202, 1, 5)))
    expect revised_sheets(ann).is_empty()
    return_as(ann, ann.send(borrow(202, 1, 5)), kept: :a)
    expect revised_sheets(ann)
      == [(202, Timing { cycle: 90, shares: Shares { main: 50, cross: 50 } })]
  })
}

test "a cycle length that's kept changes the whole group, and no green shares" {
  play_in_city(() => {
    ann = joined("ann")
    return_as(ann, ann.send(borrow(402, 1, 5, :cycle(120))), kept: :a)
    expect revised_sheets(ann) == [401, 402, 403, 404].map(number => {
      (number, Timing { cycle: 120, shares: sample_signal(number).timing.shares })
    })
  })
}

test "the sheet and the lists follow the plan that was kept, or else list the newest" {
  play_in_city(() => {
    ann = joined("ann")
    _ = ann.send(borrow(202, 1, 5))
    for main in [55, 52] { _ = ann.send(plan(1, shares(main))) }
    expect return_as(ann, 1, kept: :d) fails e and e.message == "Plan D isn't on this permit."

    (kept, on_sheet, listed) =
      each((some(Letter.a), 50, 50), (some(Letter.b), 55, 55), (none, 60, 52))
    return_as(ann, 1, kept: kept)
    expect ann.send(Server.catalog.signal(202)).timing.shares.main == on_sheet
    expect permit_of(ann, 1).kept_plan == kept
    expect ann.send(Server.permits.past_trials(202)).map(it => it.change) == [shares(listed)]
    expect ann.send(Server.permits.ended()).map(it => it.change) == [shares(listed)]
  })
}

test "a later plan's cycle length that's kept changes the whole group, and no green shares" {
  play_in_city(() => {
    cy = joined("cy")
    _ = cy.send(borrow(203, 1, 2, :cycle(100)))
    for cycle in [110, 120, 80, 70] { _ = cy.send(plan(1, :cycle(cycle))) }
    return_as(cy, 1, kept: :c)
    expect revised_sheets(cy) == [201, 202, 203, 204, 205].map(number => {
      (number, Timing { cycle: 120, shares: sample_signal(number).timing.shares })
    })
  })
}

test "a supervisor can't keep a trial under its borrower's other running trial" {
  play_in_city(() => {
    (ann, supervisor) = (joined("ann"), signed_in("admin"))
    _ = (ann.send(borrow(202, 1, 1)), ann.send(borrow(201, 1, 5)))
    wait(each(0h, 24h))  // The first is running, or overdue.
    expect return_as(supervisor, 2, kept: :a) fails e
      and e.message
        == "Only its borrower can keep this trial while permit 1 is running, "
          + "since that holds a signal that this would retime."
    expect revised_sheets(ann).is_empty() and stage_of(ann, 2) == :running

    if each(true, false) {
      return_as(ann, 2, kept: :a)
    } else {
      return_as(supervisor, 1)
      return_as(supervisor, 2, kept: :a)
    }

    expect revised_sheets(ann).map(it => it.0) == [201]
  })
}

test "a supervisor can keep a trial if its borrower's others are elsewhere, or haven't started" {
  play_in_city(() => {
    ann = joined("ann")
    for (signal, first) in [(201, 1), (202, 2), (302, 1)] { _ = ann.send(borrow(signal, first, 5)) }
    return_as(signed_in("admin"), 1, kept: :a)
    expect revised_sheets(ann).map(it => it.0) == [201]
  })
}

test "a supervisor can keep a trial if its borrower's other one is only waiting" {
  play_in_city(() => {
    (ann, bo) = (joined("ann"), joined("bo"))
    _ = (bo.send(borrow(302, 1, 1)), ann.send(borrow(202, 2, 5)), ann.send(borrow(201, 2, 5)))
    wait(24h)
    expect stage_of(ann, 2) == :waiting
    return_as(signed_in("admin"), 3, kept: :a)
    expect revised_sheets(ann).map(it => it.0) == [201]
  })
}

test "a sheet lists its ten newest returned trials" {
  play_in_city(() => {
    ann = joined("ann")
    for _ in 0..11 { return_as(ann, ann.send(borrow(202, 1, 5))) }
    expect ann.send(Server.permits.past_trials(202)).map(it => it.number)
      == [11, 10, 9, 8, 7, 6, 5, 4, 3, 2]
  })
}

test "a loan can be extended up to the next one that's in its way" {
  play_in_city(() => {
    (ann, bo) = (joined("ann"), joined("bo"))
    _ = (ann.send(borrow(202, 1, 5)), bo.send(borrow(201, 9, 12)))
    expect extend_as(bo, 1, 8) fails e and e.kind is :forbidden
    expect extend_as(ann, 1, 9) fails e and e.message.contains("bo is in the way, with permit 2")
    extend_as(ann, 1, 8)
    expect bo.send(borrow(302, 8, 8)) fails e and e.message.contains("ann is in the way")
  })
}

test "of an extension and a request for the same day that arrive together, exactly one counts" {
  play_in_city(() => {
    (ann, bo) = (joined("ann"), joined("bo"))
    extending = Server.counter.extend(terms(ann, ann.send(borrow(202, 1, 5))), march(8))
    statuses = race((ann, extending), (bo, borrow(201, 8, 12)))
    expect statuses.sorted() == [200, 400]
    last_days = bo.send(Server.permits.open()).loans.map(loan => loan.dates.last.day)
    expect if statuses[0] == 200 { last_days == [8] } else { last_days == [5, 12] }
  })
}

test "an extension has to add days that are still to come, and stay within 28" {
  play_in_city(() => {
    ann = joined("ann")
    _ = ann.send(borrow(202, 1, 2))
    expect extend_as(ann, 1, 2) fails e and e.message.starts_with("Choose a day after")
    expect extend_as(ann, 1, 29) fails e and e.message == "A loan can last at most 28 days."
    wait(72h)
    expect extend_as(ann, 1, 3) fails e and e.message == "That day has already passed."
  })
}

test "a supervisor who saw a loan as overdue doesn't end it if it has been extended since" {
  play_in_city(() => {
    (ann, supervisor) = (joined("ann"), signed_in("admin"))
    _ = ann.send(borrow(202, 1, 1))
    wait(24h)
    as_overdue = review(supervisor, 1)
    extend_as(ann, 1, 5)
    expect supervisor.send(Server.counter.give_back(as_overdue, none, "")) fails e
      and e.code == "changed_elsewhere"
    expect stage_of(ann, 1) == :running
  })
}

test "a loan isn't returned on a log that has changed since it was seen" {
  play_in_city(() => {
    (ann, supervisor) = (joined("ann"), signed_in("admin"))
    _ = (ann.send(borrow(202, 1, 5)), ann.send(run(1, 1)))
    seen = review(supervisor, 1)
    match each("plan", "run", "strike") {
      "plan" => _ = ann.send(plan(1, shares(55)))
      "run" => _ = ann.send(run(1, 1))
      else => ann.send(Server.field_log.strike(1, 1))
    }

    expect supervisor.send(Server.counter.give_back(seen, :a, "")) fails e
      and e.code == "changed_elsewhere"
    return_as(supervisor, 1, kept: :a)
  })
}
