import test_tabs { css }
import server/scenarios { TestClient, becomes_true, wait }
import ../helpers/accounts { joined, signed_in }
import ../helpers/busy_week { play_busy_week }
import ../helpers/desk_calls { borrow, return_as, run, stage_of }
import ../helpers/scenes { miss_a_turn, play_in_city }

with scenarios, test_tabs

test "anyone can read a permit's terms, its reach, and whom it's waiting for" {
  play_busy_week(staff => {
    tab = staff.cy.open_tab("/permits/2")
    expect tab.texts(css(".typed")) == [
      "bo",
      "302 Union St & Birch Ave",
      "Old Town",
      "52 / 48 → 50 / 50",
      "Mar 1, 2027 by bo",
      "302",
      "202, 301, 303, 305",
      "Mar 3 – Mar 5, 2027",
      "3 days",
      "Travel time runs",
      "Mar 1, 2027",
      "bo",
    ]
    expect tab.texts(css(".signal.borrowed")) == ["302"]
    expect tab.texts(css(".signal.held")) == ["202", "301", "303", "305"]
    expect tab.texts(css(".stamp")) == ["Waiting"]
    expect tab.texts(css("#ahead a")) == ["202 Market St & Birch Ave"]
  })
}

test "a permit that was kept still compares its trial with the sheet as it was" {
  play_busy_week(staff => {
    tab = staff.ann.open_tab("/permits/5")
    expect tab.is_visible("100 s → 120 s") and tab.is_visible("Mar 1, 2027 by cy")

    // The cross street has 43% of 89 seconds, and then of 109.
    expect tab.texts(css(".cycle-bar .green")) == ["51", "38", "63", "46"]
  })
}

test "the sheet and the trial are drawn to one scale" {
  play_busy_week(staff => {
    tab = staff.ann.open_tab("/permits/5")
    one_second = tab.bounding_boxes(css(".cycle-bar"))[1].width / 120.0
    seconds = tab.bounding_boxes(css(".phase")).map(phase => (phase.width / one_second).round())
    expect seconds == [57.0, 43.0, 69.0, 51.0]
  })
}

fn buttons(user: TestClient, permit: Int) -> List<Text> {
  user.open_tab("/permits/{permit}").texts(css("#actions button"))
}

test "a permit offers its borrower and a supervisor just what can be done" {
  play_busy_week(staff => {
    expect buttons(staff.ann, 1) == ["Return the loan", "Extend", "Transfer"]
    expect buttons(signed_in("admin"), 2) == ["Extend", "Transfer", "Cancel the loan"]
    expect buttons(staff.bo, 1).is_empty() and buttons(staff.cy, 5).is_empty()
  })
}

test "a return has to say whether the timing was kept, and lets the next trial start" {
  play_busy_week(staff => {
    (anns, bos) = (staff.ann.open_tab("/permits/1"), staff.bo.open_tab("/permits/2"))
    anns.click("Return the loan")
    anns.type("Findings (optional)", "Saved 14 seconds")
    anns.click("Record the return")
    expect stage_of(staff.ann, 1) == :overdue

    anns.click("Plan A: Green shares to 50 / 50")
    anns.click("Record the return")
    expect anns.texts(css(".stamp")) == ["Kept"] and anns.is_visible("Saved 14 seconds")
    expect becomes_true(5s, () => bos.texts(css(".stamp")) == ["Running"])
    anns.visit("/signals/202")
    expect anns.texts(css(".cycle-bar .green")) == ["40", "39"]
  })
}

test "a borrower is told if a supervisor returned their loan while they were typing" {
  play_busy_week(staff => {
    tab = staff.ann.open_tab("/permits/1")
    tab.click("Return the loan")
    tab.click("Plan A: Green shares to 50 / 50")
    return_as(signed_in("admin"), 1)
    wait(5s)
    tab.click("Record the return")
    expect tab.is_visible("This loan has already been returned.")
    expect stage_of(staff.ann, 1) == :restored
  })
}

test "a borrower extends a loan, and later returns it as not kept" {
  play_busy_week(staff => {
    tab = staff.cy.open_tab("/permits/3")
    tab.click("Extend")
    tab.type("New last day", "2027-03-15")
    tab.click("Extend the loan")
    expect tab.has_text(css("dialog"), "bo is in the way, with permit 4")
    tab.type("New last day", "2027-03-14")
    tab.click("Extend the loan")
    expect tab.is_visible("Mar 2 – Mar 14, 2027")

    tab.click("Return the loan")
    tab.click("Not kept. The old timing has been restored.")
    tab.click("Record the return")
    expect tab.texts(css(".stamp")) == ["Restored"]
  })
}

test "canceling asks first" {
  play_busy_week(staff => {
    tab = staff.bo.open_tab("/permits/4")
    tab.click("Cancel the loan")
    tab.click("Keep it")
    expect stage_of(staff.bo, 4) == :booked
    tab.click("Cancel the loan")
    tab.click("Cancel it")
    expect tab.texts(css(".stamp")) == ["Canceled"]
  })
}

test "a supervisor is told why they can't keep a trial yet" {
  play_busy_week(staff => {
    tab = signed_in("admin").open_tab("/permits/{staff.cy.send(borrow(205, 3, 4))}")
    tab.click("Return the loan")
    tab.click("Plan A: Green shares to 50 / 50")
    tab.click("Record the return")
    expect tab.screen().contains("Only its borrower can keep this trial while permit 3 is running")
  })
}

test "a lapsed loan says so, and takes up nothing on the desk or the schedule" {
  play_in_city(() => {
    (_, bo, _) = miss_a_turn()
    tab = bo.open_tab("/permits/2")
    expect tab.texts(css(".stamp")) == ["Lapsed"] and tab.screen().contains("it has no signals")
    expect tab.texts(css("#actions button")) == ["Extend", "Transfer", "Cancel the loan"]
    tab.visit("/")
    expect tab.texts(css("#mine .badge")) == ["Lapsed"]
    expect tab.texts(css(".signal.held")) == ["102", "201", "203", "302", "304"]
    tab.visit("/schedule")
    expect tab.texts(css("#line-302 .bar")) == ["ann", "cy"]
  })
}

test "findings aren't lost by closing the dialog to look at the permit" {
  play_busy_week(staff => {
    tab = staff.ann.open_tab("/permits/1")
    tab.click("Return the loan")
    tab.type("Findings (optional)", "Saved 14 seconds")
    tab.press("escape")
    tab.click("Return the loan")
    expect tab.value("Findings (optional)") == "Saved 14 seconds"
  })
}

test "a run that's logged meanwhile stops a return once, but doesn't stop an extension" {
  set_time_limit(2m)
  play_in_city(() => {
    ann = joined("ann")
    tab = signed_in("admin").open_tab("/permits/{ann.send(borrow(202, 1, 5))}")
    tab.click("Extend")
    tab.type("New last day", "2027-03-08")
    _ = ann.send(run(1, 1))
    wait(5s)
    tab.click("Extend the loan")
    expect tab.is_visible("Mar 1 – Mar 8, 2027")

    tab.click("Return the loan")
    tab.click("Not kept. The old timing has been restored.")
    _ = ann.send(run(1, 1))
    wait(5s)
    tab.click("Record the return")
    expect stage_of(ann, 1) == :running
    tab.click("Record the return")
    expect stage_of(ann, 1) == :restored
  })
}
