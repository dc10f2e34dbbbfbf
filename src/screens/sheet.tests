import test_tabs { BrowserTab, css }
import server/scenarios { wait }
import ../catalog
import ../helpers/accounts { joined }
import ../helpers/busy_week { play_busy_week }
import ../helpers/desk_calls { borrow, return_as }
import ../helpers/samples { shares }
import ../helpers/scenes { play_in_city }

with scenarios, test_tabs

test "a sheet shows the timing that was kept, phase by phase" {
  play_busy_week(staff => {
    // The cycle is now 120 seconds, which leaves 105 of green. The offset is 52% of the cycle.
    tab = staff.ann.open_tab("/signals/404")
    expect tab.texts(css(".stats dd")) == ["120 s", "62 s", "Permit 5"]
    expect tab.texts(css("tbody td")).join(" ")
      == "Left turn 22 23 3 1 27 Mill Rd 42 45 4 2 51 Elm Ave 36 37 3 2 42"
    expect tab.texts(css(".cycle-bar .green")) == ["23", "45", "37"]
    expect tab.texts(css("#past .badge")) == ["Kept"]
  })
}

test "a sheet tells the loans that borrow its signal from those that hold it" {
  play_busy_week(staff => {
    tab = staff.ann.open_tab("/")
    tab.click("302 Union St & Birch Ave, held")
    expect tab.texts(css("#borrowing a")) == ["302 Union St & Birch Ave"]
    expect tab.texts(css("#holding a")) == ["202 Market St & Birch Ave"]
    expect tab.is_visible("No trial has been returned yet.")
  })
}

test "a canceled loan isn't a past trial, and an unknown signal has no sheet" {
  play_busy_week(staff => {
    tab = staff.ann.open_tab("/signals/304")
    expect tab.is_visible("No trial has been returned yet.")
    tab.visit("/signals/999")
    expect tab.is_visible("There's no signal 999.")
  })
}

test "a sheet's diagram rings its signal, and joins the signals of each group" {
  play_busy_week(staff => {
    tab = staff.ann.open_tab("/signals/303")
    expect tab.texts(css(".signal:has(.origin)")) == ["303"]
    expect tab.count(css(".diagram line.coordinated")) == 4 + 4 + 5 + 4
  })
}

test "the newest past trial comes first" {
  play_busy_week(staff => {
    return_as(staff.ann, staff.ann.send(borrow(403, 3, 4)))
    expect staff.ann.open_tab("/signals/403").texts(css("#past .badge")) == ["Restored", "Kept"]
  })
}

fn past_links(tab: BrowserTab) -> List<Text> {
  List.filled_by(tab.count(css("#past a")), at => {
    tab.attribute(css("#past li:nth-child({at + 1}) a"), "href") else ""
  })
}

test "a trial that was booked first and returned last comes before ten others" {
  play_in_city(() => {
    (ann, bo) = (joined("ann"), joined("bo"))
    _ = ann.send(borrow(202, 25, 26))
    for _ in 0..10 { return_as(bo, bo.send(borrow(202, 1, 2))) }
    wait(24 * 24h)
    return_as(ann, 1, kept: :a)
    expect past_links(ann.open_tab("/signals/202"))
      == [1, 11, 10, 9, 8, 7, 6, 5, 4, 3].map(number => "/permits/{number}")
  })
}

test "of two trials that are returned on one day, the one that began later comes first" {
  play_in_city(() => {
    (ann, bo) = (joined("ann"), joined("bo"))
    _ = (ann.send(borrow(202, 3, 4)), bo.send(borrow(202, 1, 2, shares(70))))
    wait(48h)
    return_as(bo, 2, kept: :a)
    return_as(ann, 1, kept: :a)
    expect ann.send(Server.catalog.signal(202)).timing.shares.main == 50
    expect past_links(ann.open_tab("/signals/202")) == ["/permits/1", "/permits/2"]
  })
}
