import test_tabs { BrowserTab, css }
import server/scenarios { TestClient, wait }
import ../field_log
import ../helpers/accounts { joined, signed_in }
import ../helpers/desk_calls { borrow, run }
import ../helpers/scenes { play_in_city }

with scenarios, test_tabs

// It's March 2, and Ann has three runs of the sheet and two of plan A.
fn begin_measuring() -> TestClient {
  ann = joined("ann")
  _ = ann.send(borrow(202, 1, 5))
  wait(24h)
  for seconds in [120, 126, 130] { _ = ann.send(run(1, 2, seconds)) }
  for seconds in [110, 112] { _ = ann.send(run(1, 2, seconds, on: :a)) }
  ann
}

// This gives the page time to follow other people's changes.
fn figures(tab: BrowserTab, place: Str = "#results") -> List<Text> {
  wait(5s)
  tab.texts(css("{place} tbody td")).chunks(4).map(cells => cells.join("; "))
}

test "a colleague sees the results follow each run and each strike" {
  play_in_city(() => {
    ann = begin_measuring()
    tab = joined("bo").open_tab("/permits/1")
    sheet = "Sheet; 3; 125.3 s; "
    expect figures(tab) == [sheet, "Plan A; 2; 111.0 s; Too few runs"]

    _ = ann.send(run(1, 2, 115, on: :a))
    _ = ann.send(run(1, 2, 200, on: :a, period: :pm_peak))
    _ = ann.send(run(1, 2, 90, direction: :westbound))
    before_mistake = figures(tab)
    expect before_mistake == [
      sheet,
      "Plan A; 3; 112.3 s; 13.0 s and 10.4% faster",
      "Sheet; 1; 90.0 s; ",
      "Sheet; 0; –; ",
      "Plan A; 1; 200.0 s; Too few runs",
    ]
    expect tab.texts(css(".study h3"))
      == ["AM peak, eastbound", "AM peak, westbound", "PM peak, eastbound"]

    mistake = ann.send(run(1, 2, 300, on: :a))
    expect figures(tab)[1] == "Plan A; 4; 159.3 s; 33.9 s and 27.1% slower"
    signed_in("admin").send(Server.field_log.strike(1, mistake))
    expect figures(tab) == before_mistake and tab.is_visible("Struck Mar 2, 2027 by Supervisor")
  })
}

test "whoever returns a loan sees its results, and they stay on the permit" {
  play_in_city(() => {
    _ = begin_measuring().send(run(1, 2, 154, on: :a))
    tab = signed_in("admin").open_tab("/permits/1")
    tab.click("Return the loan")
    shown = figures(tab, "dialog")
    expect shown == ["Sheet; 3; 125.3 s; ", "Plan A; 3; 125.3 s; No change"]
    tab.click("Plan A: Green shares to 50 / 50")
    tab.click("Record the return")
    expect tab.texts(css(".stamp")) == ["Kept"] and figures(tab) == shown
  })
}

test "a return is stopped once if someone else has changed the results" {
  play_in_city(() => {
    ann = begin_measuring()
    tab = signed_in("admin").open_tab("/permits/1")
    tab.click("Return the loan")
    tab.click("Plan A: Green shares to 50 / 50")
    _ = ann.send(run(1, 2, 300, on: :a))
    expect figures(tab, "dialog")[1] == "Plan A; 3; 174.0 s; 48.7 s and 38.8% slower"
    for stamp in ["Running", "Kept"] {
      tab.click("Record the return")
      wait(5s)
      expect tab.texts(css(".stamp")) == [stamp]
    }
  })
}

test "a return isn't stopped by one's own runs" {
  play_in_city(() => {
    tab = begin_measuring().open_tab("/permits/1")
    tab.type("Travel time (s)", "115")
    tab.click("Log the run")
    tab.click("Return the loan")
    tab.click("Plan A: Green shares to 50 / 50")
    tab.click("Record the return")
    expect tab.texts(css(".stamp")) == ["Kept"]
  })
}
