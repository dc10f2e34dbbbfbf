import test_tabs { BrowserTab, css }
import server/scenarios { TestClient, becomes_true, wait }
import ../helpers/accounts { joined }
import ../helpers/busy_week { play_busy_week }
import ../helpers/desk_calls { borrow }
import ../helpers/scenes { play_in_city }
import ../permits

with scenarios, test_tabs

// Returns an application to try even shares at signal 202 next week, ready to send.
fn filled_in(engineer: TestClient) -> BrowserTab {
  tab = engineer.open_tab("/signals/202")
  tab.click("Borrow this signal")
  tab.type("Market St (%)", "50")
  tab.type("Birch Ave (%)", "50")
  tab.type("Purpose", "Clear the Birch queue")
  tab
}

test "an engineer fills in an application, and gets its permit" {
  play_in_city(() => {
    tab = filled_in(joined("ann"))
    expect tab.is_visible("These dates are clear. Nobody is in the way.")
    expect tab.texts(css(".cycle-bar .green")) == ["48", "31", "40", "39"]
    tab.click("Issue the permit")
    expect tab.address() == "/permits/1" and tab.texts(css(".stamp")) == ["Booked"]
    expect tab.is_visible("60 / 40 → 50 / 50") and tab.is_visible("Mar 8 – Mar 12, 2027")
    expect tab.is_visible("Clear the Birch queue")
  })
}

test "the diagram follows what will change" {
  play_in_city(() => {
    tab = filled_in(joined("ann"))
    expect tab.texts(css(".signal.borrowed")) == ["202"]
    expect tab.texts(css(".signal.held")) == ["102", "201", "203", "302"]

    tab.click("Cycle length")
    expect tab.texts(css(".signal.borrowed")) == ["201", "202", "203", "204", "205"]
    expect tab.count(css(".signal.held")) == 0
    tab.type("Trial cycle (60 to 150 s)", "100")
    tab.click("Issue the permit")
    expect tab.is_visible("90 s → 100 s") and tab.is_visible("201, 202, 203, 204, 205")
  })
}

test "a clash names who is in the way, and one press takes the first clear dates" {
  play_busy_week(staff => {
    tab = staff.bo.open_tab("/signals/203/request")
    tab.type("First day", "2027-03-03")
    tab.type("Last day", "2027-03-05")
    expect tab.texts(css(".who")) == ["ann has 202, 203", "cy has 203, 204"]
    expect tab.texts(css(".signal.clashing")) == ["202", "203", "204"]
    expect tab.is_visible("First clear dates: Mar 10 – Mar 12, 2027")
    expect tab.is_disabled("Issue the permit")

    tab.click("Use them")
    expect tab.value("First day") == "2027-03-10" and tab.value("Last day") == "2027-03-12"
    expect tab.count(css(".signal.clashing")) == 0
    expect tab.has_text(css("#verdict"), "can't start before the desk gets back permit 1 (ann).")
  })
}

test "a loan on its last day isn't taken for an overdue one" {
  play_in_city(() => {
    _ = joined("bo").send(borrow(201, 1, 1))
    expect filled_in(joined("ann")).is_visible("These dates are clear. Nobody is in the way.")
  })
}

test "of two people who both see clear dates, the slower is told who got there first" {
  play_in_city(() => {
    (tab, bo) = (filled_in(joined("ann")), joined("bo"))
    tab.set_network(:late_request(2s))
    tab.click("Issue the permit")
    _ = bo.send(borrow(201, 8, 9))
    expect becomes_true(
      10s,
      () => tab.has_text(css("form"), "Nothing was booked. bo is in the way"),
    )
    expect tab.value("Purpose") == "Clear the Birch queue"
  })
}

test "one permit is issued, whatever the network does" {
  set_time_limit(120s)
  play_in_city(() => {
    ann = joined("ann")
    tab = filled_in(ann)
    tab.set_network(each(:lost_request(1), :lost_reply(1), :repeat(5s)))
    tab.click("Issue the permit")
    wait(45s)
    expect ann.send(Server.permits.open()).loans.size == 1 and tab.address() == "/permits/1"
  })
}

test "each mistake on an application is explained" {
  play_in_city(() => {
    tab = filled_in(joined("ann"))
    tab.type("Birch Ave (%)", "45")
    tab.click("Issue the permit")
    expect tab.is_visible("95 of 100")
      and tab.is_visible("The green shares have to add up to 100%.")
    tab.type("Birch Ave (%)", "5")
    tab.click("Issue the permit")
    expect tab.is_visible("Give each phase from 15% to 85%.")

    tab.type("Last day", "2027-03-07")
    expect tab.is_visible("Enter a first day, and a last day that isn't before it.")
    tab.type("First day", "2027-02-28")
    expect tab.is_visible("The first day has already passed.")
  })
}
