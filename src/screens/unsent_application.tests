// An application has to stay as it was left, until its permit is issued.
import test_tabs { BrowserTab }
import server/scenarios { wait }
import ../account { joined }
import ../catalog { play_in_city }
import ../requests { borrow }

with scenarios, test_tabs

const cycle_field = "Trial cycle (60 to 150 s)"

// The shares or the cycle, the dates and the purpose.
fn shown(tab: BrowserTab) -> List<Text> {
  change: [Str] = if tab.is_checked("Cycle length") {
    [cycle_field]
  } else {
    ["Market St (%)", "Birch Ave (%)"]
  }

  (change + ["First day", "Last day", "Purpose"]).map(field => tab.value(field))
}

// Bo has 202 for the dates that the form suggests, so Ann takes the first clear ones.
fn anns_application(is_cycle: Bool = false) -> BrowserTab {
  _ = joined("bo").send(borrow(202, 8, 12))
  tab = joined("ann").open_tab("/signals/202/request")
  if is_cycle {
    tab.click("Cycle length")
    tab.type(cycle_field, "100")
  } else {
    tab.type("Market St (%)", "55")
    tab.type("Birch Ave (%)", "45")
  }

  tab.type("Purpose", "Clear the Birch queue")
  tab.click("Use them")
  tab
}

const anns_rest: List<Text> = ["2027-03-13", "2027-03-17", "Clear the Birch queue"]

test "an application that took the first clear dates outlasts Back and a reload" {
  set_time_limit(2m)
  is_cycle = each(false, true)
  play_in_city(() => {
    tab = anns_application(is_cycle)
    change: List<Text> = if is_cycle { ["100"] } else { ["55", "45"] }
    tab.click("Schedule")
    tab.back()
    expect shown(tab) == change + anns_rest
    tab.reload()
    expect shown(tab) == change + anns_rest
  })
}

test "an application outlasts a reload after 25 hours" {
  set_time_limit(2m)
  play_in_city(() => {
    tab = joined("ann").open_tab("/signals/202/request")
    tab.type("Purpose", "Clear the Birch queue")
    wait(25h, jumps: 2)
    tab.reload()
    expect tab.value("Purpose") == "Clear the Birch queue"
  })
}
