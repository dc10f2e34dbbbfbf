import test_tabs { css }
import server/scenarios { wait }
import ../helpers/busy_week { play_busy_week }

with scenarios, test_tabs

test "the catalog lists each signal's current timing and use, and can be searched" {
  play_busy_week(staff => {
    tab = staff.ann.open_tab("/signals")
    expect tab.count(css("tbody tr")) == 19
    tab.type(css("input[type=search]"), "depot")
    wait(1s)
    expect tab.texts(css("tbody td")).chunks(6).map(cells => cells.join(", ")) == [
      "104, Harbor Blvd & Depot Ave, Harbor, 110, 72 / 28, Held",
      "204, Market St & Depot Ave, Market, 90, 65 / 35, Borrowed",
      "401, Union St & Depot Ave, Eastgate, 120, 20 / 44 / 36, Held",
      "403, Mill Rd & Depot Ave, Eastgate, 120, 40 / 60, Free",
    ]
    tab.click("Mill Rd & Depot Ave")
    expect tab.address() == "/signals/403"
  })
}
