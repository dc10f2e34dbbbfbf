import test_tabs { css }
import server/scenarios
import ../busy_week { play_busy_week }

with scenarios, test_tabs

test "anyone can read a permit's terms, its reach, and whom it's waiting for" {
  play_busy_week(staff => {
    tab = staff.cy.open_tab("/permits/2")
    expect tab.texts(css(".typed")) == [
      "bo",
      "302 Union St & Birch Ave",
      "Old Town",
      "52 / 48 → 50 / 50",
      "302",
      "202, 301, 303, 305",
      "Mar 3 – Mar 5, 2027",
      "3 days",
      "Travel time runs",
      "Mar 1, 2027",
    ]
    expect tab.texts(css(".signal.borrowed")) == ["302"]
    expect tab.texts(css(".signal.held")) == ["202", "301", "303", "305"]
    expect tab.texts(css(".stamp")) == ["Waiting"]
    expect tab.texts(css("#ahead a")) == ["202 Market St & Birch Ave"]
  })
}

test "a permit that was kept still compares its trial with the sheet as it was" {
  play_busy_week(staff => {
    tab = staff.ann.open_tab("/permits/5")
    expect tab.is_visible("100 s → 120 s") and tab.is_visible("Mar 1, 2027 by cy")

    // The cross street has 43% of 89 seconds, and then of 109.
    expect tab.texts(css(".cycle-bar .green")) == ["51", "38", "63", "46"]
  })
}
