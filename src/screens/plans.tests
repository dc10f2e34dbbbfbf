import test_tabs { css }
import server/scenarios
import ../helpers/accounts { signed_in }
import ../helpers/busy_week { play_busy_week }
import ../helpers/desk_calls { borrow, plan }
import ../helpers/samples { shares }

with scenarios, test_tabs

test "a borrower adds a plan, which the permit draws and the register lists" {
  play_busy_week(staff => {
    tab = staff.cy.open_tab("/permits/3")
    tab.click("Add a plan")
    for (main, news) in [
      (65, "That's the current timing."),
      (50, "That's already one of this permit's plans."),
      (90, "Give each phase from 15% to 85%."),
      (55, "Plan B has been added."),
    ] {
      tab.type("Market St (%)", "{main}")
      tab.type("Depot Ave (%)", "{100 - main}")
      tab.click("Add the plan")
      expect tab.screen().contains(news)
    }

    expect tab.texts(css(".plan .typed"))
      == ["65 / 35 → 50 / 50", "Mar 1, 2027 by cy", "65 / 35 → 55 / 45", "Mar 3, 2027 by cy"]

    // The cross street has 35%, 50% and then 45% of 79 seconds.
    expect tab.texts(css(".cycle-bar .green")) == ["52", "27", "40", "39", "44", "35"]
    tab.visit("/permits")
    expect tab.is_visible("Green shares to 55 / 45")
  })
}

test "a cycle trial's plans are all drawn to the scale of the longest" {
  play_busy_week(staff => {
    permit = staff.cy.send(borrow(402, 3, 5, :cycle(100)))
    _ = staff.cy.send(plan(permit, :cycle(150)))
    tab = staff.cy.open_tab("/permits/{permit}")
    tab.click("Add a plan")
    tab.type("Trial cycle (60 to 150 s)", "75")
    tab.click("Add the plan")
    bars = tab.bounding_boxes(css(".cycle-bar"))
    expect bars.map(bar => (100.0 * bar.width / bars[2].width).round()) == [80.0, 66.0, 100.0, 50.0]
  })
}

test "a plan is only offered on a running loan, to its borrower or a supervisor" {
  play_busy_week(staff => {
    tab = signed_in("admin").open_tab("/")
    for permit in 1..=6 {
      tab.visit("/permits/{permit}")
      expect tab.is_visible("Add a plan") == (permit == 3)
    }

    expect not staff.bo.open_tab("/permits/3").is_visible("Add a plan")
  })
}

test "a return offers each plan, and the permit then says which was kept" {
  play_busy_week(staff => {
    for main in [55, 52] { _ = staff.cy.send(plan(3, shares(main))) }
    tab = staff.cy.open_tab("/permits/3")
    tab.click("Return the loan")
    expect tab.is_visible("It becomes the timing on file for 204.")
    expect tab.texts(css("fieldset label")) == [
      "Plan A: Green shares to 50 / 50",
      "Plan B: Green shares to 55 / 45",
      "Plan C: Green shares to 52 / 48",
      "Not kept. The old timing has been restored.",
    ]
    tab.click("Plan B: Green shares to 55 / 45")
    tab.click("Record the return")
    expect tab.texts(css(".stamp")) == ["Kept"] and tab.is_visible(css(".typed", text: "Plan B"))
    tab.visit("/signals/204")
    expect tab.texts(css(".cycle-bar .green")) == ["44", "35"]
    expect tab.has_text(css("#past"), "Green shares to 55 / 45")
  })
}
