// The two long texts, a purpose and the findings, have to outlast each way of leaving their form.
import test_tabs { BrowserTab }
import server/scenarios { wait }
import ../helpers/accounts { signed_in }
import ../helpers/busy_week { play_busy_week }
import ../helpers/desk_calls { return_as }
import ../permits

with scenarios, test_tabs

type Detour = escape | reload | back_and_forward

// The tab has to have come from another screen.
fn take_detour(tab: BrowserTab, detour: Detour) {
  match detour {
    :escape => tab.press("escape")
    :reload => tab.reload()
    :back_and_forward => {
      tab.back()
      tab.forward()
    }
  }
}

test "a purpose is still there after any detour" {
  set_time_limit(2m)
  play_busy_week(staff => {
    tab = staff.ann.open_tab("/signals/402")
    tab.click("Borrow this signal")
    tab.type("Purpose", "Clear the Elm queue")
    for detour in Detour.all {
      take_detour(tab, detour)
      expect tab.value("Purpose") == "Clear the Elm queue"
    }
  })
}

test "findings are still there after any detour, until they're saved" {
  set_time_limit(2m)
  play_busy_week(staff => {
    tab = staff.ann.open_tab("/permits")
    tab.click("202 Market St & Birch Ave")
    tab.click("Return the loan")
    tab.type("Findings (optional)", "Saved 14 seconds")
    for detour in Detour.all {
      take_detour(tab, detour)
      tab.click("Return the loan")
      expect tab.value("Findings (optional)") == "Saved 14 seconds"
    }

    tab.click("Not kept. The old timing has been restored.")
    tab.click("Record the return")
    expect staff.bo.send(Server.permits.one(1)).sign_off?.findings == "Saved 14 seconds"

    // They're on the permit, and no longer offered as a draft too.
    tab.reload()
    wait(5s)
    expect tab.screen().lines().count(line => line.contains("Saved 14 seconds")) == 1
  })
}

test "findings can still be read if a supervisor has returned the loan meanwhile" {
  play_busy_week(staff => {
    tab = staff.ann.open_tab("/permits/1")
    tab.click("Return the loan")
    tab.type("Findings (optional)", "Saved 14 seconds")
    return_as(signed_in("admin"), 1)
    tab.click("Close")
    wait(5s)
    expect not tab.is_visible("Return the loan") and tab.screen().contains("Saved 14 seconds")
  })
}
