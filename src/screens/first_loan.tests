// Follows the example in README.md.
import test_tabs { BrowserTab, css, open_tab }
import server/scenarios { checkpoint }
import ../helpers/accounts { mailed_code, sign_in_by_form }
import ../main { play }

with scenarios, test_tabs

fn apply_for(tab: BrowserTab, signal: Int) {
  tab.click(css(".signal", text: "{signal}"))
  tab.click("Borrow this signal")
}

fn issue_even_shares(tab: BrowserTab, cross_street: Str) {
  tab.type("Market St (%)", "50")
  tab.type("{cross_street} (%)", "50")
  tab.type("Purpose", "Travel time runs")
  tab.click("Issue the permit")
}

test "a newcomer books a signal, meets a clash, logs a run and returns the loan" {
  set_time_limit(3m)
  play(() => {
    mine = open_tab("/")
    sign_in_by_form(mine, "admin", "a-password")
    mine.click("Load the sample city")
    apply_for(mine, 202)
    mine.type("First day", "2027-03-01")
    issue_even_shares(mine, "Birch Ave")
    expect mine.texts(css(".stamp")) == ["Running"] and mine.is_visible("102, 201, 203, 302")

    since = checkpoint()
    mine.click("People")
    mine.type("Their name", "Ann")
    mine.type("Their email", "ann@example.com")
    mine.click("Invite")
    anns = open_tab("/reset#{mailed_code("ann", since)}", browser: "private")
    anns.type("Password", "a-password")
    anns.click("Set password")
    anns.click("Sign in with it")
    sign_in_by_form(anns, "ann", "a-password")

    apply_for(anns, 201)
    expect anns.texts(css(".who")) == ["Supervisor has 201, 202"]
    anns.click("Use them")
    issue_even_shares(anns, "Alder Ave")
    expect anns.texts(css(".stamp")) == ["Booked"] and anns.is_visible("Mar 13 – Mar 17, 2027")

    mine.click("Today")
    mine.click("202 Market St & Birch Ave")
    mine.type("Travel time (s)", "120")
    mine.click("Log the run")
    expect mine.texts(css("#results tbody td"))[..3] == ["Sheet", "1", "120.0 s"]

    mine.click("Return the loan")
    mine.click("Plan A: Green shares to 50 / 50")
    mine.click("Record the return")
    expect mine.texts(css(".stamp")) == ["Kept"]
    mine.visit("/signals/202")
    expect mine.texts(css(".cycle-bar .green")) == ["40", "39"]
  })
}
