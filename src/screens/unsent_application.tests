// An application has to stay as it was left, until its permit is issued.
import random
import test_tabs { BrowserTab, css }
import server/scenarios { wait }
import ../../share/dates { march }
import ../helpers/accounts { joined, sign_in_by_form, signed_in }
import ../helpers/desk_calls { borrow, return_as }
import ../helpers/samples { shares }
import ../helpers/scenes { pick, play_in_city }
import ../permits

with scenarios, test_tabs

const cycle_field = "Trial cycle (60 to 150 s)"

// The shares or the cycle, the dates and the purpose.
fn shown(tab: BrowserTab) -> List<Text> {
  change: [Str] = if tab.is_checked("Cycle length") {
    [cycle_field]
  } else {
    ["Market St (%)", "Birch Ave (%)"]
  }

  (change + ["First day", "Last day", "Purpose"]).map(field => tab.value(field))
}

// Bo has 202 for the dates that the form suggests, so Ann takes the first clear ones.
fn anns_application(is_cycle: Bool = false) -> BrowserTab {
  _ = joined("bo").send(borrow(202, 8, 12))
  tab = joined("ann").open_tab("/signals/202/request")
  if is_cycle {
    tab.click("Cycle length")
    tab.type(cycle_field, "100")
  } else {
    tab.type("Market St (%)", "55")
    tab.type("Birch Ave (%)", "45")
  }

  tab.type("Purpose", "Clear the Birch queue")
  tab.click("Use them")
  tab
}

// A long wait is quick in few jumps, but a page that's following the server can't take those.
fn put_aside(tab: BrowserTab, time: Duration) {
  tab.hide()
  wait(time, jumps: 2)
  tab.show()
}

const anns_rest: List<Text> = ["2027-03-13", "2027-03-17", "Clear the Birch queue"]

test "an application that took the first clear dates outlasts Back and a reload" {
  set_time_limit(2m)
  is_cycle = each(false, true)
  play_in_city(() => {
    tab = anns_application(is_cycle)
    change: List<Text> = if is_cycle { ["100"] } else { ["55", "45"] }
    tab.click("Schedule")
    tab.back()
    expect shown(tab) == change + anns_rest
    tab.reload()
    expect shown(tab) == change + anns_rest
  })
}

test "an application outlasts a reload after 25 hours" {
  set_time_limit(2m)
  play_in_city(() => {
    tab = joined("ann").open_tab("/signals/202/request")
    tab.type("Purpose", "Clear the Birch queue")
    put_aside(tab, 25h)
    tab.reload()
    expect tab.value("Purpose") == "Clear the Birch queue"
  })
}

test "a week later it takes one press, and it's for nobody else, no other signal and no next time" {
  set_time_limit(8m)
  play_in_city(() => {
    tab = anns_application()
    tab.click("Schedule")
    put_aside(tab, 7 * 24h)
    tab.visit("/signals/203/request")
    expect tab.value("Purpose") == "" and not tab.is_visible("Continue here")

    switch_to(tab, "bo")
    expect shown(tab) == afresh and not tab.screen().contains("Clear the Birch queue")
    expect not tab.is_visible("Continue here")

    switch_to(tab, "ann")
    tab.click("Continue here")
    expect shown(tab) == ["55", "45"] + anns_rest
    tab.click("Issue the permit")
    expect tab.is_visible("60 / 40 → 55 / 45") and tab.is_visible("Mar 13 – Mar 17, 2027")

    tab.back()
    expect shown(tab) == afresh and not tab.is_visible("Continue here")
    tab.reload()
    expect shown(tab) == afresh and not tab.is_visible("Continue here")
  })
}

test "an application whose dates have passed comes back, is refused, and is still kept" {
  set_time_limit(8m)
  play_in_city(() => {
    tab = anns_application()
    tab.click("Schedule")
    put_aside(tab, 14 * 24h)
    tab.visit("/signals/202/request")
    expect shown(tab) == ["60", "40", "2027-03-22", "2027-03-26", ""]
    tab.click("Continue here")
    expect shown(tab) == ["55", "45"] + anns_rest
    expect tab.has_text(css("#verdict"), "The first day has already passed.")

    tab.click("Issue the permit")
    expect signed_in("ann").send(Server.permits.open()).loans.map(it => it.borrower) == ["bo"]
    tab.click("Schedule")
    tab.visit("/signals/202/request")
    if tab.is_visible("Continue here") { tab.click("Continue here") }
    expect shown(tab) == ["55", "45"] + anns_rest
  })
}

// A new application for 202, in the week of March 8.
const afresh: List<Text> = ["60", "40", "2027-03-15", "2027-03-19", ""]

// Someone else takes over the device, and applies for 202.
fn switch_to(tab: BrowserTab, name: Str) {
  tab.click("Sign out")
  sign_in_by_form(tab, name, "a-password")
  tab.visit("/signals/202/request")
}

// ## Any way of filling it in, and any way of leaving it

type Entry = green_shares | cycle | only_the_kind | dates | clear_dates | purpose
type Meanwhile = nothing | a_day | a_week | new_sheet
type WayBack = back | link | reload | new_tab
data Round { entry: Entry, meanwhile: Meanwhile, way_back: WayBack }

// Each run takes seconds in Chromium, so these are drawn from a few seeds.
test "an application comes back as it was left" {
  set_time_limit(12m)
  var rng = random.new(u64(each(0..8)))
  play_rounds(List.filled_by(3, _ => Round {
    entry: pick(edit rng, Entry.all),
    meanwhile: pick(edit rng, Meanwhile.all),
    way_back: pick(edit rng, WayBack.all),
  }))
}

test "any one entry is enough to keep an application" {
  set_time_limit(12m)
  entry = each(Entry.all)
  way_back = WayBack.all[Int(entry) % WayBack.all.size]
  play_rounds([Meanwhile.nothing, :new_sheet, :a_week].map(meanwhile => Round {
    entry,
    meanwhile,
    way_back,
  }))
}

test "an application that came back and wasn't changed is kept for another day" {
  set_time_limit(2m)
  play_rounds(List.filled(2, Round { entry: :only_the_kind, meanwhile: :a_day, way_back: :back }))
}

fn play_rounds(rounds: [Round]) {
  play_in_city(() => {
    (ann, bo) = (joined("ann"), joined("bo"))
    _ = bo.send(borrow(202, 23, 50))
    var tab = ann.open_tab("/signals/202/request"), today = 1, may_take_a_press = false
    for at, round in rounds {
      enter(tab, round.entry, at)
      left = shown(tab)
      match round.way_back {
        :back => tab.click("Schedule")
        :link => tab.click("202 Market St & Birch Ave")
        :reload => {}
        :new_tab => tab.close()
      }

      match round.meanwhile {
        :nothing => {}
        :a_day | :a_week => {
          days = if round.meanwhile is :a_day { 1 } else { 7 }
          time = days * 24h + 1h
          if round.way_back is :new_tab { wait(time, jumps: 2) } else { put_aside(tab, time) }
          today += days
        }
        :new_sheet => return_as(bo, bo.send(borrow(202, today, today, shares(70 + at))), kept: :a)
      }

      match round.way_back {
        :back => tab.back()
        :link => tab.click("Borrow this signal")
        :reload => tab.reload()
        :new_tab => tab = ann.open_tab("/signals/202/request")
      }

      if round.meanwhile is :a_week | :new_sheet { may_take_a_press = true }
      if may_take_a_press and tab.is_visible("Continue here") { tab.click("Continue here") }
      expect shown(tab) == left
    }
  })
}

// What's entered is different in each round.
fn enter(tab: BrowserTab, entry: Entry, round: Int) {
  match entry {
    :green_shares => {
      tab.click("Green shares")
      tab.type("Market St (%)", "{10 + round}")  // It's kept even though it doesn't fit yet.
    }
    :cycle => {
      tab.click("Cycle length")
      tab.type(cycle_field, "{100 + round}")
    }
    :only_the_kind => tab.click("Cycle length")
    :dates => tab.type("Last day", "{march(20 + round)}")
    :clear_dates => {
      tab.type("Last day", "{march(30 + round)}")
      tab.type("First day", "{march(30)}")
      tab.click("Use them")
    }
    :purpose => tab.type("Purpose", "Clear queue {round}")
  }
}
