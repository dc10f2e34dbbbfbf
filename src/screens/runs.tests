import random
import test_tabs { BrowserTab, css }
import server/scenarios { becomes_true, move_clock, wait }
import ../../share/dates { march }
import ../helpers/accounts { joined, signed_in }
import ../helpers/busy_week { play_busy_week }
import ../helpers/desk_calls { borrow, permit_of, return_as, run, transfer_as }
import ../helpers/scenes { pick, play_in_city }

with scenarios, test_tabs

fn log_time(tab: BrowserTab, seconds: Str) {
  tab.type("Travel time (s)", seconds)
  tab.click("Log the run")
}

fn rows(tab: BrowserTab) -> List<Text> {
  tab.texts(css("#runs :is(.written, td small)")).chunks(3).map(cells => cells.join("; "))
}

test "after a save, the form keeps everything but the time" {
  play_busy_week(staff => {
    tab = staff.cy.open_tab("/permits/3")
    expect tab.is_visible("No runs have been logged.") and tab.value("Day") == "2027-03-03"
    log_time(tab, "120")
    tab.type("Day", "2027-03-02")
    tab.type("On the street", "Plan A")
    tab.type("Period", "PM peak")
    tab.type("Direction", "Southbound")
    for _ in 0..2 {
      log_time(tab, "3600")
      expect tab.value("Travel time (s)") == "" and tab.count(css(".field-error")) == 0
    }

    expect rows(tab) == [
      "Plan A, PM peak, southbound, Mar 2, 2027; Logged Mar 3, 2027 by cy; 3600 s",
      "Plan A, PM peak, southbound, Mar 2, 2027; Logged Mar 3, 2027 by cy; 3600 s",
      "Sheet, AM peak, eastbound, Mar 3, 2027; Logged Mar 3, 2027 by cy; 120 s",
    ]
  })
}

test "at midnight, a day that was set stays, and one that wasn't follows today" {
  set_time_limit(2m)
  is_set = each(true, false)
  play_in_city(() => {
    ann = joined("ann")
    _ = ann.send(borrow(202, 1, 9))
    wait(68h + 55m)  // It's now 23:55 on March 3 in the city.
    tab = ann.open_tab("/permits/1")
    if is_set { tab.type("Day", "2027-03-02") }
    log_time(tab, "100")
    tab.type("Travel time (s)", "110")
    wait(10m)
    expect tab.value("Day") == if is_set { "2027-03-02" } else { "2027-03-04" }

    tab.click("Log the run")
    (first, second) = if is_set { (2, 2) } else { (3, 4) }
    expect rows(tab) == [
      "Sheet, AM peak, eastbound, Mar {second}, 2027; Logged Mar 4, 2027 by ann; 110 s",
      "Sheet, AM peak, eastbound, Mar {first}, 2027; Logged Mar 3, 2027 by ann; 100 s",
    ]
  })
}

type Step = set_first_day | set_today | log | next_day | lend_to_bo | leave

// Each run takes seconds in Chromium, so these are drawn from a few seeds.
test "a run is saved under the day that was last set, or else today" {
  set_time_limit(3m)
  var rng = random.new(u64(each(0..8)))
  take_steps([:set_today] + List.filled_by(10, _ => pick(edit rng, Step.all)))
}

test "a day that was set outlasts all but leaving, even if it was today" {
  set_time_limit(2m)
  setting: Step = each(:set_first_day, :set_today)
  take_steps([:next_day, setting, :log, :next_day, :log, :lend_to_bo, :log, :leave])
}

test "a day that has been set but not yet used outlasts a transfer" {
  set_time_limit(2m)
  take_steps([:set_today, :lend_to_bo])
}

fn take_steps(steps: [Step]) {
  play_in_city(() => {
    (ann, bo) = (joined("ann"), joined("bo"))
    tab = ann.open_tab("/permits/{ann.send(borrow(202, 1, 28))}")
    var today = 1, chosen: Int? = none
    for step in steps + [:log, :next_day, :log] {
      match step {
        :set_first_day | :set_today => {
          day = if step is :set_today { today } else { 1 }
          tab.type("Day", "{march(day)}")
          chosen = day
        }
        :log => {
          log_time(tab, "100")
          expect permit_of(ann, 1).runs.last()?.measured.day == march(chosen else today)
        }
        :next_day => {
          move_clock(24h)  // Waiting that long with a page open is slow.
          wait(2m)
          today += 1
        }
        :lend_to_bo => {
          transfer_as(ann, 1, "bo")
          expect becomes_true(1m, () => not tab.is_visible("Log the run"))
          transfer_as(bo, 1, "ann")
          expect becomes_true(1m, () => tab.is_visible("Log the run"))

          // If a field has gone from under her, the page drops typing until she picks another.
          tab.click("Travel time (s)")
        }
        :leave => {
          tab.click("Permits")
          tab.click("202 Market St & Birch Ave")
          chosen = none
        }
      }

      expect tab.value("Day") == "{march(chosen else today)}"
    }
  })
}

test "a time has to be 1 to 3,600 whole seconds, and a wrong day is told the right ones" {
  play_busy_week(staff => {
    tab = staff.cy.open_tab("/permits/3")
    for seconds in ["0", "90.5", "3601", ""] {
      log_time(tab, seconds)
      expect tab.count(css(".field-error")) == 1
    }

    tab.type("Day", "2027-03-01")
    log_time(tab, "90")
    expect tab.texts(css(".field-error")) == ["The day has to be from Mar 2 to Mar 3, 2027."]
    expect tab.value("Travel time (s)") == "90" and permit_of(staff.cy, 3).runs.is_empty()
  })
}

test "a run whose reply is lost is logged once" {
  play_busy_week(staff => {
    tab = staff.ann.open_tab("/permits/1")
    tab.set_network(:lost_reply(1))
    log_time(tab, "120")
    expect becomes_true(30s, () => tab.value("Travel time (s)") == "")
    expect permit_of(staff.ann, 1).runs.size == 1
  })
}

test "a strike asks first, and then everyone sees the run crossed out and signed" {
  play_busy_week(staff => {
    for seconds in [300, 110] { _ = staff.cy.send(run(3, 2, seconds, on: :a)) }
    (tab, bos) = (signed_in("admin").open_tab("/permits/3"), staff.bo.open_tab("/permits/3"))
    tab.click("Strike run 1")
    tab.click("Keep it")
    expect tab.count(css("del")) == 0
    tab.click("Strike run 1")
    tab.click("Strike it")
    expect becomes_true(5s, () => bos.is_visible("Struck Mar 3, 2027 by Supervisor"))
    expect bos.texts(css("del")) == ["Plan A, AM peak, eastbound, Mar 2, 2027", "300 s"]
    expect not bos.is_visible("Log the run") and not bos.is_visible("Strike run 2")
    expect tab.is_visible("Strike run 2") and not tab.is_visible("Strike run 1")

    return_as(staff.cy, 3)
    wait(5s)
    expect rows(tab).size == 2 and tab.count(css(".paper button")) == 0
  })
}

test "the last run fills the log, which is in pages, and its oldest run can still be reached" {
  set_time_limit(2m)
  play_busy_week(staff => {
    for seconds in 101..=599 { _ = staff.cy.send(run(3, 3, seconds)) }
    tab = staff.cy.open_tab("/permits/3")
    log_time(tab, "600")
    expect tab.is_visible("This log is full, with 500 runs.") and not tab.is_visible("Log the run")
    expect rows(tab).size == 25
    tab.click(css("#runs button", text: "20"))
    expect rows(tab).last()
      == "Sheet, AM peak, eastbound, Mar 3, 2027; Logged Mar 3, 2027 by cy; 101 s"
  })
}
