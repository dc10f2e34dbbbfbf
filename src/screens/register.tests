import test_tabs { BrowserTab, css }
import server/scenarios { wait }
import ../account { joined }
import ../busy_week { play_busy_week }
import ../catalog { play_in_city }
import ../counter { return_as }
import ../main { play }
import ../requests { borrow }

with scenarios, test_tabs

test "the register lists every permit, newest first" {
  play_busy_week(staff => {
    tab = staff.ann.open_tab("/permits")
    expect tab.texts(css("tbody td")).chunks(6).map(cells => cells.join("; ")) == [
      "6; 304 Mill Rd & Alder Ave; Green shares to 50 / 50; ann; Mar 8 – Mar 12, 2027; Canceled",
      "5; Eastgate group; Cycle to 120 s; cy; Mar 1, 2027; Kept",
      "4; Harbor group; Cycle to 130 s; bo; Mar 15 – Mar 19, 2027; Booked",
      "3; 204 Market St & Depot Ave; Green shares to 50 / 50; cy; Mar 2 – Mar 9, 2027; Running",
      "2; 302 Union St & Birch Ave; Green shares to 50 / 50; bo; Mar 3 – Mar 5, 2027; Waiting",
      "1; 202 Market St & Birch Ave; Green shares to 50 / 50; ann; Mar 1 – Mar 2, 2027; Overdue",
    ]
  })
}

test "each screen says so when there's nothing in it yet" {
  play(() => {
    tab = joined("ann").open_tab("/permits")
    expect tab.has_text(css("main"), "No permit has been issued yet.")
    tab.visit(each("/signals", "/schedule"))
    expect tab.is_visible("The catalog is empty")
  })
}

// Returns the numbers of the permits that are then listed.
fn search(tab: BrowserTab, words: Str) -> List<Int> {
  tab.type(css("input[type=search]"), words)
  wait(1s)
  tab.texts(css("tbody tr:has(.row-link) td:first-child")).filter_map(cell => cell.to_int())
}

test "a search finds a signal's permits, and a permit by its printed number" {
  play_in_city(() => {
    ann = joined("ann")
    return_as(ann, ann.send(borrow(404, 1, 1, :cycle(120))), kept: :a)
    _ = (ann.send(borrow(402, 3, 4)), ann.send(borrow(202, 3, 4)))
    tab = ann.open_tab("/permits")
    expect ["401", "402", "202", "205", "0002", "Eastgate"].map(words => search(tab, words))
      == [[1], [2, 1], [3], [], [2], [1]]
  })
}
