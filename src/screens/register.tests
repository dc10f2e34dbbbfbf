import test_tabs { BrowserTab, css }
import server/scenarios { wait }
import ../helpers/accounts { joined }
import ../helpers/busy_week { play_busy_week }
import ../helpers/desk_calls { borrow, cancel_as, return_as }
import ../helpers/scenes { play_in_city }
import ../main { play }
import ../sample_city

with scenarios, test_tabs

test "the register lists every permit, newest first" {
  play_busy_week(staff => {
    tab = staff.ann.open_tab("/permits")
    expect tab.texts(css("tbody td")).chunks(6).map(cells => cells.join("; ")) == [
      "6; 304 Mill Rd & Alder Ave; Green shares to 50 / 50; ann; Mar 8 – Mar 12, 2027; Canceled",
      "5; Eastgate group; Cycle to 120 s; cy; Mar 1, 2027; Kept",
      "4; Harbor group; Cycle to 130 s; bo; Mar 15 – Mar 19, 2027; Booked",
      "3; 204 Market St & Depot Ave; Green shares to 50 / 50; cy; Mar 2 – Mar 9, 2027; Running",
      "2; 302 Union St & Birch Ave; Green shares to 50 / 50; bo; Mar 3 – Mar 5, 2027; Waiting",
      "1; 202 Market St & Birch Ave; Green shares to 50 / 50; ann; Mar 1 – Mar 2, 2027; Overdue",
    ]
  })
}

test "each screen says so when there's nothing in it yet" {
  play(() => {
    tab = joined("ann").open_tab("/permits")
    expect tab.has_text(css("main"), "No permit has been issued yet.")
    tab.visit(each("/signals", "/schedule"))
    expect tab.is_visible("The catalog is empty")
  })
}

// Returns the numbers of the permits that are then listed.
fn search(tab: BrowserTab, words: Str) -> List<Int> {
  tab.type(css("input[type=search]"), words)
  wait(1s)
  tab.texts(css("tbody tr:has(.row-link) td:first-child")).filter_map(cell => cell.to_int())
}

test "a search finds a signal's permits, and a permit by its printed number" {
  play_in_city(() => {
    ann = joined("ann")
    return_as(ann, ann.send(borrow(404, 1, 1, :cycle(120))), kept: :a)
    _ = (ann.send(borrow(402, 3, 4)), ann.send(borrow(202, 3, 4)))
    tab = ann.open_tab("/permits")
    expect ["401", "402", "202", "205", "0002", "Eastgate"].map(words => search(tab, words))
      == [[1], [2, 1], [3], [], [2], [1]]
    expect ["404", "No. 0002", "402 ann", "002", "0202"].map(words => search(tab, words))
      == [[1], [2], [2], [], []]

    // The register isn't said to be empty, and its rows come back.
    expect search(tab, "205") == [] and tab.is_visible("No results")
    tab.click("Clear filters")
    expect tab.count(css("tbody .row-link")) == 3
  })
}

// The busy week's permits, and then those that the next test adds.
table borrowed_by(permit: Int) -> [Int] {
  1    => [202]
  2    => [302]
  3    => [204]
  4    => [101, 102, 103, 104, 105]
  5    => [401, 402, 403, 404]
  6    => [304]
  7    => [301, 302, 303, 304, 305]
  8    => [402]
  else => [305]
}

test "each signal's number finds just the permits that borrowed it, and the one with that number" {
  set_time_limit(3m)
  play_busy_week(staff => {
    _ = staff.cy.send(borrow(303, 22, 23, :cycle(101)))
    return_as(staff.cy, staff.cy.send(borrow(402, 3, 3)))
    for _ in 9..=202 { cancel_as(staff.cy, staff.cy.send(borrow(305, 30, 30))) }

    tab = staff.ann.open_tab("/permits")
    for signal in sample_city.signals() {
      var wanted = List<Int>()
      for permit in reverse 1..=202 {
        if borrowed_by(permit).has(signal.number) or permit == signal.number { wanted.push(permit) }
      }

      wanted.truncate(25)  // That's the first page.
      expect search(tab, "{signal.number}") == wanted
    }

    expect search(tab, " 202 ") == [202, 1]
    expect ["0001", "0010", "0101", "0202", "No. 0007", "0203"].map(words => search(tab, words))
      == [[1], [10], [101], [202], [7], []]
  })
}

test "any other search finds the rows whose text has its words" {
  play_busy_week(staff => {
    tab = staff.ann.open_tab("/permits")
    expect search(tab, "2027") == [6, 5, 4, 3, 2, 1] and search(tab, "") == [6, 5, 4, 3, 2, 1]
    expect ["4", "120", "bo", "birch", "kept", "mar 15", "202 bo"].map(words => search(tab, words))
      == [[6, 4, 3], [5], [4, 2], [2, 1], [5], [4], [4, 2]]
    for words in ["000", "001", "402 cy", "no", "999"] { expect search(tab, words) == [] }
  })
}
