import test_tabs { css }
import server/scenarios { becomes_true, wait }
import ../helpers/accounts { joined }
import ../helpers/busy_week { play_busy_week }
import ../helpers/desk_calls { borrow, return_as }
import ../helpers/scenes { play_in_city }

with scenarios, test_tabs

test "the desk marks and counts the signals that are taken today" {
  play_busy_week(staff => {
    tab = staff.bo.open_tab("/")
    expect tab.has_text(css("hgroup"), "Wednesday, March 3, 2027")

    // Bo is waiting to borrow 302, which Ann still holds.
    expect tab.texts(css(".signal.borrowed")) == ["202", "204"]
    expect tab.texts(css(".signal.held")).join(" ") == "102 104 201 203 205 301 302 303 305 401"
    expect tab.texts(css(".stats dd")) == ["2", "10", "7"]

    return_as(staff.ann, 1)
    expect becomes_true(5s, () => tab.texts(css(".signal.borrowed")) == ["204", "302"])
  })
}

test "the desk lists all of my open loans, and the others' that are out or waiting" {
  play_busy_week(staff => {
    bos = staff.bo.open_tab("/")
    expect bos.texts(css("#mine .badge")) == ["Waiting", "Booked"]
    expect bos.texts(css("#mine small")) == [
      "Green shares to 50 / 50",
      "bo · Mar 3 – Mar 5, 2027",
      "Cycle to 130 s",
      "bo · Mar 15 – Mar 19, 2027",
    ]
    expect staff.cy.open_tab("/").texts(css("#others a"))
      == ["202 Market St & Birch Ave", "302 Union St & Birch Ave"]
  })
}

test "a waiting loan is listed, but only marks the signals that nobody has yet" {
  play_in_city(() => {
    (ann, bo, cy) = (joined("ann"), joined("bo"), joined("cy"))
    _ = ann.send(borrow(202, 1, 1))
    for (signal, first, last) in [(302, 2, 2), (201, 3, 5), (402, 8, 9)] {
      _ = bo.send(borrow(signal, first, last))
    }

    wait(48h)
    tab = cy.open_tab("/")
    expect tab.texts(css("#others a")) == ["202 Market St & Birch Ave", "201 Market St & Alder Ave"]
    expect tab.texts(css("#others .badge")) == ["Overdue", "Waiting"]
    expect tab.texts(css(".signal.borrowed")) == ["202"]
    expect tab.texts(css(".signal.held")) == ["101", "102", "201", "203", "301", "302"]
  })
}

test "with no loans, every signal is free" {
  play_in_city(() => {
    tab = joined("ann").open_tab("/")
    expect tab.texts(css(".stats dd")) == ["0", "0", "19"]
    expect tab.is_visible("You have nothing booked.")
  })
}
