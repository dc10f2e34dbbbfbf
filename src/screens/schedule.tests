import test_tabs { BrowserTab, css }
import server/scenarios
import ../helpers/busy_week { play_busy_week }
import ../helpers/desk_calls { borrow }

with scenarios, test_tabs

// Measures the first and last columns that each of a signal's bars covers, counting from 1.
fn bars(tab: BrowserTab, signal: Int, use: Str) -> List<(Int, Int)> {
  track = tab.bounding_box(css("#line-{signal} .track"))
  tab.bounding_boxes(css("#line-{signal} .bar.{use}")).map(bar => {
    edges = [bar.x, bar.x + bar.width].map(x => ((x - track.x) * 28.0 / track.width).round())
    (edges[0].to_int_clamped(-99, 99) + 1, edges[1].to_int_clamped(-99, 99))
  })
}

test "each open loan's bar covers its days, and an overdue one's runs through today" {
  play_busy_week(staff => {
    tab = staff.ann.open_tab("/schedule")
    expect tab.is_visible("Mar 1 – Mar 28, 2027")
    expect tab.texts(css("time[aria-current]")) == ["3", "3", "3", "3"]
    expect bars(tab, 202, "borrowed") == [(1, 3)]
    expect bars(tab, 203, "held") == [(1, 3), (2, 9)]
    expect tab.texts(css("#line-203 .bar")) == ["ann", "cy"]
    expect bars(tab, 105, "borrowed") == [(15, 19)]
    expect tab.count(css("#line-304 .bar")) == 0
  })
}

test "a loan is cut off at the edges of the weeks that are shown" {
  play_busy_week(staff => {
    _ = staff.ann.send(borrow(403, 12, 30))
    tab = staff.ann.open_tab("/schedule")
    expect bars(tab, 403, "borrowed") == [(12, 28)] and tab.is_disabled("Earlier")
    tab.click("Later")
    expect tab.is_visible("Mar 15 – Apr 11, 2027")
    expect bars(tab, 403, "borrowed") == [(1, 16)]
    expect tab.count(css("#line-202 .bar")) == 0
  })
}
