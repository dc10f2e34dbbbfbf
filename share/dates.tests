// A scene starts on Monday, March 1, 2027. A day past 31 runs on into the later months.
pub fn march(day: Int) -> Date {
  Date { year: 2027, month: 3, day: 1 }.plus_days(day - 1) else panic("that's too far off")
}

pub fn in_march(first: Int, last: Int) -> Dates { Dates { first: march(first), last: march(last) } }

test "dates include both of their ends" {
  expect in_march(8, 12).day_count() == 5
  expect in_march(8, 12).overlaps(in_march(12, 14))
  expect not in_march(8, 12).overlaps(in_march(13, 14))
}

test "a label gives each year once" {
  expect in_march(8, 8).label() == "Mar 8, 2027"
  expect in_march(29, 33).label() == "Mar 29 – Apr 2, 2027"
  expect in_march(305, 308).label() == "Dec 30, 2027 – Jan 2, 2028"
}
