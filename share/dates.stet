// The days that a loan is for.
import time { Date }
import zone

pub const max_loan_days = 28
pub const max_days_ahead = 365

// Both days are included.
pub data Dates { first: Date, last: Date }
  where first <= last, "The last day can't be before the first."

pub fn Dates.between(first: Date, last: Date) -> Dates? {
  if first <= last { Dates { first, last } } else { none }
}

pub fn days_from(start: Date, end: Date) -> Int { end.day_number() - start.day_number() }

pub fn later_of(one: Date, other: Date) -> Date {
  if one < other { other } else { one }
}

pub fn Dates.day_count(self) -> Int { days_from(@first, @last) + 1 }

pub fn Dates.has(self, day: Date) -> Bool { @first <= day <= @last }

pub fn Dates.overlaps(self, other: Dates) -> Bool { @first <= other.last and other.first <= @last }

pub fn Dates.later_by(self, days: Int) -> Dates? {
  claim if result is some(later) {
    days_from(@first, later.first) == days and later.day_count() == @day_count()
  }

  Dates.between(try @first.plus_days(days), try @last.plus_days(days))
}

// Moves the last day to `day`, if that's later.
pub fn Dates.stretched_to(self, day: Date) -> Dates {
  Dates { first: @first, last: if @last < day { day } else { @last } }
}

// The days that are in both.
pub fn Dates.within(self, other: Dates) -> Dates? {
  first = if @first < other.first { other.first } else { @first }
  last = if @last < other.last { @last } else { other.last }
  Dates.between(first, last)
}

// A run of days that starts on a Monday, `weeks` after the one in `day`'s own week.
pub fn Dates.from_monday(day: Date, weeks: Int, day_count: Int) -> Dates {
  first = day.monday().day_number() + weeks * 7
  Dates { first: Date.from_day_number(first), last: Date.from_day_number(first + day_count - 1) }
}

// The server's refusals name dates too, so both sides write them with these.
pub fn day_label(day: Date) -> Text { zone.format("%b %-d, %Y", day.start_of_day()) }

pub fn Dates.label(self, dash: Str = "–") -> Text {
  if @first == @last { return day_label(@first) }
  if @first.year != @last.year { return "{day_label(@first)} {dash} {day_label(@last)}" }
  "{zone.format("%b %-d", @first.start_of_day())} {dash} {day_label(@last)}"
}
