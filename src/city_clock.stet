import time { Date }
import tzdata

// Everyone's loans go by the city's calendar, wherever their browser is.
const time_zone = "America/Chicago"

pub fn day_at(now: Moment) -> Date {
  city = tzdata.load(time_zone) else panic("the city's time zone is unknown")
  city.to_local(now).date
}
