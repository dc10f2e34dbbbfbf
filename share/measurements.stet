// What a travel time run measures.
import time { Date }
import ./plans { Letter }

// This is for each permit, and counts its struck runs too.
pub const max_runs = 500

pub table Period | label: Str {
  am_peak        | "AM peak"
  midday         | "Midday"
  pm_peak        | "PM peak"
}

pub table Direction | label: Str {
  eastbound         | "Eastbound"
  westbound         | "Westbound"
  northbound        | "Northbound"
  southbound        | "Southbound"
}

pub type Seconds = Int where 1 <= it <= 3_600, "Enter a time of 1 to 3,600 whole seconds."

pub data Measurement {
  day: Date,
  plan: Letter?,  // This is none if the sheet's timing was on the street.
  period: Period,
  direction: Direction,
  seconds: Seconds,
}
