// A permit's plans go by letters. A is the timing that was booked.

pub table Letter | label: Str {
  a              | "Plan A"
  b              | "Plan B"
  c              | "Plan C"
  d              | "Plan D"
  e              | "Plan E"
}
