// Where a loan is in its life.

pub table Stage | label: Str | is_open: Bool {
  booked        | "Booked"   | true
  waiting       | "Waiting"  | true  // Its first day has come, but an earlier loan still has its signals.
  running       | "Running"  | true
  overdue       | "Overdue"  | true
  kept          | "Kept"     | false
  restored      | "Restored" | false
  canceled      | "Canceled" | false
}
