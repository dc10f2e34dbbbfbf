// Where a loan is in its life.

pub table Stage | label: Str {
  booked        | "Booked"
  waiting       | "Waiting"  // Its first day has come, but an earlier loan still has its signals.
  lapsed        | "Lapsed"   // All of its days went by while it waited.
  running       | "Running"
  overdue       | "Overdue"
  kept          | "Kept"
  restored      | "Restored"
  canceled      | "Canceled"
}
