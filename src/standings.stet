// Where a loan stood when the desk last made a transfer.
//
// When a loan began, and whether it lapsed, is worked out from the loans that it conflicts with.
// That depends on whose they are, which a transfer changes. So each transfer first writes these
// down, and only the days since are worked out.
import time { Date }
import server/store

pub type Standing =
  | out_since(Date)   // It has had its signals from that day on.
  | not_before(Date)  // It was waiting or lapsed on that day.

pub type Standings = store.Table<Int, Standing>  // by permit
