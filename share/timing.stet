// How a signal divides its time.

pub type Cycle = Int where 60 <= it <= 150, "Choose a cycle of 60 to 150 seconds."

// A percentage of the cycle's green time, which is what's left after the yellows and all-reds.
pub type Share = Int where 15 <= it <= 85, "Give each phase from 15% to 85%."

// `turn` is the main street's left-turn arrow, which only some signals have.
pub data Shares { main: Share, turn: Share? = none, cross: Share }
  where main + (turn else 0) + cross == 100, "The green shares have to add up to 100%."

pub data Timing { cycle: Cycle, shares: Shares }
