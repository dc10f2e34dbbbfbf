// How a signal divides its time.

pub type Cycle = Int where 60 <= it <= 150, "Choose a cycle of 60 to 150 seconds."

// A percentage of the cycle's green time, which is what's left after the yellows and all-reds.
pub type Share = Int where 15 <= it <= 85, "Give each phase from 15% to 85%."

// `turn` is the main street's left-turn arrow, which only some signals have.
pub data Shares { main: Share, turn: Share? = none, cross: Share }
  where main + (turn else 0) + cross == 100, "The green shares have to add up to 100%."

pub data Timing { cycle: Cycle, shares: Shares }

// ## Trials

// What a trial changes.
pub type Change = shares(Shares) | cycle(Cycle)

pub table ChangeKind | label: Str {
  shares             | "Green shares"
  cycle              | "Cycle length"
}

pub fn Change.kind(self) -> ChangeKind {
  match self {
    :shares(_) => :shares
    :cycle(_) => :cycle
  }
}

pub fn Timing.after(self, change: Change) -> Timing {
  // A trial changes what it names, and nothing else.
  claim if change is :shares(shares) { result.shares == shares and result.cycle == @cycle }
  claim if change is :cycle(cycle) { result.cycle == cycle and result.shares == @shares }

  match change {
    :shares(shares) => Timing { ..self, shares }
    :cycle(cycle) => Timing { ..self, cycle }
  }
}

// ## Seconds

// The phases in the order that they run, with the seconds of yellow and all-red that end each.
pub table Phase | yellow: Int | all_red: Int {
  turn          | 3           | 1
  main          | 4           | 2
  cross         | 3           | 2
}

// One phase's part of a cycle. `green` is in seconds.
pub data Split { key phase: Phase, share: Share, green: Int }

pub fn Split.seconds(self) -> Int { @green + @phase.clearance() }

fn Phase.clearance(self) -> Int { @yellow + @all_red }

// A controller counts whole seconds, so the main street gets what rounding the others down leaves.
pub fn Timing.splits(self) -> List<Split> {
  claim result.sum(split => split.seconds()) == @cycle
  claim every split in result { split.green >= 6 }

  turn_clearance = if @shares.turn is none { 0 } else { Phase.turn.clearance() }
  green_time = @cycle - turn_clearance - Phase.main.clearance() - Phase.cross.clearance()
  turn_green = green_time * (@shares.turn else 0) / 100
  cross_green = green_time * @shares.cross / 100

  main = Split { phase: :main, share: @shares.main, green: green_time - turn_green - cross_green }
  cross = Split { phase: :cross, share: @shares.cross, green: cross_green }
  turn_share = @shares.turn else return [main, cross]
  [Split { phase: :turn, share: turn_share, green: turn_green }, main, cross]
}
