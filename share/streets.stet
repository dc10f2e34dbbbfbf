// The city's signals, and how they lie next to each other.
import json { Json }
import ./timing { Timing }

// A place on the street grid, in blocks from its northwest corner.
pub data Corner { east: u8, south: u8 }

// How long after its group's cycle a signal's own begins, as a percentage of the cycle.
pub type Offset = Int where 0 <= it < 100

// A main street runs east and west.
pub data Signal {
  key number: Int,
  main_street: Text,
  cross_street: Text,
  corner: Corner,
  group: Text,  // The signals of a coordinated group share one cycle length.
  offset: Offset,
  timing: Timing,
  revised_under: Int? = none,  // The permit of the last trial that was kept here.
}

// All staff may read the whole row, so the page gets it as it's saved.
pub Signal is Json

pub fn Signal.name(self) -> Text { "{@main_street} & {@cross_street}" }

// Whether `other` is the next light along either street.
pub fn Signal.is_next_to(self, other: Signal) -> Bool {
  spec along_main = @corner.south == other.corner.south
    and (@corner.east == other.corner.east + 1 or @corner.east + 1 == other.corner.east)
  spec along_cross = @corner.east == other.corner.east
    and (@corner.south == other.corner.south + 1 or @corner.south + 1 == other.corner.south)
  claim result == (along_main or along_cross)

  blocks_east = Int(other.corner.east) - @corner.east
  blocks_south = Int(other.corner.south) - @corner.south
  blocks_east.abs() + blocks_south.abs() == 1
}
