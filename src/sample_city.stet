// A made-up downtown, with four coordinated groups. A park takes the place of one corner.
//
//                  Alder  Birch  Cedar  Depot  Elm
//     Harbor Blvd   101    102    103    104   105
//     Market St     201    202    203    204   205
//     Union St      301    302    303    401   402
//     Mill Rd       304    305    park   403   404
import ../share/streets { Corner, Signal }
import ../share/timing { Cycle, Shares, Timing }

const main_streets: [Str] = ["Harbor Blvd", "Market St", "Union St", "Mill Rd"]
const cross_streets: [Str] = ["Alder Ave", "Birch Ave", "Cedar Ave", "Depot Ave", "Elm Ave"]

table Group | label: Str | cycle: Cycle {
  harbor    | "Harbor"   | 110
  market    | "Market"   | 90
  old_town  | "Old Town" | 70
  eastgate  | "Eastgate" | 100
}

pub fn signals() -> List<Signal> {
  [
    signal(101, (0, 0), :harbor, 0, Shares { main: 55, turn: 15, cross: 30 }),
    signal(102, (1, 0), :harbor, 17, Shares { main: 70, cross: 30 }),
    signal(103, (2, 0), :harbor, 35, Shares { main: 48, turn: 18, cross: 34 }),
    signal(104, (3, 0), :harbor, 52, Shares { main: 72, cross: 28 }),
    signal(105, (4, 0), :harbor, 70, Shares { main: 50, turn: 20, cross: 30 }),
    signal(201, (0, 1), :market, 0, Shares { main: 62, cross: 38 }),
    signal(202, (1, 1), :market, 24, Shares { main: 60, cross: 40 }),
    signal(203, (2, 1), :market, 47, Shares { main: 45, turn: 17, cross: 38 }),
    signal(204, (3, 1), :market, 71, Shares { main: 65, cross: 35 }),
    signal(205, (4, 1), :market, 94, Shares { main: 58, cross: 42 }),
    signal(301, (0, 2), :old_town, 0, Shares { main: 54, cross: 46 }),
    signal(302, (1, 2), :old_town, 50, Shares { main: 52, cross: 48 }),
    signal(303, (2, 2), :old_town, 0, Shares { main: 45, cross: 55 }),
    signal(304, (0, 3), :old_town, 50, Shares { main: 56, cross: 44 }),
    signal(305, (1, 3), :old_town, 0, Shares { main: 48, cross: 52 }),
    signal(401, (3, 2), :eastgate, 0, Shares { main: 44, turn: 20, cross: 36 }),
    signal(402, (4, 2), :eastgate, 22, Shares { main: 57, cross: 43 }),
    signal(403, (3, 3), :eastgate, 30, Shares { main: 40, cross: 60 }),
    signal(404, (4, 3), :eastgate, 52, Shares { main: 42, turn: 22, cross: 36 }),
  ]
}

fn signal(
  number: Int,
  place: (u8, u8),
  group: Group,
  offset: streets.Offset,
  shares: Shares,
) -> Signal {
  (east, south) = place
  Signal {
    number,
    main_street: main_streets[south],
    cross_street: cross_streets[east],
    corner: Corner { east, south },
    group: group.label,
    offset,
    timing: Timing { cycle: group.cycle, shares },
  }
}
