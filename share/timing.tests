fn greens(cycle: Cycle, shares: Shares) -> List<Int> {
  Timing { cycle, shares }.splits().map(split => split.green)
}

test "the main street gets the seconds that rounding leaves" {
  // Two phases leave 79 seconds of green, and 40% of that is 31.6.
  expect greens(90, Shares { main: 60, cross: 40 }) == [48, 31]

  // Three leave 95, of which 15% is 14.25 and 30% is 28.5.
  expect greens(110, Shares { main: 55, turn: 15, cross: 30 }) == [14, 53, 28]
}

test "the smallest share of the shortest cycle is six seconds" {
  expect greens(60, Shares { main: 70, turn: 15, cross: 15 }) == [6, 33, 6]
}
