import ./examples { drilled }

// Where the sine is a simple fraction, it's exact.
expect [-9000, -3000, 0, 3000, 9000].map(dip => rise_of(dip))
  == [-billion, -billion / 2, 0, billion / 2, billion]

expect rise_of(-6000) == -866_025_404
expect rise_of(4500) == 707_106_781
expect rise_of(-1) == -174_533

// The sine to 18 places, from its power series in whole numbers. It shares no float, constant or
// library function with rise_of, and only its last two places are in doubt.
fn series_sine(dip: Dip) -> i128 {
  one: i128 = 1_000_000_000_000_000_000
  pi: i128 = 3_141_592_653_589_793_238
  angle = pi * dip / 18_000
  var sine: i128 = 0, term = angle, power = 1
  while term != 0 {
    sine += term
    term = -term * angle / one * angle / one / ((power + 1) * (power + 2))
    power += 2
  }

  sine
}

test "at every dip, the rise is the sine to the nearest billionth" {
  for dip in -9000..=9000 {
    error = i128(rise_of(dip)) * 1_000_000_000 - series_sine(dip)
    expect -500_000_000 < error < 500_000_000
  }
}

test "a steeper hole never rises less, and down mirrors up" {
  for dip in 1..=9000 {
    expect rise_of(dip) > rise_of(dip - 1) and rise_of(-dip) == -rise_of(dip)
  }
}

// Returns where each leg ends, and its rise in halves of a millimeter.
fn bends(hole: Hole) -> List<(Int, Int)> {
  legs(hole).map(leg => (Int(leg.to), 2 * leg.rise / billion))
}

expect bends(drilled(0, -9000, 10)) == [(10, -2)]

// A dip changes halfway between surveys, in whichever order they're given.
expect bends(drilled(0, -9000, 20, [(12, 0), (4, -3000)])) == [(2, -2), (8, -1), (20, 0)]

// The millimeter from 2 to 3 is as near to 0 as to 5, so it has the shallower dip.
expect bends(drilled(0, -9000, 10, [(5, 0)])) == [(3, -2), (10, 0)]

// So a survey at the end, a millimeter below another, gives its dip to no core.
expect bends(drilled(0, -9000, 1, [(1, 0)])) == [(1, -2), (1, 0)]

// At one depth, the later survey counts, and any at the collar replaces the hole's own dip.
expect bends(drilled(0, -9000, 10, [(0, 0), (8, 0), (0, -3000), (8, 3000)])) == [(4, -1), (10, 1)]

test "each leg starts at exactly the elevation where the one before it ended" {
  expect legs(drilled(0, -6000, 10, [(2, 4500), (6, -1)])).map(leg => Int(leg.start))
    == [0, -866_025_404, -866_025_404 + 3 * 707_106_781]
}
