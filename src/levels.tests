// Where the sine is a simple fraction, it's exact.
expect [-9000, -3000, 0, 3000, 9000].map(dip => rise_of(dip))
  == [-billion, -billion / 2, 0, billion / 2, billion]

expect rise_of(-6000) == -866_025_404
expect rise_of(4500) == 707_106_781
expect rise_of(-1) == -174_533

// The sine to 18 places, from its power series in whole numbers. It shares no float, constant or
// library function with rise_of, and only its last two places are in doubt.
fn series_sine(dip: Dip) -> i128 {
  one: i128 = 1_000_000_000_000_000_000
  pi: i128 = 3_141_592_653_589_793_238
  angle = pi * dip / 18_000
  var sine: i128 = 0, term = angle, power = 1
  while term != 0 {
    sine += term
    term = -term * angle / one * angle / one / ((power + 1) * (power + 2))
    power += 2
  }

  sine
}

test "at every dip, the rise is the sine to the nearest billionth" {
  for dip in -9000..=9000 {
    error = i128(rise_of(dip)) * 1_000_000_000 - series_sine(dip)
    expect -500_000_000 < error < 500_000_000
  }
}

test "a steeper hole never rises less, and down mirrors up" {
  for dip in 1..=9000 {
    expect rise_of(dip) > rise_of(dip - 1) and rise_of(-dip) == -rise_of(dip)
  }
}

// Returns each level's floor, and the depth at which the hole leaves it.
fn cuts(collar: i32, dip: Dip, length: Depth, pit: Pit) -> List<(Int, Int)> {
  var found = List<(Int, Int)>(), depth: Depth = 0
  while depth < length {
    crossing = crossing_from(Course { collar, rise: rise_of(dip) }, depth, length, pit)
    found.push((crossing.floor, crossing.to))
    depth = crossing.to
  }

  found
}

const tens = Pit { height: 10_000 }

expect cuts(5000, -9000, 20_000, tens) == [(0, 5000), (-10_000, 15_000), (-20_000, 20_000)]

expect cuts(5000, -9000, 20_000, Pit { ..tens, datum: 102_000 })
  == [(2000, 3000), (-8000, 13_000), (-18_000, 20_000)]

// 10 m down at 60 degrees is 11.547 m along the hole, and 20 m down is 23.094 m.
expect cuts(30_000, -6000, 25_000, tens) == [(20_000, 11_547), (10_000, 23_094), (0, 25_000)]

// From a collar that's on a floor, a hole that's level or rising is in the level above.
expect cuts(30_000, 0, 25_000, tens) == [(30_000, 25_000)]
expect cuts(30_000, 3000, 25_000, tens) == [(30_000, 20_000), (40_000, 25_000)]

test "the largest numbers don't overflow" {
  pit = Pit { height: each(10_000_000, 0x7fff_ffff), datum: each(i32.min_value(), i32.max_value()) }
  found = cuts(each(i32.min_value(), i32.max_value()), each(-9000, -1, 1, 9000), 0xff_ffff, pit)
  expect 1 <= found.size <= 3
}
