import ./examples { drilled }

// Returns each level's floor, and the depth at which the hole leaves it.
fn cuts(collar: i32, dip: i16, length: Depth, pit: Pit) -> List<(Int, Int)> {
  var found = List<(Int, Int)>(), depth: Depth = 0
  leg = courses.legs(drilled(collar, dip, length))[0]
  while depth < length {
    crossing = crossing_from(leg, depth, pit)
    found.push((crossing.floor, crossing.to))
    depth = crossing.to
  }

  found
}

const tens = Pit { height: 10_000 }

expect cuts(5000, -9000, 20_000, tens) == [(0, 5000), (-10_000, 15_000), (-20_000, 20_000)]

expect cuts(5000, -9000, 20_000, Pit { ..tens, datum: 102_000 })
  == [(2000, 3000), (-8000, 13_000), (-18_000, 20_000)]

// 10 m down at 60 degrees is 11.547 m along the hole, and 20 m down is 23.094 m.
expect cuts(30_000, -6000, 25_000, tens) == [(20_000, 11_547), (10_000, 23_094), (0, 25_000)]

// From a collar that's on a floor, a hole that's level or rising is in the level above.
expect cuts(30_000, 0, 25_000, tens) == [(30_000, 25_000)]
expect cuts(30_000, 3000, 25_000, tens) == [(30_000, 20_000), (40_000, 25_000)]

test "the largest numbers don't overflow" {
  pit = Pit { height: each(10_000_000, 0x7fff_ffff), datum: each(i32.min_value(), i32.max_value()) }
  found = cuts(each(i32.min_value(), i32.max_value()), each(-9000, -1, 1, 9000), 0xff_ffff, pit)
  expect 1 <= found.size <= 3
}
