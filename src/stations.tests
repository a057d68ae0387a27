import ./examples { drilled }

// Returns each station as (depth, elevation, if_straight).
fn traced(hole: Hole) -> List<(Int, Int, Int)> {
  of_hole(hole).map(station => (Int(station.depth), station.elevation, station.if_straight))
}

// A half goes to the higher elevation, on either side of 0 and whichever way the hole goes.
expect traced(drilled(5, -3000, 1)) == [(0, 5, 5), (1, 5, 5)]
expect traced(drilled(-5, -3000, 1)) == [(0, -5, -5), (1, -5, -5)]
expect traced(drilled(-5, 3000, 1)) == [(0, -5, -5), (1, -4, -4)]

// No depth is listed twice, and a survey at the collar doesn't change the straight hole.
expect traced(drilled(0, -9000, 10, [(10, 0), (0, 0), (10, -3000), (0, 9000), (9, 9000)]))
  == [(0, 0, 0), (9, 9, -9), (10, 10, -10)]

expect traced(drilled(i32.min_value(), -9000, 0xff_ffff, [(0, 9000)]))[1]
  == (0xff_ffff, -0x8000_0000 + 0xff_ffff, -0x8000_0000 - 0xff_ffff)
