import ./examples { drilled }
import ./raw

// Cuts a vertical hole of 10 mm that lies in one level. A sample is (from, to, copper, round).
fn copper_along(samples: [(Depth, Depth, i32, u16)]) -> List<(Int, Copper)> {
  stored =
    samples.map(((from, to, copper, round)) => raw.Sample { from, to, copper, limit: 20, round })
  hole = drilled(10, -9000, 10, samples: stored)
  cut(hole, Pit { height: 10 }).map(piece => (Int(piece.to), piece.copper))
}

expect copper_along([]) == [(10, :untested)]

test "a retest replaces a result only over its own depths, in whichever order they're listed" {
  expected: List<(Int, Copper)> = [(3, :measured(500)), (5, :measured(800)), (10, :measured(500))]
  expect copper_along([(0, 10, 500, 1), (3, 5, 800, 2)]) == expected
  expect copper_along([(3, 5, 800, 2), (0, 10, 500, 1)]) == expected
}

test "a retest that's below the limit is a result" {
  expect copper_along([(0, 10, 500, 1), (0, 4, -3, 2)])
    == [(4, :below_limit(20)), (10, :measured(500))]
}

test "a retest with no result erases nothing" {
  expect copper_along([(0, 6, 500, 0), (4, 10, -1, 65_535)]) == [(6, :measured(500)), (10, :lost)]
  expect copper_along([(0, 6, 500, 0), (4, 10, -2, 65_535)])
    == [(6, :measured(500)), (10, :untested)]
}

test "rocks, samples and levels each cut the hole" {
  rocks: List<raw.Rock> = [
    raw.Rock { from: 0, to: 10, name: copy "first".bytes },
    raw.Rock { from: 3, to: 6, name: copy "relogged".bytes },
  ]
  sample = raw.Sample { from: 1, to: 12, copper: 7, limit: 0, round: 1 }
  hole = drilled(4, -3000, 12, rocks: rocks, samples: [sample])
  expect cut(hole, Pit { height: 10 }) == [
    Piece { from: 0, to: 1, floor: 0, rock: 0, sample: none, copper: :untested },
    Piece { from: 1, to: 3, floor: 0, rock: 0, sample: 0, copper: :measured(7) },
    Piece { from: 3, to: 6, floor: 0, rock: 1, sample: 0, copper: :measured(7) },
    Piece { from: 6, to: 8, floor: 0, rock: 0, sample: 0, copper: :measured(7) },
    Piece { from: 8, to: 10, floor: -10, rock: 0, sample: 0, copper: :measured(7) },
    Piece { from: 10, to: 12, floor: -10, rock: none, sample: 0, copper: :measured(7) },
  ]
}

// Returns each piece's end and floor, in levels of 10 mm. A survey is (depth, dip).
fn floors_along(collar: i32, length: Depth, surveys: [(Depth, i16)]) -> List<(Int, Int)> {
  hole = drilled(collar, -9000, length, surveys)
  cut(hole, Pit { height: 10 }).map(piece => (Int(piece.to), piece.floor))
}

// A change of dip alone starts no new piece, and nor does one at a floor start two.
expect floors_along(10, 20, [(8, -3000), (12, 0)]) == [(20, 0)]
expect floors_along(10, 40, [(20, -3000)]) == [(10, 0), (30, -10), (40, -20)]

// A hole may leave a level and come back.
expect floors_along(2, 12, [(10, 9000)]) == [(2, 0), (8, -10), (12, 0)]

// One that only touches a floor stays above it, and so does one that runs along it.
expect floors_along(5, 12, [(10, each(9000, 0))]) == [(12, 0)]

test "surveys at every millimeter that repeat the hole's dip gather no rounding" {
  dip: i16 = each(-6000, -1, 4500)
  straight = drilled(0, dip, 20_000)
  surveyed = drilled(0, dip, 20_000, List.filled_by(20_001, depth => (Depth(depth), dip)))
  expect cut(surveyed, Pit { height: 1 }) == cut(straight, Pit { height: 1 })
}

test "the largest numbers don't overflow in a hole that bends" {
  (collar, dip) = (each(i32.min_value(), i32.max_value()), each(i16(-9000), 9000))
  hole = drilled(collar, dip, 0xff_ffff, [(0xff_fffd, dip), (0xff_ffff, each(-9000, -1, 1, 9000))])
  pit = Pit { height: each(10_000_000, 0x7fff_ffff), datum: each(i32.min_value(), i32.max_value()) }
  expect 1 <= cut(hole, pit).size <= 3
}
