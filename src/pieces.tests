import ./raw

// Cuts a vertical hole of 10 mm that lies in one level. A sample is (from, to, copper, round).
fn copper_along(samples: [(Depth, Depth, i32, u16)]) -> List<(Int, Copper)> {
  var hole = Hole.start(raw.Hole { name: copy "A".bytes, collar: 10, dip: -9000, length: 10 })
  for (from, to, copper, round) in samples {
    hole.add_sample(raw.Sample { from, to, copper, limit: 20, round })
  }

  cut(hole, Pit { height: 10 }).map(piece => (Int(piece.to), piece.copper))
}

expect copper_along([]) == [(10, :untested)]

test "a retest replaces a result only over its own depths, in whichever order they're listed" {
  expected: List<(Int, Copper)> = [(3, :measured(500)), (5, :measured(800)), (10, :measured(500))]
  expect copper_along([(0, 10, 500, 1), (3, 5, 800, 2)]) == expected
  expect copper_along([(3, 5, 800, 2), (0, 10, 500, 1)]) == expected
}

test "a retest that's below the limit is a result" {
  expect copper_along([(0, 10, 500, 1), (0, 4, -3, 2)])
    == [(4, :below_limit(20)), (10, :measured(500))]
}

test "a retest with no result erases nothing" {
  expect copper_along([(0, 6, 500, 0), (4, 10, -1, 65_535)]) == [(6, :measured(500)), (10, :lost)]
  expect copper_along([(0, 6, 500, 0), (4, 10, -2, 65_535)])
    == [(6, :measured(500)), (10, :untested)]
}

test "rocks, samples and levels each cut the hole" {
  var hole = Hole.start(raw.Hole { name: copy "A".bytes, collar: 4, dip: -3000, length: 12 })
  hole.add_rock(raw.Rock { from: 0, to: 10, name: copy "first".bytes })
  hole.add_rock(raw.Rock { from: 3, to: 6, name: copy "relogged".bytes })
  hole.add_sample(raw.Sample { from: 1, to: 12, copper: 7, limit: 0, round: 1 })
  expect cut(hole, Pit { height: 10 }) == [
    Piece { from: 0, to: 1, floor: 0, rock: 0, sample: none, copper: :untested },
    Piece { from: 1, to: 3, floor: 0, rock: 0, sample: 0, copper: :measured(7) },
    Piece { from: 3, to: 6, floor: 0, rock: 1, sample: 0, copper: :measured(7) },
    Piece { from: 6, to: 8, floor: 0, rock: 0, sample: 0, copper: :measured(7) },
    Piece { from: 8, to: 10, floor: -10, rock: 0, sample: 0, copper: :measured(7) },
    Piece { from: 10, to: 12, floor: -10, rock: none, sample: 0, copper: :measured(7) },
  ]
}
