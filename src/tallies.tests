fn tally_of(core: [(Depth, Copper)]) -> Tally {
  var tally = Tally()
  for (length, copper) in core { tally = tally.plus(length, copper) }
  tally
}

expect tally_of([(1000, :measured(100)), (3000, :measured(500))]).grade() == 400
expect tally_of([(1000, :measured(100)), (3000, :lost), (1000, :untested)]).grade() == 100
expect tally_of([(3000, :lost), (1000, :untested)]).grade() is none

// A measured zero is a result, and a sample below its limit counts as half of that limit.
expect tally_of([(1000, :measured(100)), (1000, :measured(0))]).grade() == 50
expect tally_of([(1000, :measured(100)), (1000, :below_limit(40))]).grade() == 60
expect tally_of([(1000, :below_limit(1))]).grade() == 1

expect tally_of([(1000, :below_limit(1)), (3000, :lost)]).coverage() == 250
expect tally_of([(999_999, :measured(5)), (1, :lost)]).coverage() == 999

test "a grade is between the poorest and the richest core" (core: List<(Depth, holes.Ppm)>) {
  grade = tally_of(core.map(((length, ppm)) => (length, Copper.measured(ppm)))).grade() else {
    expect core.all(((length, _)) => length == 0)
    return
  }

  expect core.any(((_, ppm)) => ppm <= grade) and core.any(((_, ppm)) => ppm >= grade)
}

test "more metal than an Int can count is still exact" {
  core = List.filled(300_000, (Depth(0xff_ffff), Copper.measured(pure_copper)))
  expect tally_of(core).metal > Int.max_value() and tally_of(core).grade() == pure_copper
}
