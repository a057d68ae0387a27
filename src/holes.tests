fn stored_hole() -> raw.Hole {
  raw.Hole { name: copy "A".bytes, collar: 0, dip: -9000, length: 10 }
}

fn stored_sample(copper: i32, limit: raw.U24 = 0) -> raw.Sample {
  raw.Sample { from: 0, to: 10, copper, limit, round: 1 }
}

expect copper_of(stored_sample(0)) == :measured(0)
expect copper_of(stored_sample(1_000_000, limit: 10)) == :measured(1_000_000)
expect copper_of(stored_sample(-1)) == :lost
expect copper_of(stored_sample(-2)) == :untested
expect copper_of(stored_sample(-3, limit: 10)) == :below_limit(10)
expect copper_of(stored_sample(-3)) fails :no_limit
expect copper_of(stored_sample(-4)) fails :unknown_code
expect copper_of(stored_sample(1_000_001)) fails :too_much_copper
expect copper_of(stored_sample(-3, limit: 1_000_001)) fails :too_much_copper

expect check_name("Pórfido 2") == "Pórfido 2"
expect check_name(" ") fails :bad_name
expect check_name("a\x1b[2J") fails :bad_name
expect check_name([0xff]) fails :bad_name

expect Hole.start(raw.Hole { ..stored_hole(), dip: 9000 }).dip == 9000
expect Hole.start(raw.Hole { ..stored_hole(), dip: -9001 }) fails :bad_dip
expect Hole.start(raw.Hole { ..stored_hole(), length: 0 }) fails :no_length

test "a survey may be anywhere from the collar to the end, with any dip that a hole may have" {
  var hole = Hole.start(stored_hole())
  hole.add_survey(raw.Survey { depth: 10, dip: -9000 })
  hole.add_survey(raw.Survey { depth: 0, dip: 9000 })
  expect hole.add_survey(raw.Survey { depth: 11, dip: 0 }) fails :deep_survey
  expect hole.add_survey(raw.Survey { depth: 5, dip: each(-9001, 9001) }) fails :bad_dip
  expect hole.surveys == [Survey { depth: 10, dip: -9000 }, Survey { depth: 0, dip: 9000 }]
}

test "a record that makes no sense is found by its place" {
  expect check_all([stored_hole(), stored_hole()]) fails BadRecord {
    place: "hole 2 (A)",
    problem: :repeated_name,
  }

  expect check_all([raw.Hole { ..stored_hole(), dip: 9001 }]) fails BadRecord {
    place: "hole 1 (A)",
    problem: :bad_dip,
  }

  rock = raw.Rock { from: 4, to: 4, name: copy "AND".bytes }
  expect check_all([raw.Hole { ..stored_hole(), rocks: [rock] }]) fails BadRecord {
    place: "hole 1 (A), rock 1",
    problem: :backward,
  }

  too_deep = raw.Sample { ..stored_sample(5), to: 11 }
  expect check_all([
    raw.Hole { ..stored_hole(), samples: [stored_sample(5), too_deep] },
  ]) fails BadRecord { place: "hole 1 (A), sample 2", problem: :past_the_end }
}

test "a survey that makes no sense is refused, even if a later one replaces it" {
  surveys: List<raw.Survey> = [raw.Survey { depth: 5, dip: 9001 }, raw.Survey { depth: 5, dip: 0 }]
  expect check_all([raw.Hole { ..stored_hole(), surveys }]) fails BadRecord {
    place: "hole 1 (A), survey 1",
    problem: :bad_dip,
  }
}
