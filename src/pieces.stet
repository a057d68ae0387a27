// Cuts a hole into pieces that each have one level, one rock and one sample.
import ./courses
import ./holes { Copper, Depth, Hole, Rock, Sample }
import ./levels { Pit }
import ./overlaps { Interval }

// `rock` and `sample` are indexes into the hole's lists, and are none where nothing was logged.
pub data Piece { from: Depth, to: Depth, floor: Int, rock: Size?, sample: Size?, copper: Copper }
  where from < to

pub fn cut(hole: Hole, pit: Pit) -> List<Piece> {
  // The pieces add up exactly to the hole, with no gap and no overlap.
  claim result.sum(piece => piece.to - piece.from) == hole.length
  claim reach(result, hole.length)
  claim every piece in result { piece.to <= hole.length }

  claim every piece in result { is_right(piece, hole, pit) }

  // A piece ends only where the level, the rock or the sample changes.
  claim has_no_idle_cut(result)

  legs = courses.legs(hole)
  rock_runs = overlaps.resolve(hole.rocks.map(rock_interval), hole.length)
  sample_runs = overlaps.resolve(hole.samples.map(sample_interval), hole.length)

  var pieces = List<Piece>(), depth: Depth = 0, leg_at = 0, rock_at = 0, sample_at = 0
  while depth < hole.length {
    invariant depth <= hole.length and reach(pieces, depth)
    invariant pieces.sum(piece => piece.to - piece.from) == depth
    invariant every piece in pieces { is_right(piece, hole, pit) }
    invariant has_no_idle_cut(pieces)
    invariant depth >= hole.length
      or (0 <= leg_at < legs.size and legs[leg_at].from <= depth < legs[leg_at].to)
    invariant overlaps.is_at(rock_runs, rock_at, depth, hole.length)
    invariant overlaps.is_at(sample_runs, sample_at, depth, hole.length)

    leg = legs[leg_at]
    rock_run = rock_runs[rock_at]
    sample_run = sample_runs[sample_at]
    crossing = levels.crossing_from(leg, depth, pit)
    to = min(crossing.to, min(rock_run.to, sample_run.to))
    var piece = Piece {
      from: depth,
      to,
      floor: crossing.floor,
      rock: rock_run.winner,
      sample: sample_run.winner,
      copper: if sample_run.winner is some(at) { hole.samples[at].copper } else { :untested },
    }

    // A change of dip alone starts no new piece.
    if pieces.last() is some(previous) and are_alike(previous, piece) {
      piece.from = previous.from
      _ = pieces.pop()
    }

    pieces.push(piece)
    depth = to
    if leg.to == to { leg_at += 1 }
    if rock_run.to == to { rock_at += 1 }
    if sample_run.to == to { sample_at += 1 }
  }

  pieces
}

fn are_alike(one: Piece, other: Piece) -> Bool {
  one.floor == other.floor and one.rock == other.rock and one.sample == other.sample
}

// Rocks all rank alike, so the one that was logged last wins.
fn rock_interval(rock: Rock) -> Interval { Interval { from: rock.from, to: rock.to, rank: 0 } }

// A sample with a result outranks every round of those without one.
fn sample_interval(sample: Sample) -> Interval {
  tier = match sample.copper {
    :measured(_) | :below_limit(_) => 1
    :lost | :untested => 0
  }

  Interval { from: sample.from, to: sample.to, rank: (tier << 16) + sample.round }
}

// The rest of this file states the rules, one millimeter at a time.

pub spec fn reach(pieces: [Piece], end: Int) -> Bool {
  if pieces.size == 0 { return end == 0 }
  pieces[0].from == 0
    and pieces[pieces.size - 1].to == end
    and every at in 1..pieces.size { pieces[at - 1].to == pieces[at].from }
}

spec fn has_no_idle_cut(pieces: [Piece]) -> Bool {
  every at in 1..pieces.size {
    pieces[at - 1].floor != pieces[at].floor
      or pieces[at - 1].rock != pieces[at].rock
      or pieces[at - 1].sample != pieces[at].sample
  }
}

pub spec fn is_right(piece: Piece, hole: Hole, pit: Pit) -> Bool {
  has_copper_of_sample(piece, hole.samples)
    and (every depth in piece.from..piece.to { levels.lies_in(hole, depth, pit, piece.floor) })
    and (every depth in piece.from..piece.to { rock_counts(hole.rocks, depth, piece.rock) })
    and (every depth in piece.from..piece.to { sample_counts(hole.samples, depth, piece.sample) })
}

spec fn has_copper_of_sample(piece: Piece, samples: [Sample]) -> Bool {
  match piece.sample {
    none => piece.copper is :untested
    some(at) => at < samples.size and piece.copper == samples[at].copper
  }
}

// The chosen rock is the last that was logged over this depth.
spec fn rock_counts(rocks: [Rock], depth: Int, chosen: Size?) -> Bool {
  match chosen {
    none => every rock in rocks { not (rock.from <= depth < rock.to) }
    some(at) => at < rocks.size
      and rocks[at].from <= depth < rocks[at].to
      and every later in at + 1..rocks.size { not (rocks[later].from <= depth < rocks[later].to) }
  }
}

// The chosen sample covers this depth, and no other that covers it replaces it.
spec fn sample_counts(samples: [Sample], depth: Int, chosen: Size?) -> Bool {
  match chosen {
    none => every sample in samples { not covers(sample, depth) }
    some(at) => at < samples.size
      and covers(samples[at], depth)
      and every other in 0..samples.size {
        not (covers(samples[other], depth) and replaces(samples[other], samples[at], other > at))
      }
  }
}

spec fn covers(sample: Sample, depth: Int) -> Bool { sample.from <= depth < sample.to }

spec fn has_result(sample: Sample) -> Bool { sample.copper is :measured(_) | :below_limit(_) }

spec fn replaces(sample: Sample, other: Sample, is_listed_later: Bool) -> Bool {
  if has_result(sample) != has_result(other) { return has_result(sample) }
  sample.round > other.round or (sample.round == other.round and is_listed_later)
}

// The rock that counts at this depth.
pub spec fn counted_rock(rocks: [Rock], depth: Int) -> Size? {
  opaque

  claim rock_counts(rocks, depth, result)

  last = rocks.last() else return none
  if last.from <= depth < last.to {
    rocks.size - 1
  } else {
    counted_rock(rocks[..rocks.size - 1], depth)
  }
}

// The sample that counts at this depth.
spec fn counted_sample(samples: [Sample], depth: Int) -> Size? {
  opaque

  claim sample_counts(samples, depth, result)

  last = samples.last() else return none
  earlier = counted_sample(samples[..samples.size - 1], depth)
  if not covers(last, depth) { return earlier }
  if earlier is some(at) and not replaces(last, samples[at], true) { at } else { samples.size - 1 }
}

pub spec fn counted_copper(samples: [Sample], depth: Int) -> Copper {
  if counted_sample(samples, depth) is some(at) { samples[at].copper } else { :untested }
}

// The rules leave no choice: each millimeter has one level, one rock and one sample that counts.
pub proof fn the_rules_leave_no_choice(piece: Piece, hole: Hole, pit: Pit, depth: Int) {
  require is_right(piece, hole, pit), piece.from <= depth < piece.to
  claim piece.floor == levels.floor_at(hole, depth, pit)
  claim piece.rock == counted_rock(hole.rocks, depth)
  claim piece.sample == counted_sample(hole.samples, depth)
  claim piece.copper == counted_copper(hole.samples, depth)
}

// Adding a retest to the log changes nothing outside the depths that it covers.
pub proof fn a_retest_stays_within_its_depths(
  samples: [Sample],
  retest: Sample,
  depth: Int,
  before: Size?,
  after: Size?,
) {
  require sample_counts(samples, depth, before), sample_counts(samples + [retest], depth, after)
  claim if depth < retest.from or depth >= retest.to { after == before }
}

// Wherever the lab gave a result, a result counts, whatever else was logged there.
pub proof fn no_result_is_erased(samples: [Sample], depth: Int, chosen: Size?) {
  require sample_counts(samples, depth, chosen)
  claim if samples.any(sample => covers(sample, depth) and has_result(sample)) {
    chosen is some(at) and has_result(samples[at])
  }
}

// Whatever a hole's surveys are, each millimeter has the same rock, sample and copper.
pub proof fn surveys_change_only_levels(
  piece: Piece,
  twin: Piece,
  one: Hole,
  other: Hole,
  pit: Pit,
  depth: Int,
) {
  require courses.differ_only_in_surveys(one, other)
  require is_right(piece, one, pit), piece.from <= depth < piece.to
  require is_right(twin, other, pit), twin.from <= depth < twin.to
  claim piece.rock == twin.rock and piece.sample == twin.sample and piece.copper == twin.copper

  the_rules_leave_no_choice(piece, one, pit, depth)
  the_rules_leave_no_choice(twin, other, pit, depth)
}

// Surveys that all repeat a hole's own dip change no piece.
pub proof fn repeated_dips_change_no_piece(surveyed: Hole, straight: Hole, pit: Pit) {
  require courses.only_repeats_dip(surveyed, straight)
  claim if cut(surveyed, pit) returns one and cut(straight, pit) returns other { one == other }

  if cut(surveyed, pit) returns one and cut(straight, pit) returns other {
    cuts_agree(one, other, surveyed, straight, pit, min(one.size, other.size))
  }
}

// The first `count` pieces are the same: if one ended sooner, the next would be just like it.
proof fn cuts_agree(
  one: [Piece],
  other: [Piece],
  surveyed: Hole,
  straight: Hole,
  pit: Pit,
  count: Int,
) {
  require courses.only_repeats_dip(surveyed, straight), 0 <= count <= min(one.size, other.size)
  require reach(one, straight.length), has_no_idle_cut(one)
  require reach(other, straight.length), has_no_idle_cut(other)
  require every piece in one {
    piece.to <= straight.length and is_right(piece, surveyed, pit)
  }

  require every piece in other {
    piece.to <= straight.length and is_right(piece, straight, pit)
  }

  decreases count
  claim every at in 0..count { one[at] == other[at] }

  if count == 0 { return }
  at = count - 1
  cuts_agree(one, other, surveyed, straight, pit, at)
  pieces_agree(one[at], other[at], surveyed, straight, pit, one[at].from)
  if one[at].to < other[at].to {
    pieces_agree(one[at + 1], other[at], surveyed, straight, pit, one[at].to)
  } else if other[at].to < one[at].to {
    pieces_agree(one[at], other[at + 1], surveyed, straight, pit, other[at].to)
  }
}

proof fn pieces_agree(
  one: Piece,
  other: Piece,
  surveyed: Hole,
  straight: Hole,
  pit: Pit,
  depth: Int,
) {
  require courses.only_repeats_dip(surveyed, straight)
  require is_right(one, surveyed, pit), one.from <= depth < one.to
  require is_right(other, straight, pit), other.from <= depth < other.to
  claim one.floor == other.floor
    and one.rock == other.rock
    and one.sample == other.sample
    and one.copper == other.copper

  the_rules_leave_no_choice(one, surveyed, pit, depth)
  the_rules_leave_no_choice(other, straight, pit, depth)
  levels.repeated_dips_move_nothing(surveyed, straight, depth, pit)
}
