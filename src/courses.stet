// Follows a hole's path from its surveys. Only the sines of the dips are rounded, to nine places,
// so an elevation here is an exact number of billionths of a millimeter.
import ./holes { Depth, Dip, Hole, Survey }

pub const billion = 1_000_000_000

// The elevation that's gained along one millimeter.
pub type Rise = Int where -billion <= it <= billion

// Its value isn't proved, but courses.tests checks it at every dip.
pub fn rise_of(dip: Dip) -> Rise {
  sine = (F64(dip) / 100.0).to_radians().sin()
  (sine * F64(billion)).round().to_int(-billion, billion) else panic("a sine is from -1 to 1")
}

// The straight stretch of a hole that has the dip of the survey at `surveyed_at`. `start` is the
// elevation at `from`. A hole's last leg may be empty.
pub data Leg { from: Depth, to: Depth, surveyed_at: Depth, start: Int, rise: Rise }

pub fn Leg.elevation(self, depth: Depth) -> Int { @start + (depth - @from) * @rise }

// Returns a leg for each depth that was surveyed, from the collar down.
pub fn legs(hole: Hole) -> List<Leg> {
  // The legs run from the collar to the end, and are on the path at every millimeter.
  claim reach(result, hole.length)
  claim every leg in result { is_on_path(leg, hole) }

  // Each surveyed depth has one leg, which reaches it.
  claim lists_surveyed_depths(result.map(leg => Int(leg.surveyed_at)), hole)
  claim every leg in result { leg.from <= leg.surveyed_at <= leg.to }

  surveys = counted_surveys(hole)
  var path = List<Leg>(), from: Depth = 0, start = Int(hole.collar) * billion
  for at, survey in surveys {
    invariant path.size == at and from == border(surveys, at, hole.length)
    invariant start == elevation_at(hole, from)
    invariant every done, leg in path {
      leg.from == border(surveys, done, hole.length)
        and leg.to == border(surveys, done + 1, hole.length)
        and leg.surveyed_at == surveys[done].depth
    }

    // A millimeter whose middle is just halfway goes to the shallower survey.
    to = if surveys.get(at + 1) is some(next) {
      (survey.depth + next.depth).ceil_div(2)
    } else {
      hole.length
    }

    leg = Leg { from, to, surveyed_at: survey.depth, start, rise: rise_of(survey.dip) }
    prove every depth in from..to { dip_at(hole, depth) == survey.dip } by {
      nearest_is_own(hole, surveys, at, depth)
    }

    proof one_dip_is_straight(hole, survey.dip, from, to)
    path.push(leg)
    from = to
    start = leg.elevation(to)
  }

  path
}

// Returns the one survey that counts at each depth that has any, from the collar down.
fn counted_surveys(hole: Hole) -> List<Survey> {
  claim lists_surveyed_depths(result.map(survey => Int(survey.depth)), hole)
  claim every survey in result {
    survey.dip == (surveyed_dip(hole.surveys, survey.depth) else hole.dip)
  }

  var dips = Map<Depth, Dip>()
  dips[0] = hole.dip
  for at, survey in hole.surveys {
    invariant every depth: Depth { dips.has(depth) == is_surveyed(hole.surveys[..at], depth) }
    invariant every depth, dip in dips {
      dip == (surveyed_dip(hole.surveys[..at], depth) else hole.dip)
    }

    dips[survey.depth] = survey.dip
  }

  dips.keys().sorted().map(depth => Survey { depth, dip: dips[depth] })
}

// The rest of this file states the rules, one millimeter at a time.

pub spec fn reach(path: [Leg], end: Int) -> Bool {
  path.size > 0
    and path[0].from == 0
    and path[path.size - 1].to == end
    and (every leg in path { leg.from <= leg.to <= end })
    and every at in 1..path.size { path[at - 1].from < path[at - 1].to == path[at].from }
}

pub spec fn is_on_path(leg: Leg, hole: Hole) -> Bool {
  every depth in leg.from..=leg.to { elevation_on_leg(leg, depth) == elevation_at(hole, depth) }
}

pub spec fn elevation_on_leg(leg: Leg, depth: Int) -> Int {
  leg.start + (depth - leg.from) * leg.rise
}

// Each millimeter begins at exactly the elevation where the one before it ended.
pub spec fn elevation_at(hole: Hole, depth: Int) -> Int {
  if depth <= 0 { return billion * hole.collar }
  elevation_at(hole, depth - 1) + rise_of(dip_at(hole, depth - 1))
}

// The dip of the millimeter that starts at `depth`.
spec fn dip_at(hole: Hole, depth: Int) -> Dip {
  surveyed_dip(hole.surveys, nearest(hole.surveys, depth)) else hole.dip
}

// The dip of the last survey at just this depth.
spec fn surveyed_dip(surveys: [Survey], depth: Int) -> Dip? {
  claim if result is some(dip) {
    any survey in surveys { survey.dip == dip }
  }

  last = surveys.last() else return none
  if last.depth == depth { last.dip } else { surveyed_dip(surveys[..surveys.size - 1], depth) }
}

// The surveyed depth that's nearest the middle of the millimeter that starts at `depth`.
spec fn nearest(surveys: [Survey], depth: Int) -> Int {
  claim is_surveyed(surveys, result)
  claim not is_nearer(0, result, depth)
  claim every survey in surveys { not is_nearer(survey.depth, result, depth) }

  last = surveys.last() else return 0
  earlier = nearest(surveys[..surveys.size - 1], depth)
  if is_nearer(last.depth, earlier, depth) { last.depth } else { earlier }
}

// The collar always counts as surveyed.
pub spec fn is_surveyed(surveys: [Survey], depth: Int) -> Bool {
  depth == 0 or any survey in surveys { survey.depth == depth }
}

// `depths` has each surveyed depth once, from the collar down.
pub spec fn lists_surveyed_depths(depths: [Int], hole: Hole) -> Bool {
  depths.size > 0
    and depths[0] == 0
    and (every at in 0..depths.size {
      every earlier in 0..at { depths[earlier] < depths[at] }
    })
    and (every depth in depths { is_surveyed(hole.surveys, depth) })
    and every survey in hole.surveys { depths.has(survey.depth) }
}

// Of two that are equally near, the shallower counts as nearer.
spec fn is_nearer(one: Int, other: Int, depth: Int) -> Bool {
  (to_one, to_other) = ((2 * depth + 1 - 2 * one).abs(), (2 * depth + 1 - 2 * other).abs())
  to_one < to_other or (to_one == to_other and one < other)
}

// `surveyed` is `straight`, with surveys that all repeat its own dip.
pub spec fn only_repeats_dip(surveyed: Hole, straight: Hole) -> Bool {
  differ_only_in_surveys(surveyed, straight)
    and straight.surveys == []
    and every survey in surveyed.surveys { survey.dip == straight.dip }
}

pub spec fn differ_only_in_surveys(one: Hole, other: Hole) -> Bool {
  one.collar == other.collar
    and one.dip == other.dip
    and one.length == other.length
    and one.rocks == other.rocks
    and one.samples == other.samples
}

// A hole with no surveys, or only ones that repeat its dip, is exactly a straight line.
pub proof fn no_rounding_gathers(hole: Hole, depth: Int) {
  require depth >= 0, every survey in hole.surveys { survey.dip == hole.dip }
  claim elevation_at(hole, depth) == billion * hole.collar + depth * rise_of(hole.dip)

  one_dip_is_straight(hole, hole.dip, 0, depth)
}

// Where the leg at `at` starts, or after the last leg, where the hole ends.
spec fn border(surveys: [Survey], at: Int, length: Int) -> Int {
  if at <= 0 { return 0 }
  if at >= surveys.size { return length }
  (surveys[at - 1].depth + surveys[at].depth + 1) / 2
}

// No other survey is nearer to a millimeter of a survey's own leg.
proof fn nearest_is_own(hole: Hole, surveys: [Survey], at: Int, depth: Int) {
  require lists_surveyed_depths(surveys.map(survey => Int(survey.depth)), hole)
  require 0 <= at < surveys.size
  require border(surveys, at, hole.length) <= depth < border(surveys, at + 1, hole.length)
  claim nearest(hole.surveys, depth) == surveys[at].depth
}

// Millimeters that share a dip can be added at once.
proof fn one_dip_is_straight(hole: Hole, dip: Dip, from: Int, to: Int) {
  require 0 <= from <= to, every depth in from..to { dip_at(hole, depth) == dip }
  decreases to
  claim every depth in from..=to {
    elevation_at(hole, depth) == elevation_at(hole, from) + (depth - from) * rise_of(dip)
  }

  if to > from { one_dip_is_straight(hole, dip, from, to - 1) }
}
