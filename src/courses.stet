// Follows a hole's path from its surveys. Only the sines of the dips are rounded, to nine places,
// so an elevation here is an exact number of billionths of a millimeter.
import ./holes { Depth, Dip, Hole, Survey }

pub const billion = 1_000_000_000

// The elevation that's gained along one millimeter.
pub type Rise = Int where -billion <= it <= billion

// Its value isn't proved, but courses.tests checks it at every dip.
pub fn rise_of(dip: Dip) -> Rise {
  sine = (F64(dip) / 100.0).to_radians().sin()
  (sine * F64(billion)).round().to_int(-billion, billion) else panic("a sine is from -1 to 1")
}

// The straight stretch of a hole that has the dip of the survey at `surveyed_at`. `start` is the
// elevation at `from`. A hole's last leg may be empty.
pub data Leg { from: Depth, to: Depth, surveyed_at: Depth, start: Int, rise: Rise }

pub fn Leg.elevation(self, depth: Depth) -> Int { @start + (depth - @from) * @rise }

// Returns a leg for each depth that was surveyed, from the collar down.
pub fn legs(hole: Hole) -> List<Leg> {
  surveys = counted_surveys(hole)
  var path = List<Leg>(), from: Depth = 0, start = Int(hole.collar) * billion
  for at, survey in surveys {
    // A millimeter whose middle is just halfway goes to the shallower survey.
    to = if surveys.get(at + 1) is some(next) {
      (survey.depth + next.depth).ceil_div(2)
    } else {
      hole.length
    }

    leg = Leg { from, to, surveyed_at: survey.depth, start, rise: rise_of(survey.dip) }
    path.push(leg)
    from = to
    start = leg.elevation(to)
  }

  path
}

// Returns the one survey that counts at each depth that has any, from the collar down.
fn counted_surveys(hole: Hole) -> List<Survey> {
  var dips = Map<Depth, Dip>()
  dips[0] = hole.dip
  for survey in hole.surveys { dips[survey.depth] = survey.dip }
  dips.keys().sorted().map(depth => Survey { depth, dip: dips[depth] })
}
