// Cuts a hole's path where it crosses the floors of the pit's levels. Each millimeter of core
// belongs to the level that holds its middle.
import ./courses { Leg, billion }
import ./holes { Depth, Hole }

// The levels' floors are `height` millimeters apart, above and below the one at `datum`.
pub data Pit { height: Height, datum: i32 = 0 }
pub type Height = Int where 1 <= it <= 0x7fff_ffff

// The millimeter that starts at `depth` has its middle in the level whose floor is at `floor`.
pub spec fn lies_in(hole: Hole, depth: Int, pit: Pit, floor: Int) -> Bool {
  holds(pit, floor, courses.elevation_at(hole, depth) + courses.elevation_at(hole, depth + 1))
}

// The same, for a millimeter of one leg.
pub spec fn leg_lies_in(leg: Leg, depth: Int, pit: Pit, floor: Int) -> Bool {
  holds(pit, floor, courses.elevation_on_leg(leg, depth) + courses.elevation_on_leg(leg, depth + 1))
}

// `ends` is the sum of the elevations of a millimeter's two ends, and so twice that of its middle.
spec fn holds(pit: Pit, floor: Int, ends: Int) -> Bool {
  (floor - pit.datum).floor_mod(pit.height) == 0
    and 2 * billion * floor <= ends < 2 * billion * (floor + pit.height)
}

// The floor of the level that holds the millimeter that starts at `depth`.
pub spec fn floor_at(hole: Hole, depth: Int, pit: Pit) -> Int {
  opaque

  claim lies_in(hole, depth, pit, result)

  ends = courses.elevation_at(hole, depth) + courses.elevation_at(hole, depth + 1)
  pit.datum + (ends - 2 * billion * pit.datum).floor_div(2 * billion * pit.height) * pit.height
}

// No millimeter lies in two levels.
pub proof fn only_one_level(hole: Hole, depth: Int, pit: Pit, floor: Int) {
  require lies_in(hole, depth, pit, floor)
  claim floor == floor_at(hole, depth, pit)
}

// The level that a leg is in, and the depth at which it leaves that level or ends.
pub data Crossing { floor: Int, to: Depth }

pub fn crossing_from(leg: Leg, from: Depth, pit: Pit) -> Crossing {
  require leg.from <= from < leg.to
  claim from < result.to <= leg.to
  claim every depth in from..result.to { leg_lies_in(leg, depth, pit, result.floor) }
  claim result.to == leg.to or not leg_lies_in(leg, result.to, pit, result.floor)

  ends = 2 * leg.elevation(from) + leg.rise
  floor = pit.datum + (ends.floor_div(2 * billion) - pit.datum).floor_div(pit.height) * pit.height

  // Solve for the first millimeter whose middle is under the floor, or at or over the ceiling.
  leaves_at = if leg.rise < 0 {
    drop = ends - 2 * billion * floor
    from + drop.floor_div(-2 * leg.rise) + 1
  } else if leg.rise > 0 {
    climb = 2 * billion * (floor + pit.height) - ends
    from + climb.ceil_div(2 * leg.rise)
  } else {
    leg.to
  }

  Crossing { floor, to: min(leaves_at, leg.to) }
}

// Surveys that all repeat a hole's own dip move no millimeter to another level.
pub proof fn repeated_dips_move_nothing(surveyed: Hole, straight: Hole, depth: Int, pit: Pit) {
  require courses.only_repeats_dip(surveyed, straight), depth >= 0
  claim floor_at(surveyed, depth, pit) == floor_at(straight, depth, pit)

  // In both holes, both ends of the millimeter are on the same straight line.
  courses.no_rounding_gathers(surveyed, depth)
  courses.no_rounding_gathers(surveyed, depth + 1)
  courses.no_rounding_gathers(straight, depth)
  courses.no_rounding_gathers(straight, depth + 1)
  only_one_level(straight, depth, pit, floor_at(surveyed, depth, pit))
}
