// Cuts a straight hole where it crosses the floors of the pit's levels. Each millimeter of core
// belongs to the level that holds its middle. Only the sine of the dip is rounded.
import ./courses { Rise, billion, rise_of }
import ./holes { Depth, Hole }

// The levels' floors are `height` millimeters apart, above and below the one at `datum`.
pub data Pit { height: Height, datum: i32 = 0 }
pub type Height = Int where 1 <= it <= 0x7fff_ffff

// `rise` is the elevation that's gained along each millimeter, in billionths of a millimeter.
pub data Course { collar: i32, rise: Rise }

pub fn Course.of(hole: Hole) -> Course {
  claim result.collar == hole.collar and result.rise == rise_of(hole.dip)

  Course { collar: hole.collar, rise: rise_of(hole.dip) }
}

// The millimeter that starts at `depth` has its middle in the level whose floor is at `floor`.
pub spec fn lies_in(course: Course, depth: Int, pit: Pit, floor: Int) -> Bool {
  middle = 2 * billion * course.collar + (2 * depth + 1) * course.rise
  (floor - pit.datum).floor_mod(pit.height) == 0
    and 2 * billion * floor <= middle < 2 * billion * (floor + pit.height)
}

// The floor of the level that holds the millimeter that starts at `depth`.
pub spec fn floor_at(course: Course, depth: Int, pit: Pit) -> Int {
  opaque

  claim lies_in(course, depth, pit, result)

  above_datum = 2 * billion * (course.collar - pit.datum) + (2 * depth + 1) * course.rise
  pit.datum + above_datum.floor_div(2 * billion * pit.height) * pit.height
}

// No millimeter lies in two levels.
pub proof fn only_one_level(course: Course, depth: Int, pit: Pit, floor: Int) {
  require lies_in(course, depth, pit, floor)
  claim floor == floor_at(course, depth, pit)
}

// The level that a hole is in, and the depth at which it leaves that level or ends.
pub data Crossing { floor: Int, to: Depth }

pub fn crossing_from(course: Course, from: Depth, length: Depth, pit: Pit) -> Crossing {
  require from < length
  claim from < result.to <= length
  claim every depth in from..result.to { lies_in(course, depth, pit, result.floor) }
  claim result.to == length or not lies_in(course, result.to, pit, result.floor)

  elevation = course.collar + ((2 * from + 1) * course.rise).floor_div(2 * billion)
  floor = pit.datum + (elevation - pit.datum).floor_div(pit.height) * pit.height

  // Solve for the first millimeter whose middle is under the floor, or at or over the ceiling.
  leaves_at = if course.rise < 0 {
    drop = 2 * billion * (course.collar - floor)
    (drop + course.rise).floor_div(-2 * course.rise) + 1
  } else if course.rise > 0 {
    climb = 2 * billion * (floor + pit.height - course.collar)
    (climb - course.rise).ceil_div(2 * course.rise)
  } else {
    length
  }

  Crossing { floor, to: min(leaves_at, length) }
}
