// Where a hole is at its collar, its surveys and its end, and where it would be with no surveys.
import ./courses { Leg, billion, rise_of }
import ./holes { Depth, Hole }

// The elevations are in whole millimeters.
pub data Station { depth: Depth, elevation: Int, if_straight: Int }

pub fn of_hole(hole: Hole) -> List<Station> {
  // There's one station for each different depth among the collar, the surveys and the end.
  claim every at in 1..result.size { result[at - 1].depth < result[at].depth }
  claim every depth: Int {
    (any station in result { station.depth == depth })
      == (courses.is_surveyed(hole.surveys, depth) or depth == hole.length)
  }

  claim every station in result { is_right(station, hole) }

  legs = courses.legs(hole)
  var stations = legs.map(leg => station_at(hole, leg, leg.surveyed_at))
  last = legs[legs.size - 1]
  if last.surveyed_at < hole.length { stations.push(station_at(hole, last, hole.length)) }
  stations
}

fn station_at(hole: Hole, leg: Leg, depth: Depth) -> Station {
  Station {
    depth,
    elevation: rounded(leg.elevation(depth)),
    if_straight: hole.collar + rounded(depth * rise_of(hole.dip)),
  }
}

fn rounded(billionths: Int) -> Int { (billionths + billion / 2).floor_div(billion) }

// The rest of this file states the rules.

spec fn is_right(station: Station, hole: Hole) -> Bool {
  rounds_to(courses.elevation_at(hole, station.depth), station.elevation)
    and rounds_to(billion * hole.collar + station.depth * rise_of(hole.dip), station.if_straight)
}

// A half goes to the higher elevation.
spec fn rounds_to(billionths: Int, millimeters: Int) -> Bool {
  -500_000_000 <= billionths - 1_000_000_000 * millimeters < 500_000_000
}
