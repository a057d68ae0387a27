// Logs and tables that several modules' tests use.
import crc
import ./holes { Depth, Hole }
import ./raw

pub const holes_header = "hole,collar_m,dip_deg,length_m\n"
pub const rocks_header = "hole,from_m,to_m,rock\n"
pub const samples_header = "hole,from_m,to_m,cu_ppm,limit_ppm,round\n"
pub const surveys_header = "hole,depth_m,dip_deg\n"

// Returns a hole named A that has passed the check of a log. A survey is (depth, dip).
pub fn drilled(
  collar: i32,
  dip: i16,
  length: Depth,
  surveys: [(Depth, i16)] = [],
  rocks: [raw.Rock] = [],
  samples: [raw.Sample] = [],
) -> Hole {
  stored = raw.Hole {
    name: copy "A".bytes,
    collar,
    dip,
    length,
    rocks,
    samples,
    surveys: surveys.map(survey => raw.Survey { depth: survey.0, dip: survey.1 }),
  }

  holes.check_all([stored])[0]
}

// One of each kind of record but a survey, with negative numbers wherever they're allowed.
pub fn small_holes() -> List<raw.Hole> {
  [
    raw.Hole {
      name: copy "A1".bytes,
      collar: -2,
      dip: -9000,
      length: 0x030201,
      rocks: [raw.Rock { from: 1, to: 0x0200, name: copy "AND".bytes }],
      samples: [raw.Sample { from: 5, to: 0x010000, copper: -3, limit: 10, round: 0x0102 }],
    },
  ]
}

// Those holes as legacy/dcl.h lays them out, written by hand and without the checksum.
pub fn small_body() -> List<u8> {
  concat([
    "DCL1",
    [1, 0, 0, 0],
    [2],
    "A1",
    [0xfe, 0xff, 0xff, 0xff],
    [0xd8, 0xdc],
    [1, 2, 3],
    [1, 0, 0, 0],
    [1, 0, 0, 0],
    [1, 0, 0],
    [0, 2, 0],
    [3],
    "AND",
    [5, 0, 0],
    [0, 0, 1],
    [0xfd, 0xff, 0xff, 0xff],
    [10, 0, 0],
    [2, 1],
  ])
}

// That hole with two surveys, and then a hole with none.
pub fn surveyed_holes() -> List<raw.Hole> {
  var log = small_holes()
  log[0].surveys = [raw.Survey { depth: 0x030201, dip: -2 }, raw.Survey { depth: 7, dip: -9000 }]
  log.push(raw.Hole { name: copy "B".bytes, collar: 0, dip: 0, length: 1 })
  log
}

pub fn surveyed_body() -> List<u8> {
  small = small_body()
  (head, intervals) = (small[8..28], small[28..])
  first = concat([head, [2, 0, 0, 0], intervals, [1, 2, 3], [0xfe, 0xff], [7, 0, 0], [0xd8, 0xdc]])
  second = concat([[1], "B", [0; 4], [0; 2], [1, 0, 0], [0; 12]])
  concat(["DCL2", [2, 0, 0, 0], first, second])
}

// Few generated logs have no survey, so this gives the older layout its share of each test.
pub fn without_surveys(log: [raw.Hole]) -> List<raw.Hole> {
  log.map(hole => raw.Hole { ..hole, surveys: [] })
}

pub fn with_checksum(body: [u8]) -> List<u8> { concat([body, crc.crc32(0, body).le_bytes()]) }
