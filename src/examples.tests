// Logs that several modules' tests use.
import crc
import ./raw

// One of each kind of record, with negative numbers wherever they're allowed.
pub fn small_holes() -> List<raw.Hole> {
  [
    raw.Hole {
      name: copy "A1".bytes,
      collar: -2,
      dip: -9000,
      length: 0x030201,
      rocks: [raw.Rock { from: 1, to: 0x0200, name: copy "AND".bytes }],
      samples: [raw.Sample { from: 5, to: 0x010000, copper: -3, limit: 10, round: 0x0102 }],
    },
  ]
}

// Those holes as legacy/dcl.h lays them out, written by hand and without the checksum.
pub fn small_body() -> List<u8> {
  concat([
    "DCL1",
    [1, 0, 0, 0],
    [2],
    "A1",
    [0xfe, 0xff, 0xff, 0xff],
    [0xd8, 0xdc],
    [1, 2, 3],
    [1, 0, 0, 0],
    [1, 0, 0, 0],
    [1, 0, 0],
    [0, 2, 0],
    [3],
    "AND",
    [5, 0, 0],
    [0, 0, 1],
    [0xfd, 0xff, 0xff, 0xff],
    [10, 0, 0],
    [2, 1],
  ])
}

pub fn with_checksum(body: [u8]) -> List<u8> { concat([body, crc.crc32(0, body).le_bytes()]) }
