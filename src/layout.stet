// The layout in legacy/dcl.h, as the bytes that each record is stored as. Only claims use this.
import crc
import ./raw

// `log` is the log that holds just these holes.
pub spec fn is_log_of(log: [u8], holes: [raw.Hole]) -> Bool {
  fits(holes, has_surveys(holes)) and log == log_bytes(holes)
}

spec fn log_bytes(holes: [raw.Hole]) -> [u8] {
  magic = if has_surveys(holes) { "DCL2".bytes } else { "DCL1".bytes }
  body = magic + holes_bytes(holes, has_surveys(holes))
  body + u32_bytes(crc.crc32_of(0, body))
}

// Only a log with a survey has the newer layout. Below, `surveyed` says that it's that one.
pub spec fn has_surveys(holes: [raw.Hole]) -> Bool {
  any hole in holes { hole.surveys.size > 0 }
}

// Each count fits in its field. The types in raw.stet see to the other fields.
pub spec fn fits(holes: [raw.Hole], surveyed: Bool) -> Bool {
  holes.size < 1 << 32 and every hole in holes { hole_fits(hole, surveyed) }
}

pub spec fn hole_fits(hole: raw.Hole, surveyed: Bool) -> Bool {
  hole.rocks.size < 1 << 32
    and hole.samples.size < 1 << 32
    and if surveyed { hole.surveys.size < 1 << 32 } else { hole.surveys.size == 0 }
}

pub spec fn holes_bytes(holes: [raw.Hole], surveyed: Bool) -> [u8] {
  u32_bytes(holes.size) + holes.flat_map(hole => hole_bytes(hole, surveyed))
}

pub spec fn hole_bytes(hole: raw.Hole, surveyed: Bool) -> [u8] {
  opaque
  head_bytes(hole)
    + survey_count_bytes(hole.surveys.size, surveyed)
    + hole.rocks.flat_map(rock_bytes)
    + hole.samples.flat_map(sample_bytes)
    + hole.surveys.flat_map(survey_bytes)
}

pub spec fn head_bytes(hole: raw.Hole) -> [u8] {
  name_bytes(hole.name)
    + i32_bytes(hole.collar)
    + i16_bytes(hole.dip)
    + u24_bytes(hole.length)
    + u32_bytes(hole.rocks.size)
    + u32_bytes(hole.samples.size)
}

pub spec fn survey_count_bytes(count: Int, surveyed: Bool) -> [u8] {
  opaque
  if surveyed { u32_bytes(count) } else { [] }
}

pub spec fn rock_bytes(rock: raw.Rock) -> [u8] {
  opaque
  u24_bytes(rock.from) + u24_bytes(rock.to) + name_bytes(rock.name)
}

pub spec fn sample_bytes(sample: raw.Sample) -> [u8] {
  opaque
  u24_bytes(sample.from)
    + u24_bytes(sample.to)
    + i32_bytes(sample.copper)
    + u24_bytes(sample.limit)
    + u16_bytes(sample.round)
}

pub spec fn survey_bytes(survey: raw.Survey) -> [u8] {
  opaque
  u24_bytes(survey.depth) + i16_bytes(survey.dip)
}

pub spec fn name_bytes(name: raw.Name) -> [u8] {
  opaque
  [u8(name.size)] + name
}

// Numbers are little-endian, and negative ones are in two's complement.
pub spec fn u16_bytes(n: Int) -> [u8] {
  opaque
  [byte(n), byte(n >> 8)]
}

pub spec fn u24_bytes(n: Int) -> [u8] {
  opaque
  [byte(n), byte(n >> 8), byte(n >> 16)]
}

pub spec fn u32_bytes(n: Int) -> [u8] {
  opaque
  [byte(n), byte(n >> 8), byte(n >> 16), byte(n >> 24)]
}

pub spec fn i16_bytes(n: Int) -> [u8] {
  opaque
  u16_bytes(if n < 0 { n + (1 << 16) } else { n })
}

pub spec fn i32_bytes(n: Int) -> [u8] {
  opaque
  u32_bytes(if n < 0 { n + (1 << 32) } else { n })
}

spec fn byte(n: Int) -> u8 { u8(n.floor_mod(256)) }
