// The reader that replaces the C one. legacy/dcl.h gives the layout.
import crc
import cursor { Cursor }
import ./layout
import ./raw { Damage }

const magic = "DCL1"
const survey_magic = "DCL2"
pub const magic_size = magic.size
const checksum_size = 4

// Says whether these bytes begin as a log does.
pub fn has_magic(bytes: [u8]) -> Bool {
  bytes.starts_with(magic) or bytes.starts_with(survey_magic)
}

pub fn read(log: [u8]) -> List<raw.Hole> {
  claim never panics

  // This follows from the next claim. It's said by itself so that the refusal of a damaged log
  // doesn't rest on layout.stet, which a change to the format would edit along with this reader.
  claim if succeeds {
    log.size >= 8 and log.le32(log.size - 4) == crc.crc32(0, log[..log.size - 4])
  }

  // Every byte of a log that's accepted is accounted for, each in the field that the layout gives.
  claim if succeeds { layout.is_log_of(log, result) }

  // Every log that follows the layout is accepted, and gives just the holes that it holds.
  claim every stored: List<raw.Hole> {
    if layout.is_log_of(log, stored) { succeeds and result == stored }
  }

  if not has_magic(log) { fail Damage.not_a_log }
  surveyed = log.starts_with(survey_magic)
  if log.size < magic_size + checksum_size { fail Damage.cut_short }
  end = log.size - checksum_size
  if log.le32(end) != crc.crc32(0, log[..end]) { fail Damage.bad_checksum }

  var input = cursor.new(log[magic_size..end])
  holes = read_holes(edit input, surveyed) catch cursor.Error(_) { fail Damage.cut_short }
  if not input.is_at_end() { fail Damage.extra_bytes }
  if surveyed and holes.all(hole => hole.surveys.is_empty()) { fail Damage.not_a_log }
  holes
}

// Each function below has the same two claims as `read`: what it consumed is the layout of what it
// returns, and if the layout of some value comes next, it returns that value.

// A count may be a lie, so here and below a list grows only as its records are read.
fn read_holes(edit input: Cursor, surveyed: Bool) -> List<raw.Hole> {
  claim if succeeds {
    layout.fits(result, surveyed)
      and old input.rest == layout.holes_bytes(result, surveyed) + input.rest
  }

  claim every stored: List<raw.Hole> {
    if layout.fits(stored, surveyed)
        and (old input.rest).starts_with(layout.holes_bytes(stored, surveyed)) {
      succeeds and result == stored
    }
  }

  count = read_u32(edit input)
  var holes = List<raw.Hole>()
  for at in 0..count {
    invariant holes.size == at and layout.fits(holes, surveyed)
    invariant old input.rest
      == layout.u32_bytes(count)
        + holes.flat_map(hole => layout.hole_bytes(hole, surveyed))
        + input.rest
    invariant every stored: List<raw.Hole> {
      if layout.fits(stored, surveyed)
          and (old input.rest).starts_with(layout.holes_bytes(stored, surveyed)) {
        count == stored.size and holes == stored[..at]
      }
    }

    holes.push(read_hole(edit input, surveyed))
  }

  holes
}

fn read_hole(edit input: Cursor, surveyed: Bool) -> raw.Hole {
  claim if succeeds {
    layout.hole_fits(result, surveyed)
      and old input.rest == layout.hole_bytes(result, surveyed) + input.rest
  }

  claim every stored: raw.Hole {
    if layout.hole_fits(stored, surveyed)
        and (old input.rest).starts_with(layout.hole_bytes(stored, surveyed)) {
      succeeds and result == stored
    }
  }

  name = read_name(edit input)
  collar = read_i32(edit input)
  dip = read_i16(edit input)
  length = read_u24(edit input)
  rock_count = read_u32(edit input)
  sample_count = read_u32(edit input)
  survey_count = read_survey_count(edit input, surveyed)
  rocks = read_rocks(edit input, rock_count)
  samples = read_samples(edit input, sample_count)
  surveys = read_surveys(edit input, survey_count)
  raw.Hole { name, collar, dip, length, rocks, samples, surveys }
}

fn read_survey_count(edit input: Cursor, surveyed: Bool) -> u32 {
  claim if succeeds {
    (surveyed or result == 0)
      and old input.rest == layout.survey_count_bytes(result, surveyed) + input.rest
  }

  claim every stored: u32 {
    if (surveyed or stored == 0)
        and (old input.rest).starts_with(layout.survey_count_bytes(stored, surveyed)) {
      succeeds and result == stored
    }
  }

  if surveyed { read_u32(edit input) } else { 0 }
}

fn read_rocks(edit input: Cursor, count: u32) -> List<raw.Rock> {
  claim if succeeds {
    result.size == count and old input.rest == result.flat_map(layout.rock_bytes) + input.rest
  }

  claim every stored: List<raw.Rock> {
    if stored.size == count and (old input.rest).starts_with(stored.flat_map(layout.rock_bytes)) {
      succeeds and result == stored
    }
  }

  var rocks = List<raw.Rock>()
  for at in 0..count {
    // These are the two claims, for the rocks so far.
    invariant rocks.size == at and old input.rest == rocks.flat_map(layout.rock_bytes) + input.rest
    invariant every stored: List<raw.Rock> {
      if stored.size == count and (old input.rest).starts_with(stored.flat_map(layout.rock_bytes)) {
        rocks == stored[..at]
      }
    }

    rocks.push(read_rock(edit input))
  }

  rocks
}

fn read_samples(edit input: Cursor, count: u32) -> List<raw.Sample> {
  claim if succeeds {
    result.size == count and old input.rest == result.flat_map(layout.sample_bytes) + input.rest
  }

  claim every stored: List<raw.Sample> {
    if stored.size == count and (old input.rest).starts_with(stored.flat_map(layout.sample_bytes)) {
      succeeds and result == stored
    }
  }

  var samples = List<raw.Sample>()
  for at in 0..count {
    invariant samples.size == at
      and old input.rest == samples.flat_map(layout.sample_bytes) + input.rest
    invariant every stored: List<raw.Sample> {
      if stored.size == count
          and (old input.rest).starts_with(stored.flat_map(layout.sample_bytes)) {
        samples == stored[..at]
      }
    }

    samples.push(read_sample(edit input))
  }

  samples
}

fn read_surveys(edit input: Cursor, count: u32) -> List<raw.Survey> {
  claim if succeeds {
    result.size == count and old input.rest == result.flat_map(layout.survey_bytes) + input.rest
  }

  claim every stored: List<raw.Survey> {
    if stored.size == count and (old input.rest).starts_with(stored.flat_map(layout.survey_bytes)) {
      succeeds and result == stored
    }
  }

  var surveys = List<raw.Survey>()
  for at in 0..count {
    invariant surveys.size == at
      and old input.rest == surveys.flat_map(layout.survey_bytes) + input.rest
    invariant every stored: List<raw.Survey> {
      if stored.size == count
          and (old input.rest).starts_with(stored.flat_map(layout.survey_bytes)) {
        surveys == stored[..at]
      }
    }

    surveys.push(read_survey(edit input))
  }

  surveys
}

fn read_rock(edit input: Cursor) -> raw.Rock {
  claim if succeeds { old input.rest == layout.rock_bytes(result) + input.rest }
  claim every stored: raw.Rock {
    if (old input.rest).starts_with(layout.rock_bytes(stored)) { succeeds and result == stored }
  }

  raw.Rock { from: read_u24(edit input), to: read_u24(edit input), name: read_name(edit input) }
}

fn read_sample(edit input: Cursor) -> raw.Sample {
  claim if succeeds { old input.rest == layout.sample_bytes(result) + input.rest }
  claim every stored: raw.Sample {
    if (old input.rest).starts_with(layout.sample_bytes(stored)) { succeeds and result == stored }
  }

  raw.Sample {
    from: read_u24(edit input),
    to: read_u24(edit input),
    copper: read_i32(edit input),
    limit: read_u24(edit input),
    round: read_u16(edit input),
  }
}

fn read_survey(edit input: Cursor) -> raw.Survey {
  claim if succeeds { old input.rest == layout.survey_bytes(result) + input.rest }
  claim every stored: raw.Survey {
    if (old input.rest).starts_with(layout.survey_bytes(stored)) { succeeds and result == stored }
  }

  raw.Survey { depth: read_u24(edit input), dip: read_i16(edit input) }
}

fn read_name(edit input: Cursor) -> raw.Name {
  claim if succeeds { old input.rest == layout.name_bytes(result) + input.rest }
  claim every stored: raw.Name {
    if (old input.rest).starts_with(layout.name_bytes(stored)) { succeeds and result == stored }
  }

  size = input.u8()
  copy input.bytes(size)
}

fn read_u16(edit input: Cursor) -> u16 {
  claim if succeeds { old input.rest == layout.u16_bytes(result) + input.rest }
  claim every stored: u16 {
    if (old input.rest).starts_with(layout.u16_bytes(stored)) { succeeds and result == stored }
  }

  input.le16()
}

fn read_u24(edit input: Cursor) -> raw.U24 {
  claim if succeeds { old input.rest == layout.u24_bytes(result) + input.rest }
  claim every stored: raw.U24 {
    if (old input.rest).starts_with(layout.u24_bytes(stored)) { succeeds and result == stored }
  }

  input.le24()
}

fn read_u32(edit input: Cursor) -> u32 {
  claim if succeeds { old input.rest == layout.u32_bytes(result) + input.rest }
  claim every stored: u32 {
    if (old input.rest).starts_with(layout.u32_bytes(stored)) { succeeds and result == stored }
  }

  input.le32()
}

fn read_i16(edit input: Cursor) -> i16 {
  claim if succeeds { old input.rest == layout.i16_bytes(result) + input.rest }
  claim every stored: i16 {
    if (old input.rest).starts_with(layout.i16_bytes(stored)) { succeeds and result == stored }
  }

  i16.wrap(read_u16(edit input))
}

fn read_i32(edit input: Cursor) -> i32 {
  claim if succeeds { old input.rest == layout.i32_bytes(result) + input.rest }
  claim every stored: i32 {
    if (old input.rest).starts_with(layout.i32_bytes(stored)) { succeeds and result == stored }
  }

  i32.wrap(read_u32(edit input))
}
