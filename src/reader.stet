// The reader that replaces the C one. legacy/dcl.h gives the layout.
import crc
import cursor { Cursor }
import ./layout
import ./raw { Damage }

const magic = "DCL1"
const checksum_size = 4

pub fn read(log: [u8]) -> List<raw.Hole> {
  claim never panics
  claim if succeeds {
    log.size >= 8 and log.le32(log.size - 4) == crc.crc32(0, log[..log.size - 4])
  }

  // Every byte of a log that's accepted is accounted for, each in the field that the layout gives.
  claim if succeeds { layout.is_log_of(log, result) }

  if not log.starts_with(magic) { fail Damage.not_a_log }
  if log.size < magic.size + checksum_size { fail Damage.cut_short }
  end = log.size - checksum_size
  if log.le32(end) != crc.crc32(0, log[..end]) { fail Damage.bad_checksum }

  var input = cursor.new(log[magic.size..end])
  holes = read_holes(edit input) catch cursor.Error(_) { fail Damage.cut_short }
  if not input.is_at_end() { fail Damage.extra_bytes }
  holes
}

// A count may be a lie, so here and in read_hole a list grows only as its records are read.
fn read_holes(edit input: Cursor) -> List<raw.Hole> {
  claim if succeeds {
    layout.fits(result) and old input.rest == layout.holes_bytes(result) + input.rest
  }

  count = read_u32(edit input)
  var holes = List<raw.Hole>()
  for at in 0..count {
    invariant holes.size == at and layout.fits(holes)
    invariant old input.rest
      == layout.u32_bytes(count) + holes.flat_map(layout.hole_bytes) + input.rest

    holes.push(read_hole(edit input))
  }

  holes
}

fn read_hole(edit input: Cursor) -> raw.Hole {
  claim if succeeds {
    layout.hole_fits(result) and old input.rest == layout.hole_bytes(result) + input.rest
  }

  name = read_name(edit input)
  collar = read_i32(edit input)
  dip = read_i16(edit input)
  length = read_u24(edit input)
  rock_count = read_u32(edit input)
  sample_count = read_u32(edit input)
  rocks = read_rocks(edit input, rock_count)
  samples = read_samples(edit input, sample_count)
  raw.Hole { name, collar, dip, length, rocks, samples }
}

fn read_rocks(edit input: Cursor, count: u32) -> List<raw.Rock> {
  claim if succeeds {
    result.size == count and old input.rest == result.flat_map(layout.rock_bytes) + input.rest
  }

  var rocks = List<raw.Rock>()
  for at in 0..count {
    invariant rocks.size == at and old input.rest == rocks.flat_map(layout.rock_bytes) + input.rest

    rocks.push(read_rock(edit input))
  }

  rocks
}

fn read_samples(edit input: Cursor, count: u32) -> List<raw.Sample> {
  claim if succeeds {
    result.size == count and old input.rest == result.flat_map(layout.sample_bytes) + input.rest
  }

  var samples = List<raw.Sample>()
  for at in 0..count {
    invariant samples.size == at
      and old input.rest == samples.flat_map(layout.sample_bytes) + input.rest

    samples.push(read_sample(edit input))
  }

  samples
}

fn read_rock(edit input: Cursor) -> raw.Rock {
  claim if succeeds { old input.rest == layout.rock_bytes(result) + input.rest }

  raw.Rock { from: read_u24(edit input), to: read_u24(edit input), name: read_name(edit input) }
}

fn read_sample(edit input: Cursor) -> raw.Sample {
  claim if succeeds { old input.rest == layout.sample_bytes(result) + input.rest }

  raw.Sample {
    from: read_u24(edit input),
    to: read_u24(edit input),
    copper: read_i32(edit input),
    limit: read_u24(edit input),
    round: read_u16(edit input),
  }
}

fn read_name(edit input: Cursor) -> raw.Name {
  claim if succeeds { old input.rest == layout.name_bytes(result) + input.rest }

  size = input.u8()
  copy input.bytes(size)
}

fn read_u16(edit input: Cursor) -> u16 {
  claim if succeeds { old input.rest == layout.u16_bytes(result) + input.rest }

  input.le16()
}

fn read_u24(edit input: Cursor) -> raw.U24 {
  claim if succeeds { old input.rest == layout.u24_bytes(result) + input.rest }

  input.le24()
}

fn read_u32(edit input: Cursor) -> u32 {
  claim if succeeds { old input.rest == layout.u32_bytes(result) + input.rest }

  input.le32()
}

fn read_i16(edit input: Cursor) -> i16 {
  claim if succeeds { old input.rest == layout.i16_bytes(result) + input.rest }

  i16.wrap(read_u16(edit input))
}

fn read_i32(edit input: Cursor) -> i32 {
  claim if succeeds { old input.rest == layout.i32_bytes(result) + input.rest }

  i32.wrap(read_u32(edit input))
}
