// The reader that replaces the C one. legacy/dcl.h gives the layout.
import crc
import cursor { Cursor }
import ./raw { Damage }

const magic = "DCL1"
const checksum_size = 4

pub fn read(log: [u8]) -> List<raw.Hole> {
  claim never panics
  claim if succeeds {
    log.size >= 8 and log.le32(log.size - 4) == crc.crc32(0, log[..log.size - 4])
  }

  if not log.starts_with(magic) { fail Damage.not_a_log }
  if log.size < magic.size + checksum_size { fail Damage.cut_short }
  end = log.size - checksum_size
  if log.le32(end) != crc.crc32(0, log[..end]) { fail Damage.bad_checksum }

  var input = cursor.new(log[magic.size..end])
  holes = read_holes(edit input) catch cursor.Error(_) { fail Damage.cut_short }
  if not input.is_at_end() { fail Damage.extra_bytes }
  holes
}

// A count may be a lie, so here and in read_hole a list grows only as its records are read.
fn read_holes(edit input: Cursor) -> List<raw.Hole> {
  var holes = List<raw.Hole>()
  for _ in 0..input.le32() { holes.push(read_hole(edit input)) }
  holes
}

fn read_hole(edit input: Cursor) -> raw.Hole {
  var hole = raw.Hole {
    name: read_name(edit input),
    collar: i32.wrap(input.le32()),
    dip: i16.wrap(input.le16()),
    length: input.le24(),
  }

  rock_count = input.le32()
  sample_count = input.le32()
  for _ in 0..rock_count { hole.rocks.push(read_rock(edit input)) }
  for _ in 0..sample_count { hole.samples.push(read_sample(edit input)) }
  hole
}

fn read_rock(edit input: Cursor) -> raw.Rock {
  raw.Rock { from: input.le24(), to: input.le24(), name: read_name(edit input) }
}

fn read_sample(edit input: Cursor) -> raw.Sample {
  raw.Sample {
    from: input.le24(),
    to: input.le24(),
    copper: i32.wrap(input.le32()),
    limit: input.le24(),
    round: input.le16(),
  }
}

fn read_name(edit input: Cursor) -> raw.Name {
  size = input.u8()
  copy input.bytes(size)
}
