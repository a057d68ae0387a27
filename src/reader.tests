import ./examples {
  small_body, small_holes, surveyed_body, surveyed_holes, with_checksum, without_surveys,
}
import ./legacy { Legacy }

expect read(with_checksum(small_body())) == small_holes()
expect read(with_checksum(surveyed_body())) == surveyed_holes()

test "it reads whatever the C module packs" (generated: List<raw.Hole>, keeps_surveys: Bool) {
  holes = if keeps_surveys { generated } else { without_surveys(generated) }
  expect read(Legacy.pack(holes)) == holes
}

test "both readers refuse a DCL2 with no survey" {
  bare_hole = concat([[1, 0, 0, 0], [1], "B", [0; 4], [0; 2], [1, 0, 0], [0; 12]])
  log = with_checksum(concat(["DCL2", each(List.filled(4, u8(0)), bare_hole)]))
  expect read(log) fails :not_a_log
  expect Legacy.read(log) fails :not_a_log
}

fn expect_readers_to_agree(log: [u8]) {
  holes = Legacy.read(log) catch damage {
    _ = read(log) catch same {
      expect same == damage
      return
    }

    panic("only the old reader refused the log")
  }

  expect read(log) == holes
}

test "the readers agree wherever a log is cut" {
  body = each(small_body(), surveyed_body())
  log = with_checksum(body)
  for size in 0..=log.size { expect_readers_to_agree(log[..size]) }
  for size in 0..=body.size { expect_readers_to_agree(with_checksum(body[..size])) }
}

// The checksum is made afterward, so that the changes reach the rest of each reader.
test "the readers agree on a changed log" (
  holes: List<raw.Hole>,
  keeps_surveys: Bool,
  changes: List<(u16, u8)>,
  extra: List<u8>,
) {
  log = Legacy.pack(if keeps_surveys { holes } else { without_surveys(holes) })
  var body = concat([log[..log.size - 4], extra])
  for (at, byte) in changes { body[Int(at) % body.size] = byte }
  expect_readers_to_agree(with_checksum(body))
}

test "every change to one byte is refused, or read alike if the checksum is mended" {
  body = each(small_body(), surveyed_body())
  log = with_checksum(body)
  for at in 0..log.size {
    for flipped in 1..=255 {
      var damaged = copy log
      damaged[at] ^= u8(flipped)
      expect read(damaged) fails Damage(_)
      expect_readers_to_agree(with_checksum(damaged[..body.size]))
    }
  }
}
