// These tests call the real C code, in its sandbox.
import ./examples {
  small_body, small_holes, surveyed_body, surveyed_holes, with_checksum, without_surveys,
}

test "a log is packed as its layout says" {
  expect Legacy.pack(small_holes()) == with_checksum(small_body())
  expect Legacy.pack(surveyed_holes()) == with_checksum(surveyed_body())
}

test "what's packed is read back" (holes: List<raw.Hole>) {
  expect Legacy.read(Legacy.pack(holes)) == holes
  expect Legacy.read(Legacy.pack(without_surveys(holes))) == without_surveys(holes)
}

// A program from before surveys reads only what begins with DCL1.
test "a log begins with DCL1 exactly if it has no survey" (holes: List<raw.Hole>) {
  expect Legacy.pack(holes).starts_with("DCL1") == holes.all(hole => hole.surveys.is_empty())
  expect Legacy.pack(without_surveys(holes)).starts_with("DCL1")
}

test "each kind of damage is named" {
  body = each(small_body(), surveyed_body())
  expect Legacy.read("hole,from_m") fails :not_a_log
  expect Legacy.read(body + [0, 0, 0, 0]) fails :bad_checksum
  expect Legacy.read(with_checksum(body[..body.size - 1])) fails :cut_short
  expect Legacy.read(with_checksum(body + [0])) fails :extra_bytes
}

test "a count of four billion in a short log is refused" {
  expect Legacy.read(with_checksum(concat(["DCL1", [0xff; 4]]))) fails :cut_short
}
