// Compares what the old reader and the new one found in the same log, record by record.
import ./printing
import ./raw

pub type Reading = read(List<raw.Hole>) | refused(raw.Damage)

// Returns a line for each record that differs.
pub fn differences(in_c: Reading, in_stet: Reading) -> List<Text> {
  claim result.is_empty() == (in_c == in_stet)

  var lines = List<Text>()
  if in_c == in_stet { return lines }

  lines.push(difference("log", summary(in_c), summary(in_stet)))
  if in_c is :read(c_holes) and in_stet is :read(stet_holes) {
    lines.append(hole_differences(c_holes, stet_holes))
  }

  lines
}

pub fn summary(reading: Reading) -> Text {
  match reading {
    :refused(damage) => damage.message
    :read(holes) => {
      rocks = holes.sum(hole => hole.rocks.size).with_noun("rock interval", "rock intervals")
      samples = holes.sum(hole => hole.samples.size).with_noun("sample", "samples")
      start = "{holes.size.with_noun("hole", "holes")}, {rocks}"
      match holes.sum(hole => hole.surveys.size) {
        0 => "{start} and {samples}"
        count => "{start}, {samples} and {count.with_noun("survey", "surveys")}"
      }
    }
  }
}

fn hole_differences(c_holes: [raw.Hole], stet_holes: [raw.Hole]) -> List<Text> {
  var lines =
    record_differences("hole", c_holes.map(head), stet_holes.map(head), printing.hole_cells)
  for at, in_c in c_holes {
    in_stet = stet_holes.get(at) else break  // The missing holes are listed above.
    place = "hole {at + 1}"
    lines.append(
      record_differences(
        "{place}, rock",
        in_c.rocks,
        in_stet.rocks,
        rock => printing.rock_cells(in_c, rock),
      )
    )
    lines.append(
      record_differences(
        "{place}, sample",
        in_c.samples,
        in_stet.samples,
        sample => printing.sample_cells(in_c, sample),
      )
    )
    lines.append(
      record_differences(
        "{place}, survey",
        in_c.surveys,
        in_stet.surveys,
        survey => printing.survey_cells(in_c, survey),
      )
    )
  }

  lines
}

fn head(hole: raw.Hole) -> raw.Hole { raw.Hole { ..hole, rocks: [], samples: [], surveys: [] } }

fn record_differences<T: Equal>(
  kind: Str,
  in_c: [T],
  in_stet: [T],
  cells: fn(T) -> List<Text>,
) -> List<Text> {
  var lines = List<Text>()
  for at in 0..max(in_c.size, in_stet.size) {
    if at < in_c.size and at < in_stet.size and in_c[at] == in_stet[at] { continue }
    c_text = if at < in_c.size { cells(in_c[at]).join(",") } else { "nothing" }
    stet_text = if at < in_stet.size { cells(in_stet[at]).join(",") } else { "nothing" }
    lines.push(difference("{kind} {at + 1}", c_text, stet_text))
  }

  lines
}

fn difference(place: Str, in_c: Str, in_stet: Str) -> Text {
  "{place}: old reader: {in_c}; new reader: {in_stet}"
}
