// The CSV reports. They're meant for spreadsheets, so no name in them can run as a formula.
import csv
import ./holes { Copper, Hole }
import ./levels { Pit }
import ./pieces
import ./tables { meters }

pub fn piece_table(log: [Hole], pit: Pit) -> Text {
  var out = csv.Writer.for_people(',', line_ending: :lf)
  out.write_row([
    "hole", "from_m", "to_m", "level_m", "rock", "sample", "round", "status", "cu_ppm", "limit_ppm",
  ])
  for hole in log {
    for piece in pieces.cut(hole, pit) {
      out.write_row(
        [
          hole.name,
          meters(piece.from),
          meters(piece.to),
          meters(piece.floor),
          if piece.rock is some(at) { hole.rocks[at].name } else { "" },
          if piece.sample is some(at) { "{at + 1}" } else { "" },
          if piece.sample is some(at) { "{hole.samples[at].round}" } else { "" },
        ] + copper_cells(piece.copper)
      )
    }
  }

  out.take_text()
}

fn copper_cells(copper: Copper) -> List<Text> {
  match copper {
    :measured(ppm) => ["measured", "{ppm}", ""]
    :below_limit(limit) => ["below_limit", "", "{limit}"]
    :lost => ["lost", "", ""]
    :untested => ["untested", "", ""]
  }
}
