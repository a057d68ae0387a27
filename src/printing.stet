// Prints a log's records as they're stored, for `dump` and `compare`.
import csv
import ./names
import ./raw
import ./tables { Degrees, Meters, Table }

// Returns one table of a log as it's stored, in the form that `pack` reads.
pub fn table_text(log: [raw.Hole], table: Table) -> Text {
  var out = csv.Writer.for_programs(',', line_ending: :lf)
  out.write_row(table.columns())
  for hole in log {
    match table {
      :holes => out.write_row(hole_cells(hole))
      :rocks => for rock in hole.rocks { out.write_row(rock_cells(hole, rock)) }
      :samples => for sample in hole.samples { out.write_row(sample_cells(hole, sample)) }
      :surveys => for survey in hole.surveys { out.write_row(survey_cells(hole, survey)) }
    }
  }

  out.take_text()
}

pub fn hole_cells(hole: raw.Hole) -> List<Text> {
  [names.show(hole.name), meters(hole.collar), Degrees.units(hole.dip).text(), meters(hole.length)]
}

pub fn rock_cells(hole: raw.Hole, rock: raw.Rock) -> List<Text> {
  [names.show(hole.name), meters(rock.from), meters(rock.to), names.show(rock.name)]
}

pub fn sample_cells(hole: raw.Hole, sample: raw.Sample) -> List<Text> {
  limit = if sample.limit == 0 { "" } else { "{sample.limit}" }
  [
    names.show(hole.name),
    meters(sample.from),
    meters(sample.to),
    "{sample.copper}",
    limit,
    "{sample.round}",
  ]
}

pub fn survey_cells(hole: raw.Hole, survey: raw.Survey) -> List<Text> {
  [names.show(hole.name), meters(survey.depth), Degrees.units(survey.dip).text()]
}

pub fn meters(millimeters: Int) -> Text { Meters.units(millimeters).text() }
