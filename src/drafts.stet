// Builds a log's records from the rows of its tables.
import csv
import ./csv_rows
import ./holes { Hole }
import ./raw
import ./tables { Degrees, HoleRow, RockRow, SampleRow, SurveyRow }

// What can be wrong with a row, besides the `holes.Problem`s that a record of a log can have too.
table RowProblem | message: Str {
  long_name      | "a name has to fit in 255 bytes"
  unknown_hole   | "the table of holes has no hole by that name"
  upward         | "down has to be negative, so a dip above 0 needs --allow-upward (for a hole that really goes up)"
}

// Collects rows into a log. Each row is checked as it's added, so that a mistake is reported by its
// line. What a check returns isn't kept, since a log holds the numbers and not what they mean. Add
// the holes first.
pub type Draft { allow_upward: Bool, allow_line_breaks: Bool, by_name: Map<Text, raw.Hole> }
  claim every name, hole in @by_name {
    holes.is_valid_hole(hole)
      and hole.name == name.bytes
      and (@allow_upward or holes.never_rises(hole))
  }

// Many mines write down as positive, and a table can't say which it means. So a dip above 0 is
// refused unless `allow_upward` says that it's meant. Nor can it tell a note of several lines from
// rows that stray quotes have joined, so a line break in a cell needs `allow_line_breaks`.
pub fn Draft.new(allow_upward: Bool, allow_line_breaks: Bool = false) -> Draft {
  Draft { allow_upward, allow_line_breaks, by_name: Map() }
}

pub fn Draft.add_holes(edit self, table: Str) {
  add_rows<HoleRow>(table, @allow_line_breaks, row => {
    if @by_name.has(row.hole) { fail holes.Problem.repeated_name }
    check_direction(row.dip_deg, @allow_upward)
    hole = raw.Hole {
      name: to_name(row.hole),
      collar: i32(row.collar_m.units),
      dip: to_dip(row.dip_deg),
      length: row.length_m.units,
    }

    _ = Hole.start(hole)
    @by_name[row.hole] = hole
  })
}

pub fn Draft.add_rocks(edit self, table: Str) {
  add_rows<RockRow>(table, @allow_line_breaks, row => {
    edit hole = @by_name.get(row.hole) else fail RowProblem.unknown_hole
    rock = raw.Rock { from: row.from_m.units, to: row.to_m.units, name: to_name(row.rock) }
    _ = holes.check_rock(rock, hole.length)
    hole.rocks.push(rock)
  })
}

pub fn Draft.add_samples(edit self, table: Str) {
  add_rows<SampleRow>(table, @allow_line_breaks, row => {
    edit hole = @by_name.get(row.hole) else fail RowProblem.unknown_hole
    sample = raw.Sample {
      from: row.from_m.units,
      to: row.to_m.units,
      copper: i32(row.cu_ppm.units),
      limit: row.limit_ppm?.units else 0,
      round: u16(row.round.units),
    }

    _ = holes.check_sample(sample, hole.length)
    hole.samples.push(sample)
  })
}

pub fn Draft.add_surveys(edit self, table: Str) {
  add_rows<SurveyRow>(table, @allow_line_breaks, row => {
    edit hole = @by_name.get(row.hole) else fail RowProblem.unknown_hole
    check_direction(row.dip_deg, @allow_upward)
    survey = raw.Survey { depth: row.depth_m.units, dip: to_dip(row.dip_deg) }
    _ = holes.check_survey(survey, hole.length)
    hole.surveys.push(survey)
  })
}

pub fn Draft.finish(self) -> List<raw.Hole> {
  // So `pack` never saves a log that `pieces` or `grades` would refuse.
  claim holes.is_valid_log(result)
  claim @allow_upward or every hole in result { holes.never_rises(hole) }

  @by_name.values()
}

fn check_direction(dip: Degrees, allow_upward: Bool) {
  if dip > 0 and not allow_upward { fail RowProblem.upward }
}

// These two only fit a value into its field. Whether it makes sense is for holes.stet to say.
fn to_dip(dip: Degrees) -> i16 { i16.of(dip.units) else fail holes.Problem.bad_dip }

fn to_name(text: Str) -> raw.Name {
  if text.size > 255 { fail RowProblem.long_name }
  copy text.bytes
}

// Passes each row to `add`, and reports a problem with it by its line.
fn add_rows<Row: csv.Csv + Owned>(
  table: Str,
  allow_line_breaks: Bool,
  add: fn(Row) fails RowProblem | holes.Problem,
) {
  csv_rows.each_row<Row>(table, allow_line_breaks, (row, line) => {
    add(row) catch e {
      match e {
        RowProblem(problem) => fail csv_rows.on_line(line, problem.message)
        holes.Problem(problem) => fail csv_rows.on_line(line, problem.message)
      }
    }
  })
}
