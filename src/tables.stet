// A log as the CSV tables that geologists keep: its holes, rocks, samples and surveys.
import csv
import ./holes { Hole }
import ./raw

pub type Meters = Decimal(3)  // So its units are millimeters.
pub type Degrees = Decimal(2)

// This isn't an integer type, for which csv refuses 450.000 in case the point marks thousands.
type Whole = Decimal(0)

// The ranges of the log's fields.
type Depth = Meters where 0 <= it <= 16_777.215
pub type Elevation = Meters where -2_147_483.648 <= it <= 2_147_483.647
type Limit = Whole where 0 <= it <= 16_777_215
type Round = Whole where 0 <= it <= 65_535, "must be from 0 to 65535"

type Copper = Whole
  where -2_147_483_648 <= it <= 2_147_483_647, "must be from -2147483648 to 2147483647"

data HoleRow { hole: Text, collar_m: Elevation, dip_deg: Degrees, length_m: Depth }
data RockRow { hole: Text, from_m: Depth, to_m: Depth, rock: Text }

data SampleRow {
  hole: Text,
  from_m: Depth,
  to_m: Depth,
  cu_ppm: Copper,
  limit_ppm: Limit?,
  round: Round,
}

data SurveyRow { hole: Text, depth_m: Depth, dip_deg: Degrees }

HoleRow is csv.Csv
RockRow is csv.Csv
SampleRow is csv.Csv
SurveyRow is csv.Csv

pub type Table = holes | rocks | samples | surveys

pub fn Table.columns(self) -> List<Text> {
  match self {
    :holes => csv.column_names<HoleRow>()
    :rocks => csv.column_names<RockRow>()
    :samples => csv.column_names<SampleRow>()
    :surveys => csv.column_names<SurveyRow>()
  }
}

// Says what's wrong, and on which line.
pub data BadTable { message: Text }

// What can be wrong with a row, besides the `holes.Problem`s that a record of a log can have too.
table RowProblem | message: Str {
  long_name      | "a name has to fit in 255 bytes"
  unknown_hole   | "the table of holes has no hole by that name"
  upward         | "down has to be negative, so a dip above 0 needs --allow-upward (for a hole that really goes up)"
}

// Collects rows into a log. Each row is checked as it's added, so that a mistake is reported by its
// line. What a check returns isn't kept, since a log holds the numbers and not what they mean. Add
// the holes first.
pub type Draft { allow_upward: Bool, allow_line_breaks: Bool, by_name: Map<Text, raw.Hole> }
  claim every name, hole in @by_name {
    holes.is_valid_hole(hole)
      and hole.name == name.bytes
      and (@allow_upward or holes.never_rises(hole))
  }

// Many mines write down as positive, and a table can't say which it means. So a dip above 0 is
// refused unless `allow_upward` says that it's meant. Nor can it tell a note of several lines from
// rows that stray quotes have joined, so a line break in a cell needs `allow_line_breaks`.
pub fn Draft.new(allow_upward: Bool, allow_line_breaks: Bool = false) -> Draft {
  Draft { allow_upward, allow_line_breaks, by_name: Map() }
}

pub fn Draft.add_holes(edit self, table: Str) {
  add_rows<HoleRow>(table, @allow_line_breaks, row => {
    if @by_name.has(row.hole) { fail holes.Problem.repeated_name }
    check_direction(row.dip_deg, @allow_upward)
    hole = raw.Hole {
      name: to_name(row.hole),
      collar: i32(row.collar_m.units),
      dip: to_dip(row.dip_deg),
      length: row.length_m.units,
    }

    _ = Hole.start(hole)
    @by_name[row.hole] = hole
  })
}

pub fn Draft.add_rocks(edit self, table: Str) {
  add_rows<RockRow>(table, @allow_line_breaks, row => {
    edit hole = @by_name.get(row.hole) else fail RowProblem.unknown_hole
    rock = raw.Rock { from: row.from_m.units, to: row.to_m.units, name: to_name(row.rock) }
    _ = holes.check_rock(rock, hole.length)
    hole.rocks.push(rock)
  })
}

pub fn Draft.add_samples(edit self, table: Str) {
  add_rows<SampleRow>(table, @allow_line_breaks, row => {
    edit hole = @by_name.get(row.hole) else fail RowProblem.unknown_hole
    sample = raw.Sample {
      from: row.from_m.units,
      to: row.to_m.units,
      copper: i32(row.cu_ppm.units),
      limit: row.limit_ppm?.units else 0,
      round: u16(row.round.units),
    }

    _ = holes.check_sample(sample, hole.length)
    hole.samples.push(sample)
  })
}

pub fn Draft.add_surveys(edit self, table: Str) {
  add_rows<SurveyRow>(table, @allow_line_breaks, row => {
    edit hole = @by_name.get(row.hole) else fail RowProblem.unknown_hole
    check_direction(row.dip_deg, @allow_upward)
    survey = raw.Survey { depth: row.depth_m.units, dip: to_dip(row.dip_deg) }
    _ = holes.check_survey(survey, hole.length)
    hole.surveys.push(survey)
  })
}

pub fn Draft.finish(self) -> List<raw.Hole> {
  // So `pack` never saves a log that `pieces` or `grades` would refuse.
  claim holes.is_valid_log(result)
  claim @allow_upward or every hole in result { holes.never_rises(hole) }

  @by_name.values()
}

fn check_direction(dip: Degrees, allow_upward: Bool) {
  if dip > 0 and not allow_upward { fail RowProblem.upward }
}

// These two only fit a value into its field. Whether it makes sense is for holes.stet to say.
fn to_dip(dip: Degrees) -> i16 { i16.of(dip.units) else fail holes.Problem.bad_dip }

fn to_name(text: Str) -> raw.Name {
  if text.size > 255 { fail RowProblem.long_name }
  copy text.bytes
}

// Passes each row to `add`, and reports a problem with it by its line.
fn add_rows<Row: csv.Csv + Owned>(
  table: Str,
  allow_line_breaks: Bool,
  add: fn(Row) fails RowProblem | holes.Problem,
) {
  each_row<Row>(table, allow_line_breaks, (row, line) => {
    add(row) catch e {
      match e {
        RowProblem(problem) => fail on_line(line, problem.message)
        holes.Problem(problem) => fail on_line(line, problem.message)
      }
    }
  })
}

fn on_line(line: Int, message: Str) -> BadTable { BadTable { message: "line {line}: {message}" } }

// Passes each row that has anything in it to `handle`, with the line on which it begins.
fn each_row<Row: csv.Csv + Owned>(
  table: Str,
  allow_line_breaks: Bool,
  handle: fn(Row, Int) fails BadTable,
) {
  strict = csv.repair(table, ',', csv.Leniency { trim_around_quotes: true })

  // This comes first, since a stray quote makes whatever follows it look wrong.
  if not allow_line_breaks { refuse_line_breaks(strict) }

  columns = csv.column_names<Row>()
  {
    text = tidied(strict, columns)
    var rows = reader_of(text, columns)
    while rows.next() { handle(decode<Row>(rows), rows.line) }
  } catch csv.ParseError(e) {
    fail BadTable { message: "{e}" }
  }
}

// Reads the header, which has to have each of `columns`. That also refuses an empty file, or the
// wrong table with no rows.
fn reader_of(text: Str, columns: [Text]) -> csv.Reader {
  var rows = csv.named_reader(text, ',')
  rows.rename_columns(column_name)
  for column in columns {
    if not rows.names.has(column) {
      fail BadTable { message: "there's no column named {column}" }
    }
  }

  rows
}

fn decode<Row: csv.Csv + Owned>(rows: csv.Reader) -> Row {
  rows.decode<Row>(csv.RecordOptions { trim_cells: true }) catch e {
    fail BadTable { message: in_plain_words("{e}") }
  }
}

// csv words its complaint about a Decimal(0) as it does for any other Decimal.
fn in_plain_words(complaint: Str) -> Text {
  complaint.replace("a number with at most 0 decimal places", "a whole number")
}

fn column_name(heading: Str) -> Text { heading.trim().lower_ascii() }

// Rewrites the parts of a table that mean nothing to `pack`, but that a reader with column names
// would refuse. Every line keeps its number, for messages.
fn tidied(table: Str, columns: [Text]) -> Text {
  var rows = csv.reader(table, ','), changes = List<csv.Change>()
  if not rows.next() { return table }

  // No heading may be repeated, so each that isn't one of `columns` gets its position in front. It
  // keeps its text, since that may have line breaks.
  for at, heading in rows.row {
    if columns.has(column_name(heading)) { continue }
    changes.push(:set(rows.row_number, at, "{at}: {heading}"))
  }

  // An empty row may have any number of cells, so it becomes a blank line, which the reader skips.
  while rows.next() {
    if rows.row.all(cell => cell.bytes.all(byte => byte is ' ' | '\t')) {
      changes.append([:remove(rows.row_number), :insert(rows.row_number, [])])
    }
  }

  if changes.is_empty() { return table }
  csv.with_changes(table, csv.Writer.for_programs(','), changes) catch csv.MissingRow(_) {
    panic("those rows were just read")
  }
}

const broken_cell_message = "a quote isn't closed before a line break (look for a stray quote, or give --allow-line-breaks if the cell really has several lines)"

fn refuse_line_breaks(table: Str) {
  if first_broken_cell(table) is some(line) { fail on_line(line, broken_cell_message) }
}

// Returns the line on which the first quoted cell with an LF or a CR begins. This doesn't use a
// csv.Reader, because the rows that a stray quote runs into often aren't valid CSV.
fn first_broken_cell(table: Str) -> Int? {
  var place = Place.cell_start, line = 1
  for byte in table.trim_prefix("\u{feff}").bytes {
    if place is :in_quotes and byte is '\n' | '\r' { return line }
    if byte == '\n' { line += 1 }
    place = place_after(place, byte)
  }

  none
}

type Place = cell_start | in_quotes | after_quotes | unquoted

table place_after(place: Place, byte: u8) -> Place {
  :in_quotes    | '"'         => :after_quotes
  :in_quotes    | _           => :in_quotes
  :cell_start   | '"'         => :in_quotes
  :after_quotes | '"'         => :in_quotes  // It was a doubled quote.
  _             | ',' or '\n' => :cell_start
  _             | _           => :unquoted
}
