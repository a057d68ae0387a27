import ./examples { holes_header, rocks_header, samples_header, small_holes, surveys_header }
import ./printing { table_text }
import ./tables { Table }

fn draft_of(hole_rows: Str, allow_upward: Bool = false, allow_line_breaks: Bool = false) -> Draft {
  var draft = Draft(allow_upward, allow_line_breaks)
  draft.add_holes(holes_header + hole_rows)
  draft
}

// Reads one table. Unless it's the table of holes, its holes are those named, and are 10 m long.
pub fn log_from(
  table: Table,
  text: Str,
  names: [Text] = ["A"],
  allow_upward: Bool = false,
  allow_line_breaks: Bool = false,
) -> List<raw.Hole> {
  hole_rows = if table is :holes { "" } else { names.map(name => "{name},0,0,10\n").join("") }
  var draft = draft_of(hole_rows, allow_upward, allow_line_breaks)
  match table {
    :holes => draft.add_holes(text)
    :rocks => draft.add_rocks(text)
    :samples => draft.add_samples(text)
    :surveys => draft.add_surveys(text)
  }

  draft.finish()
}

// Returns why `log_from` refuses a table, or "accepted".
pub fn complaint_about(
  table: Table,
  text: Str,
  names: [Text] = ["A"],
  allow_upward: Bool = false,
  allow_line_breaks: Bool = false,
) -> Text {
  _ = log_from(table, text, names, allow_upward, allow_line_breaks) catch e { return e.message }
  "accepted"
}

// The same, for rows under their table's usual header.
pub fn complaint_about_rows(table: Table, rows: Str, allow_upward: Bool = false) -> Text {
  complaint_about(table, header_line(table) + rows, allow_upward: allow_upward)
}

table header_line(table: Table) -> Str {
  :holes   => holes_header
  :rocks   => rocks_header
  :samples => samples_header
  :surveys => surveys_header
}

pub fn header_with_notes(table: Table) -> Text { "{header_line(table).trim()},notes\n" }

pub fn header_of(table: Table) -> List<Text> { csv.rows(header_line(table), ',')[0] }

// The cells of a row with nothing wrong in it, in the order of its table's header.
pub fn sound_row(table: Table, hole: Str) -> List<Text> {
  match table {
    :holes => [hole, "-5.5", "-60", "10"]
    :rocks => [hole, "0", "1.5", "skarn"]
    :samples => [hole, "0", "1.5", "-1", "", "1"]
    :surveys => [hole, "1.5", "-60"]
  }
}

test "rows become the records of a log" {
  var draft = draft_of("A1,-0.002,-90,197.121\n")
  draft.add_rocks("\u{feff}Rock, Hole,notes,from_m,to_m\r\nAND, A1 ,\"grey, hard\",0.001,0.512\r\n")
  draft.add_samples(samples_header + "A1,0.005,65.536,-3,10,258\n")
  expect draft.finish() == small_holes()
}

test "each hole keeps its rows in order, however they're mixed with those of other holes" {
  var draft = draft_of("B,0,0,1\nA,0,0,1\n")
  draft.add_samples(samples_header + "A,0,1,30,,2\nB,0,1,20,,1\nA,0,1,10,,1\nA,0,1,30,,2\n")
  expect draft.finish().map(hole => hole.samples.map(sample => Int(sample.copper)))
    == [[20], [30, 10, 30]]
}

// Gives generated records awkward names that are allowed, and moves their numbers into range.
fn made_valid(hole: raw.Hole, at: Size) -> raw.Hole {
  var valid = raw.Hole {
    ..hole,
    name: copy "Ñ \"{at}\", b".bytes,
    dip: hole.dip % 9001,
    length: max(hole.length, 1),
  }

  for nth, edit rock in valid.rocks {
    rock.to = rock.to.clamp(1, valid.length)
    rock.from = rock.from % rock.to
    rock.name = copy ["-1", "pórfido, gris", "x".repeat(255)][nth % 3].bytes
  }

  for edit sample in valid.samples {
    sample.to = sample.to.clamp(1, valid.length)
    sample.from = sample.from % sample.to
    sample.copper = sample.copper % if sample.copper < 0 { 4 } else { 1_000_001 }
    sample.limit = max(sample.limit % 1_000_001, if sample.copper == -3 { 1 } else { 0 })
  }

  for edit survey in valid.surveys {
    survey.depth = survey.depth % (valid.length + 1)
    survey.dip = survey.dip % 9001
  }

  valid
}

test "a valid log's tables read back as the same log" (generated: List<raw.Hole>) {
  log = List.filled_by(generated.size, at => made_valid(generated[at], at))
  var draft = Draft(allow_upward: true)
  draft.add_holes(table_text(log, :holes))
  draft.add_rocks(table_text(log, :rocks))
  draft.add_samples(table_text(log, :samples))
  draft.add_surveys(table_text(log, :surveys))
  expect draft.finish() == log
}

expect complaint_about_rows(:holes, "A,-2147483.648,90,16777.215", allow_upward: true) == "accepted"

expect complaint_about_rows(:holes, "A,0,0,1\nA,0,0,1")
  == "line 3: an earlier hole has the same name"

expect complaint_about_rows(:holes, "A,0,-600,1")
  == "line 2: the dip has to be from -90 to 90 degrees"

expect complaint_about_rows(:holes, "{"A".repeat(256)},0,0,1")
  == "line 2: a name has to fit in 255 bytes"

expect complaint_about_rows(:holes, "A,0,0,16777.216")
  == "length_m: must be 0 to 16777.215, on line 2"

expect complaint_about_rows(:holes, "A,0,90.01,1", allow_upward: true)
  == "line 2: the dip has to be from -90 to 90 degrees"

expect complaint_about_rows(:holes, "{"A".repeat(255)},0,0,1") == "accepted"

test "a dip needs upward holes to be allowed exactly if it's above 0" {
  for dip in ["-90", "-0.01", "-0", "0", "+0.00"] {
    expect complaint_about_rows(:holes, "A,0,{dip},1") == "accepted"
  }

  for dip in ["0.01", "+45", "90", "90.01", "600"] {
    expect complaint_about_rows(:holes, "A,0,{dip},1") == "line 2: {RowProblem.upward.message}"
  }
}

expect complaint_about_rows(:rocks, "a,0,1,skarn")
  == "line 2: the table of holes has no hole by that name"

expect complaint_about_rows(:rocks, "A,2,1,skarn")
  == "line 2: the interval has to end deeper than it starts"

expect complaint_about_rows(:samples, "B,0,1,5,,1")
  == "line 2: the table of holes has no hole by that name"

expect complaint_about_rows(:samples, "A,0,10.001,5,,1")
  == "line 2: the interval goes past the end of the hole"

// A blank isn't taken for zero copper, and neither a depth nor a grade is rounded.
expect complaint_about_rows(:samples, "A,0,1,,,1")
  == "cu_ppm: is empty, but must be a whole number, on line 2"

expect complaint_about_rows(:samples, "A,0,1,0.45,,1")
  == "cu_ppm: must be a whole number, on line 2"

expect complaint_about_rows(:samples, "A,0,1.0005,5,,1")
  == "to_m: must be a number with at most 3 decimal places, on line 2"

// A number that doesn't fit its field is refused, and never wrapped.
expect complaint_about_rows(:samples, "A,0,1,4294967295.000,,1")
  == "cu_ppm: must be from -2147483648 to 2147483647, on line 2"

expect complaint_about_rows(:samples, "A,0,1,5,16777216,1")
  == "limit_ppm: must be 0 to 16777215, on line 2"

expect complaint_about_rows(:samples, "A,0,1,5,,65536")
  == "round: must be from 0 to 65535, on line 2"

expect complaint_about_rows(:samples, "A,0,1,5,,-1.000")
  == "round: must be from 0 to 65535, on line 2"

test "zeros after the point never change a number, and a fraction is never a whole one" {
  zeros = "0".repeat(each(1, 2, 3, 4, 5, 6, 9, 40))
  for cells in [
    ["0", "1", "0", "0", "0"],
    ["1", "2", "450", "5", "12"],
    ["2", "10", "+4500", "1000", "65535"],
    ["0", "1", "1000000", "1000000", "1"],
    ["0", "1", "-1", "1", "1"],
    ["0", "1", "-2", "1", "1"],
    ["0", "1", "-3", "100", "1"],
  ] {
    expected = log_from(:samples, "{samples_header}A,{cells.join(",")}")
    for at, column in header_of(:samples)[1..] {
      var row = cells.map(cell => copy cell)
      row[at] = "{cells[at]}.{zeros}"
      expect log_from(:samples, "{samples_header}A,{row.join(",")}") == expected
      if column.ends_with("_m") { continue }

      for fraction in ["4.5{zeros}", "4.{zeros}1", "\"4,{zeros}\"", "4.{zeros}.{zeros}"] {
        row[at] = fraction
        expect complaint_about_rows(:samples, "A,{row.join(",")}")
          == "{column}: must be a whole number, on line 2"
      }
    }
  }
}

expect complaint_about_rows(:surveys, "A,10,-90\nA,0,0\nA,10,-0") == "accepted"
expect complaint_about_rows(:surveys, "A,5,90", allow_upward: true) == "accepted"

expect complaint_about_rows(:surveys, "A,10.001,-60")
  == "line 2: the survey is past the end of the hole"

expect complaint_about_rows(:surveys, "A,-0.001,-60")
  == "depth_m: must be 0 to 16777.215, on line 2"

expect complaint_about_rows(:surveys, "B,5,-60")
  == "line 2: the table of holes has no hole by that name"

expect complaint_about_rows(:surveys, "A,5,-60.001")
  == "dip_deg: must be a number with at most 2 decimal places, on line 2"

test "a survey's dip is judged like a hole's, even if a later row replaces it" {
  dip = each("-600", "-90.01", "-90", "-0", "+0.00", "0.01", "90", "90.01", "600", "", "down")
  allow_upward = each(false, true)
  expect complaint_about_rows(:surveys, "A,5,{dip}\nA,5,-60", allow_upward)
    == complaint_about_rows(:holes, "A,0,{dip},1", allow_upward)
}

test "of two mistakes in a hole's row, the one that's checked first is reported" {
  long = "A".repeat(256)
  for (rows, complaint) in [
    ("A,0,0,1\nA,0,45,1", "line 3: {holes.Problem.repeated_name.message}"),
    ("{long},0,45,1", "line 2: {RowProblem.upward.message}"),
    ("{long},0,-600,1", "line 2: {RowProblem.long_name.message}"),
    ("A,0,-91,0", "line 2: {holes.Problem.bad_dip.message}"),
  ] {
    expect complaint_about_rows(:holes, rows) == complaint
  }
}
