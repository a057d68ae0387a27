import ./examples { holes_header, rocks_header, samples_header, small_holes, surveys_header }
import ./printing { table_text }

fn draft_of(hole_rows: Str, allow_upward: Bool = false, allow_line_breaks: Bool = false) -> Draft {
  var draft = Draft(allow_upward, allow_line_breaks)
  draft.add_holes(holes_header + hole_rows)
  draft
}

// Reads one table. Unless it's the table of holes, its holes are those named, and are 10 m long.
fn log_from(
  table: Table,
  text: Str,
  names: [Text] = ["A"],
  allow_upward: Bool = false,
  allow_line_breaks: Bool = false,
) -> List<raw.Hole> {
  hole_rows = if table is :holes { "" } else { names.map(name => "{name},0,0,10\n").join("") }
  var draft = draft_of(hole_rows, allow_upward, allow_line_breaks)
  match table {
    :holes => draft.add_holes(text)
    :rocks => draft.add_rocks(text)
    :samples => draft.add_samples(text)
    :surveys => draft.add_surveys(text)
  }

  draft.finish()
}

// Returns why `log_from` refuses a table, or "accepted".
fn complaint_about(
  table: Table,
  text: Str,
  names: [Text] = ["A"],
  allow_upward: Bool = false,
  allow_line_breaks: Bool = false,
) -> Text {
  _ = log_from(table, text, names, allow_upward, allow_line_breaks) catch e { return e.message }
  "accepted"
}

// The same, for rows under their table's usual header.
fn complaint_about_rows(table: Table, rows: Str, allow_upward: Bool = false) -> Text {
  complaint_about(table, header_line(table) + rows, allow_upward: allow_upward)
}

table header_line(table: Table) -> Str {
  :holes   => holes_header
  :rocks   => rocks_header
  :samples => samples_header
  :surveys => surveys_header
}

fn header_with_notes(table: Table) -> Text { "{header_line(table).trim()},notes\n" }

fn header_of(table: Table) -> List<Text> { csv.rows(header_line(table), ',')[0] }

// The cells of a row with nothing wrong in it, in the order of its table's header.
fn sound_row(table: Table, hole: Str) -> List<Text> {
  match table {
    :holes => [hole, "-5.5", "-60", "10"]
    :rocks => [hole, "0", "1.5", "skarn"]
    :samples => [hole, "0", "1.5", "-1", "", "1"]
    :surveys => [hole, "1.5", "-60"]
  }
}

fn lines_of(rows: [List<Text>]) -> Text { rows.map(cells => cells.join(",")).join("\n") }

test "rows become the records of a log" {
  var draft = draft_of("A1,-0.002,-90,197.121\n")
  draft.add_rocks("\u{feff}Rock, Hole,notes,from_m,to_m\r\nAND, A1 ,\"grey, hard\",0.001,0.512\r\n")
  draft.add_samples(samples_header + "A1,0.005,65.536,-3,10,258\n")
  expect draft.finish() == small_holes()
}

test "each hole keeps its rows in order, however they're mixed with those of other holes" {
  var draft = draft_of("B,0,0,1\nA,0,0,1\n")
  draft.add_samples(samples_header + "A,0,1,30,,2\nB,0,1,20,,1\nA,0,1,10,,1\nA,0,1,30,,2\n")
  expect draft.finish().map(hole => hole.samples.map(sample => Int(sample.copper)))
    == [[20], [30, 10, 30]]
}

// Gives generated records awkward names that are allowed, and moves their numbers into range.
fn made_valid(hole: raw.Hole, at: Size) -> raw.Hole {
  var valid = raw.Hole {
    ..hole,
    name: copy "Ñ \"{at}\", b".bytes,
    dip: hole.dip % 9001,
    length: max(hole.length, 1),
  }

  for nth, edit rock in valid.rocks {
    rock.to = rock.to.clamp(1, valid.length)
    rock.from = rock.from % rock.to
    rock.name = copy ["-1", "pórfido, gris", "x".repeat(255)][nth % 3].bytes
  }

  for edit sample in valid.samples {
    sample.to = sample.to.clamp(1, valid.length)
    sample.from = sample.from % sample.to
    sample.copper = sample.copper % if sample.copper < 0 { 4 } else { 1_000_001 }
    sample.limit = max(sample.limit % 1_000_001, if sample.copper == -3 { 1 } else { 0 })
  }

  for edit survey in valid.surveys {
    survey.depth = survey.depth % (valid.length + 1)
    survey.dip = survey.dip % 9001
  }

  valid
}

test "a valid log's tables read back as the same log" (generated: List<raw.Hole>) {
  log = List.filled_by(generated.size, at => made_valid(generated[at], at))
  var draft = Draft(allow_upward: true)
  draft.add_holes(table_text(log, :holes))
  draft.add_rocks(table_text(log, :rocks))
  draft.add_samples(table_text(log, :samples))
  draft.add_surveys(table_text(log, :surveys))
  expect draft.finish() == log
}

expect complaint_about_rows(:holes, "A,-2147483.648,90,16777.215", allow_upward: true) == "accepted"

expect complaint_about_rows(:holes, "A,0,0,1\nA,0,0,1")
  == "line 3: an earlier hole has the same name"

expect complaint_about_rows(:holes, "A,0,-600,1")
  == "line 2: the dip has to be from -90 to 90 degrees"

expect complaint_about_rows(:holes, "{"A".repeat(256)},0,0,1")
  == "line 2: a name has to fit in 255 bytes"

expect complaint_about_rows(:holes, "A,0,0,16777.216")
  == "length_m: must be 0 to 16777.215, on line 2"

expect complaint_about_rows(:holes, "A,0,90.01,1", allow_upward: true)
  == "line 2: the dip has to be from -90 to 90 degrees"

expect complaint_about_rows(:holes, "{"A".repeat(255)},0,0,1") == "accepted"

test "a dip needs upward holes to be allowed exactly if it's above 0" {
  for dip in ["-90", "-0.01", "-0", "0", "+0.00"] {
    expect complaint_about_rows(:holes, "A,0,{dip},1") == "accepted"
  }

  for dip in ["0.01", "+45", "90", "90.01", "600"] {
    expect complaint_about_rows(:holes, "A,0,{dip},1") == "line 2: {RowProblem.upward.message}"
  }
}

expect complaint_about_rows(:rocks, "a,0,1,skarn")
  == "line 2: the table of holes has no hole by that name"

expect complaint_about_rows(:rocks, "A,2,1,skarn")
  == "line 2: the interval has to end deeper than it starts"

// Of two columns with one name, neither is silently chosen.
expect complaint_about(:samples, "{samples_header.trim()},CU_PPM")
  == "two columns have the same name, on line 1"

expect complaint_about(:samples, "") == "there's no column named hole"

expect complaint_about(:samples, samples_header.trim_suffix(",round\n"))
  == "there's no column named round"

expect complaint_about_rows(:samples, "B,0,1,5,,1")
  == "line 2: the table of holes has no hole by that name"

expect complaint_about_rows(:samples, "A,0,10.001,5,,1")
  == "line 2: the interval goes past the end of the hole"

expect complaint_about_rows(:samples, "A,0,1")
  == "a row has a different number of cells than the header, on line 2"

// A blank isn't taken for zero copper, and neither a depth nor a grade is rounded.
expect complaint_about_rows(:samples, "A,0,1,,,1")
  == "cu_ppm: is empty, but must be a whole number, on line 2"

expect complaint_about_rows(:samples, "A,0,1,0.45,,1")
  == "cu_ppm: must be a whole number, on line 2"

expect complaint_about_rows(:samples, "A,0,1.0005,5,,1")
  == "to_m: must be a number with at most 3 decimal places, on line 2"

// A number that doesn't fit its field is refused, and never wrapped.
expect complaint_about_rows(:samples, "A,0,1,4294967295.000,,1")
  == "cu_ppm: must be from -2147483648 to 2147483647, on line 2"

expect complaint_about_rows(:samples, "A,0,1,5,16777216,1")
  == "limit_ppm: must be 0 to 16777215, on line 2"

expect complaint_about_rows(:samples, "A,0,1,5,,65536")
  == "round: must be from 0 to 65535, on line 2"

expect complaint_about_rows(:samples, "A,0,1,5,,-1.000")
  == "round: must be from 0 to 65535, on line 2"

test "zeros after the point never change a number, and a fraction is never a whole one" {
  zeros = "0".repeat(each(1, 2, 3, 4, 5, 6, 9, 40))
  for cells in [
    ["0", "1", "0", "0", "0"],
    ["1", "2", "450", "5", "12"],
    ["2", "10", "+4500", "1000", "65535"],
    ["0", "1", "1000000", "1000000", "1"],
    ["0", "1", "-1", "1", "1"],
    ["0", "1", "-2", "1", "1"],
    ["0", "1", "-3", "100", "1"],
  ] {
    expected = log_from(:samples, "{samples_header}A,{cells.join(",")}")
    for at, column in header_of(:samples)[1..] {
      var row = cells.map(cell => copy cell)
      row[at] = "{cells[at]}.{zeros}"
      expect log_from(:samples, "{samples_header}A,{row.join(",")}") == expected
      if column.ends_with("_m") { continue }

      for fraction in ["4.5{zeros}", "4.{zeros}1", "\"4,{zeros}\"", "4.{zeros}.{zeros}"] {
        row[at] = fraction
        expect complaint_about_rows(:samples, "A,{row.join(",")}")
          == "{column}: must be a whole number, on line 2"
      }
    }
  }
}

expect complaint_about_rows(:surveys, "A,10,-90\nA,0,0\nA,10,-0") == "accepted"
expect complaint_about_rows(:surveys, "A,5,90", allow_upward: true) == "accepted"

expect complaint_about_rows(:surveys, "A,10.001,-60")
  == "line 2: the survey is past the end of the hole"

expect complaint_about_rows(:surveys, "A,-0.001,-60")
  == "depth_m: must be 0 to 16777.215, on line 2"

expect complaint_about_rows(:surveys, "B,5,-60")
  == "line 2: the table of holes has no hole by that name"

expect complaint_about_rows(:surveys, "A,5,-60.001")
  == "dip_deg: must be a number with at most 2 decimal places, on line 2"

test "a survey's dip is judged like a hole's, even if a later row replaces it" {
  dip = each("-600", "-90.01", "-90", "-0", "+0.00", "0.01", "90", "90.01", "600", "", "down")
  allow_upward = each(false, true)
  expect complaint_about_rows(:surveys, "A,5,{dip}\nA,5,-60", allow_upward)
    == complaint_about_rows(:holes, "A,0,{dip},1", allow_upward)
}

test "two ditto marks don't hide the row between them" {
  table = """
    {samples_header.trim()},notes
    A,0,2,100,,1,oxide
    A,2,5,200,,1,"
    A,5,10,9000,,1,"
    """
  expect complaint_about(:samples, table) == "line 3: {broken_cell_message}"
}

// Notes as they're typed by hand, with no thought for what a quote means in CSV.
table Typed | cell: Str {
  plain     | "oxide"
  ditto     | `"`
  spaced    | ` " `
  unclosed  | `"grey, hard`
  inches    | `vein 2"`
}

test "whatever is typed in a column of notes, a table is read in full or refused" {
  table = each(Table.all)
  names: List<Text> = ["A", "B", "C"]
  rows = [header_of(table)] + names.map(name => sound_row(table, name))
  column = each(0..=rows[0].size)

  var noted = copy rows
  for edit cells in noted { cells.insert(column, each(Typed.all).cell) }
  log = log_from(table, lines_of(noted), names) catch BadTable(_) { return }
  expect log == log_from(table, lines_of(rows), names)
}

// One line of a table. Its notes repeat to fill their columns, and it may leave off its last cell.
data TypedLine { notes: Notes, is_short: Bool }
type Notes = List<Typed> where 1 <= it.size <= 2
type NoteColumns = List<u8> where 1 <= it.size <= 5
type TypedLines = List<TypedLine> where 2 <= it.size <= 5

fn record_count(table: Table, log: [raw.Hole]) -> Int {
  log.sum(hole => match table {
    :holes => 1
    :rocks => hole.rocks.size
    :samples => hole.samples.size
    :surveys => hole.surveys.size
  })
}

test "each line after the header becomes exactly one record, or its table is refused" (
  table: Table,
  columns: NoteColumns,
  lines: TypedLines,
  ending: csv.LineEnding,
) {
  names = List.filled_by(lines.size - 1, at => "H{at}")
  var rows = [header_of(table)] + names.map(name => sound_row(table, name))
  for at, edit cells in rows {
    line = lines[at]
    for nth, column in columns {
      cells.insert(cells.size - column % (cells.size + 1), line.notes[nth % line.notes.size].cell)
    }

    if line.is_short { cells.truncate(cells.size - 1) }
  }

  log = log_from(table, lines_of(rows).replace("\n", ending.text()), names) catch BadTable(_) {
    expect lines.any(line => line.is_short or line.notes.any(note => note != :plain))
    return
  }

  expect record_count(table, log) == names.size
}

test "if line breaks are allowed, a note of several lines may hold anything" {
  note = each(
    "grey\nhard",
    "qz, py, cpy, bn,\nmo, cc, cv, 2 veins, 5",
    "veins at\r\n3, 5, 7",
    "1, 2, 3, 4, 5, 6, 7, 8",
    "veins at 2, 4, 7, 9 m\nqz, py, cpy, bn",
    "\nA,5,10,9000,,1,",
    "grey\rhard",
  )
  table = "{header_with_notes(:samples)}A,0,2,100,,1,\"{note}\"\nA,2,5,200,,1,\n"
  expect log_from(:samples, table, allow_line_breaks: true)[0].samples.size == 2
}

test "even then, a name can't have a line break, and a quote has to be closed" {
  name = each("\"a\nb\"", "\"a\rb\"", "\"a\n\"", "\"\r\na\"")
  bad_name = "line 2: {holes.Problem.bad_name.message}"
  expect complaint_about(:holes, "{holes_header}{name},0,0,1", allow_line_breaks: true) == bad_name
  for (row, complaint) in [
    ("A,0,1,{name},", bad_name),
    ("A,0,1,skarn,\"grey\nA,1,2,skarn,\n", "a quote isn't closed, on line 2"),
  ] {
    text = "{header_with_notes(:rocks)}{row}"
    expect complaint_about(:rocks, text, allow_line_breaks: true) == complaint
  }
}

test "the first line break in quotes is reported by its cell's line, whatever else is wrong" {
  table = each(Table.all)
  (start, ending) = (each("", "\u{feff}"), each("\n", "\r\n"))
  header = header_of(table) + ["notes"]
  for broken in ["\"a\nb\"", "\"\r\"", " \"2\"\",\r\n\" ", "\"a\nb\" c", "\"a\n"] {
    for other in ["oxide", `"a "",b"`, `vein 2"`, "too,many"] {
      for row in 0..3 {
        for column in 0..header.size {
          var rows: List<List<Text>> = [
            header,
            sound_row(table, "A") + [other],
            sound_row(table, "B") + [other],
          ]
          rows[row][column] = broken
          rows.push(["\"later\nbreak\""])
          text = start + rows.map(cells => cells.join(",")).join(ending + ending)
          expect complaint_about(table, text, ["A", "B"])
            == "line {2 * row + 1}: {broken_cell_message}"
        }
      }
    }
  }
}

test "in any valid CSV, the scan for a line break finds the cell that the reader does" (
  marks: List<Mark>,
) {
  text = marks.map(mark => mark.text).join("")
  var rows = csv.reader(text, ','), expected: Int? = none
  while expected is none and (rows.next() catch _ { return }) {
    if rows.row.any(cell => cell.has('\n') or cell.has('\r')) { expected = rows.line }
  }

  expect first_broken_cell(text) == expected
}

table Mark | text: Str {
  letter   | "a"
  comma    | ","
  quote    | `"`
  quoted   | `,"a",`
  lf       | "\n"
  cr       | "\r"
  bom      | "\u{feff}"
}

test "swallowed rows are noticed however their numbers and lines are written" {
  rows =
    each("A,.1,.5,skarn,\"\nA,1.,2.,skarn,\"", "A, +1, +2, skarn,\"\r\n\r\nA, +2, +3, skarn,\"\r\n")
  expect log_from(:rocks, "{header_with_notes(:rocks)}{rows}") fails BadTable { .. }
}

// A lab often repeats a heading for each element.
expect complaint_about(
  :samples,
  "hole,from_m,to_m,cu_ppm,method,au_ppm,method,limit_ppm,round\nA,0,1,5,ICP,0.2,FA,,1",
) == "accepted"

// Headings and cells that mean nothing to `pack`, as they're written in a table.
table Other | cell: Str {
  blank     | ""
  space     | " "
  lower     | "notes"
  upper     | "NOTES"
  number    | "3"
  near_miss | "3 hole"
  two_lines | "\"Au,\nppm\""
}

data OtherColumn { at: u8, heading: Other, value: Other }
type OtherColumns = List<OtherColumn> where it.size <= 6

test "other columns change nothing, and a mistake is still given its line" (
  table: Table,
  others: OtherColumns,
) {
  plain = [header_of(table), sound_row(table, "A")]
  var rows = copy plain
  for other in others {
    at = Int(other.at) % (rows[0].size + 1)
    rows[0].insert(at, other.heading.cell)
    rows[1].insert(at, other.value.cell)
  }

  text = lines_of(rows)
  allow_line_breaks = text.lines().size > rows.size
  expect log_from(table, text, allow_line_breaks: allow_line_breaks)
    == log_from(table, lines_of(plain))

  line = text.lines().size + 1
  expect complaint_about(table, "{text}\nA", allow_line_breaks: allow_line_breaks)
    == "a row has a different number of cells than the header, on line {line}"
}

test "of two columns that are used and have one name, neither is chosen" {
  table = each(Table.all)
  (header, row) = (header_of(table), sound_row(table, "A"))
  at = each(0..header.size)
  again = each(header[at], " {header[at].upper_ascii()}")
  expect log_from(table, lines_of([header + [again], row + [row[at]]])) fails BadTable {
    message: "two columns have the same name, on line 1",
  }
}

test "spaces around a cell are ignored, even if it's in quotes" {
  (start, before, after) = (each("", "\u{feff}"), each("", " ", "\t "), each("", " ", "\t "))
  rows = [header_of(:rocks), ["A", "0", "1.5", "grey, hard"]]
  padded = rows.map(cells => cells.map(cell => "{before}\"{cell}\"{after}"))
  expect log_from(:rocks, start + lines_of(padded))[0].rocks
    == [raw.Rock { from: 0, to: 1500, name: copy "grey, hard".bytes }]
}

// Cells with nothing in them, as they're written in a table.
table Empty | cell: Str {
  bare      | ""
  spaces    | "  "
  tab       | "\t"
  quoted    | `""`
  inside    | "\" \t\""
  outside   | " \"\"\t"
}

type EmptyRow = List<Empty> where 1 <= it.size <= 9
type EmptyRows = List<(u8, EmptyRow)> where it.size <= 6

test "empty rows change nothing, but count as lines" (
  table: Table,
  empty_rows: EmptyRows,
  note: Other,
  ending: csv.LineEnding,
) {
  names: List<Text> = ["A", "B", "C"]
  plain = [header_of(table) + [note.cell]] + names.map(name => sound_row(table, name) + [note.cell])
  var rows = copy plain
  for (at, cells) in empty_rows {
    rows.insert(1 + Int(at) % rows.size, cells.map(empty => copy empty.cell))
  }

  text = lines_of(rows).replace("\n", ending.text())
  allow_line_breaks = note is :two_lines
  expected = log_from(table, lines_of(plain), names, allow_line_breaks: allow_line_breaks)
  expect log_from(table, text, names, allow_line_breaks: allow_line_breaks) == expected
  expect log_from(table, text + ending.text(), names, allow_line_breaks: allow_line_breaks)
    == expected

  line = text.count("\n") + 2
  expect complaint_about(table, "{text}\nA", names, allow_line_breaks: allow_line_breaks)
    == "a row has a different number of cells than the header, on line {line}"
}

test "a row with anything in any cell is never passed over" {
  table = each(Table.all)
  header = header_of(table) + ["notes"]
  for anything in [
    "x",
    "0",
    `""""`,
    `","`,
    "\"\n\"",
    "\"\r\"",
    "\x0c",
    "\x00",
    "\u{a0}",
    "\u{feff}",
  ] {
    for width in 1..=header.size + 1 {
      for at in 0..width {
        var row = List.filled(width, copy "")
        row[at] = anything
        text = lines_of([header, ["", ""], row])
        allow_line_breaks = anything.has('\n') or anything.has('\r')
        expect complaint_about(table, text, allow_line_breaks: allow_line_breaks)
          .ends_with("on line 3")
      }
    }
  }
}

test "a line of commas in a note isn't a row" {
  text = "{header_with_notes(:rocks)}A,0,1,skarn,\"grey\n,,\nhard\"\n,,\nA,2,1,skarn,\n"
  expect complaint_about(:rocks, text, allow_line_breaks: true)
    == "line 6: the interval has to end deeper than it starts"
}

// Only rows after the header are passed over.
expect complaint_about(:samples, ",,,,,\n" + samples_header) == "there's no column named hole"

test "of two mistakes in a hole's row, the one that's checked first is reported" {
  long = "A".repeat(256)
  for (rows, complaint) in [
    ("A,0,0,1\nA,0,45,1", "line 3: {holes.Problem.repeated_name.message}"),
    ("{long},0,45,1", "line 2: {RowProblem.upward.message}"),
    ("{long},0,-600,1", "line 2: {RowProblem.long_name.message}"),
    ("A,0,-91,0", "line 2: {holes.Problem.bad_dip.message}"),
  ] {
    expect complaint_about_rows(:holes, rows) == complaint
  }
}
