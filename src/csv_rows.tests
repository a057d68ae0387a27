// These tests read the real tables through a Draft, with the helpers in drafts.tests.
import ./drafts {
  complaint_about, complaint_about_rows, header_of, header_with_notes, log_from, sound_row,
}
import ./examples { holes_header, samples_header }
import ./holes
import ./raw
import ./tables { Table }

fn lines_of(rows: [List<Text>]) -> Text { rows.map(cells => cells.join(",")).join("\n") }

// ---- Columns and cells ----

expect complaint_about(:samples, "") == "there's no column named hole"

expect complaint_about(:samples, samples_header.trim_suffix(",round\n"))
  == "there's no column named round"

expect complaint_about_rows(:samples, "A,0,1")
  == "a row has a different number of cells than the header, on line 2"

// Of two columns with one name, neither is silently chosen.
expect complaint_about(:samples, "{samples_header.trim()},CU_PPM")
  == "two columns have the same name, on line 1"

test "of two columns that are used and have one name, neither is chosen" {
  table = each(Table.all)
  (header, row) = (header_of(table), sound_row(table, "A"))
  at = each(0..header.size)
  again = each(header[at], " {header[at].upper_ascii()}")
  expect log_from(table, lines_of([header + [again], row + [row[at]]])) fails BadTable {
    message: "two columns have the same name, on line 1",
  }
}

// A lab often repeats a heading for each element.
expect complaint_about(
  :samples,
  "hole,from_m,to_m,cu_ppm,method,au_ppm,method,limit_ppm,round\nA,0,1,5,ICP,0.2,FA,,1",
) == "accepted"

// Headings and cells that mean nothing to `pack`, as they're written in a table.
table Other | cell: Str {
  blank     | ""
  space     | " "
  lower     | "notes"
  upper     | "NOTES"
  number    | "3"
  near_miss | "3 hole"
  two_lines | "\"Au,\nppm\""
}

data OtherColumn { at: u8, heading: Other, value: Other }
type OtherColumns = List<OtherColumn> where it.size <= 6

test "other columns change nothing, and a mistake is still given its line" (
  table: Table,
  others: OtherColumns,
) {
  plain = [header_of(table), sound_row(table, "A")]
  var rows = copy plain
  for other in others {
    at = Int(other.at) % (rows[0].size + 1)
    rows[0].insert(at, other.heading.cell)
    rows[1].insert(at, other.value.cell)
  }

  text = lines_of(rows)
  allow_line_breaks = text.lines().size > rows.size
  expect log_from(table, text, allow_line_breaks: allow_line_breaks)
    == log_from(table, lines_of(plain))

  line = text.lines().size + 1
  expect complaint_about(table, "{text}\nA", allow_line_breaks: allow_line_breaks)
    == "a row has a different number of cells than the header, on line {line}"
}

test "spaces around a cell are ignored, even if it's in quotes" {
  (start, before, after) = (each("", "\u{feff}"), each("", " ", "\t "), each("", " ", "\t "))
  rows = [header_of(:rocks), ["A", "0", "1.5", "grey, hard"]]
  padded = rows.map(cells => cells.map(cell => "{before}\"{cell}\"{after}"))
  expect log_from(:rocks, start + lines_of(padded))[0].rocks
    == [raw.Rock { from: 0, to: 1500, name: copy "grey, hard".bytes }]
}

// ---- Empty rows ----

// Cells with nothing in them, as they're written in a table.
table Empty | cell: Str {
  bare      | ""
  spaces    | "  "
  tab       | "\t"
  quoted    | `""`
  inside    | "\" \t\""
  outside   | " \"\"\t"
}

type EmptyRow = List<Empty> where 1 <= it.size <= 9
type EmptyRows = List<(u8, EmptyRow)> where it.size <= 6

test "empty rows change nothing, but count as lines" (
  table: Table,
  empty_rows: EmptyRows,
  note: Other,
  ending: csv.LineEnding,
) {
  names: List<Text> = ["A", "B", "C"]
  plain = [header_of(table) + [note.cell]] + names.map(name => sound_row(table, name) + [note.cell])
  var rows = copy plain
  for (at, cells) in empty_rows {
    rows.insert(1 + Int(at) % rows.size, cells.map(empty => copy empty.cell))
  }

  text = lines_of(rows).replace("\n", ending.text())
  allow_line_breaks = note is :two_lines
  expected = log_from(table, lines_of(plain), names, allow_line_breaks: allow_line_breaks)
  expect log_from(table, text, names, allow_line_breaks: allow_line_breaks) == expected
  expect log_from(table, text + ending.text(), names, allow_line_breaks: allow_line_breaks)
    == expected

  line = text.count("\n") + 2
  expect complaint_about(table, "{text}\nA", names, allow_line_breaks: allow_line_breaks)
    == "a row has a different number of cells than the header, on line {line}"
}

test "a row with anything in any cell is never passed over" {
  table = each(Table.all)
  header = header_of(table) + ["notes"]
  for anything in [
    "x",
    "0",
    `""""`,
    `","`,
    "\"\n\"",
    "\"\r\"",
    "\x0c",
    "\x00",
    "\u{a0}",
    "\u{feff}",
  ] {
    for width in 1..=header.size + 1 {
      for at in 0..width {
        var row = List.filled(width, copy "")
        row[at] = anything
        text = lines_of([header, ["", ""], row])
        allow_line_breaks = anything.has('\n') or anything.has('\r')
        expect complaint_about(table, text, allow_line_breaks: allow_line_breaks)
          .ends_with("on line 3")
      }
    }
  }
}

// Only rows after the header are passed over.
expect complaint_about(:samples, ",,,,,\n" + samples_header) == "there's no column named hole"

// ---- Stray quotes, which are caught by the line break that they take into a cell ----

test "ditto marks don't hide the row between them" {
  for (table, rows, line) in [
    (Table.samples, "A,0,2,100,,1,oxide\nA,2,5,200,,1,\"\nA,5,10,9000,,1,\"", 3),
    (:rocks, "A,.1,.5,skarn,\"\nA,1.,2.,skarn,\"", 2),
    (:rocks, "A, +1, +2, skarn,\"\r\n\r\nA, +2, +3, skarn,\"\r\n", 2),
  ] {
    expect complaint_about(table, header_with_notes(table) + rows)
      == "line {line}: {broken_cell_message}"
  }
}

test "the first line break in quotes is reported by its cell's line, whatever else is wrong" {
  table = each(Table.all)
  (start, ending) = (each("", "\u{feff}"), each("\n", "\r\n"))
  header = header_of(table) + ["notes"]
  for broken in ["\"a\nb\"", "\"\r\"", " \"2\"\",\r\n\" ", "\"a\nb\" c", "\"a\n"] {
    for other in ["oxide", `"a "",b"`, `vein 2"`, "too,many"] {
      for row in 0..3 {
        for column in 0..header.size {
          var rows: List<List<Text>> = [
            header,
            sound_row(table, "A") + [other],
            sound_row(table, "B") + [other],
          ]
          rows[row][column] = broken
          rows.push(["\"later\nbreak\""])
          text = start + rows.map(cells => cells.join(",")).join(ending + ending)
          expect complaint_about(table, text, ["A", "B"])
            == "line {2 * row + 1}: {broken_cell_message}"
        }
      }
    }
  }
}

table Mark | text: Str {
  letter   | "a"
  comma    | ","
  quote    | `"`
  quoted   | `,"a",`
  lf       | "\n"
  cr       | "\r"
  bom      | "\u{feff}"
}

test "in any valid CSV, the scan for a line break finds the cell that the reader does" (
  marks: List<Mark>,
) {
  text = marks.map(mark => mark.text).join("")
  var rows = csv.reader(text, ','), expected: Int? = none
  while expected is none and (rows.next() catch _ { return }) {
    if rows.row.any(cell => cell.has('\n') or cell.has('\r')) { expected = rows.line }
  }

  expect first_broken_cell(text) == expected
}

// Notes as they're typed by hand, with no thought for what a quote means in CSV.
table Typed | cell: Str {
  plain     | "oxide"
  ditto     | `"`
  spaced    | ` " `
  unclosed  | `"grey, hard`
  inches    | `vein 2"`
}

// This tries every way to fill one column of notes. The next test has more columns, and short rows.
test "whatever is typed in a column of notes, a table is read in full or refused" {
  table = each(Table.all)
  names: List<Text> = ["A", "B", "C"]
  rows = [header_of(table)] + names.map(name => sound_row(table, name))
  column = each(0..=rows[0].size)

  var noted = copy rows
  for edit cells in noted { cells.insert(column, each(Typed.all).cell) }
  log = log_from(table, lines_of(noted), names) catch BadTable(_) { return }
  expect log == log_from(table, lines_of(rows), names)
}

// One line of a table. Its notes repeat to fill their columns, and it may leave off its last cell.
data TypedLine { notes: Notes, is_short: Bool }
type Notes = List<Typed> where 1 <= it.size <= 2
type NoteColumns = List<u8> where 1 <= it.size <= 5
type TypedLines = List<TypedLine> where 2 <= it.size <= 5

fn record_count(table: Table, log: [raw.Hole]) -> Int {
  log.sum(hole => match table {
    :holes => 1
    :rocks => hole.rocks.size
    :samples => hole.samples.size
    :surveys => hole.surveys.size
  })
}

test "each line after the header becomes exactly one record, or its table is refused" (
  table: Table,
  columns: NoteColumns,
  lines: TypedLines,
  ending: csv.LineEnding,
) {
  names = List.filled_by(lines.size - 1, at => "H{at}")
  var rows = [header_of(table)] + names.map(name => sound_row(table, name))
  for at, edit cells in rows {
    line = lines[at]
    for nth, column in columns {
      cells.insert(cells.size - column % (cells.size + 1), line.notes[nth % line.notes.size].cell)
    }

    if line.is_short { cells.truncate(cells.size - 1) }
  }

  log = log_from(table, lines_of(rows).replace("\n", ending.text()), names) catch BadTable(_) {
    expect lines.any(line => line.is_short or line.notes.any(note => note != :plain))
    return
  }

  expect record_count(table, log) == names.size
}

// ---- With --allow-line-breaks ----

test "if line breaks are allowed, a note of several lines may hold anything" {
  note = each(
    "grey\nhard",
    "qz, py, cpy, bn,\nmo, cc, cv, 2 veins, 5",
    "veins at\r\n3, 5, 7",
    "1, 2, 3, 4, 5, 6, 7, 8",
    "veins at 2, 4, 7, 9 m\nqz, py, cpy, bn",
    "\nA,5,10,9000,,1,",
    "grey\rhard",
  )
  table = "{header_with_notes(:samples)}A,0,2,100,,1,\"{note}\"\nA,2,5,200,,1,\n"
  expect log_from(:samples, table, allow_line_breaks: true)[0].samples.size == 2
}

test "even then, a name can't have a line break, and a quote has to be closed" {
  name = each("\"a\nb\"", "\"a\rb\"", "\"a\n\"", "\"\r\na\"")
  bad_name = "line 2: {holes.Problem.bad_name.message}"
  expect complaint_about(:holes, "{holes_header}{name},0,0,1", allow_line_breaks: true) == bad_name
  for (row, complaint) in [
    ("A,0,1,{name},", bad_name),
    ("A,0,1,skarn,\"grey\nA,1,2,skarn,\n", "a quote isn't closed, on line 2"),
  ] {
    text = "{header_with_notes(:rocks)}{row}"
    expect complaint_about(:rocks, text, allow_line_breaks: true) == complaint
  }
}

test "a line of commas in a note isn't a row" {
  text = "{header_with_notes(:rocks)}A,0,1,skarn,\"grey\n,,\nhard\"\n,,\nA,2,1,skarn,\n"
  expect complaint_about(:rocks, text, allow_line_breaks: true)
    == "line 6: the interval has to end deeper than it starts"
}
