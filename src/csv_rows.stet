// Reads the rows of a CSV table, as a spreadsheet exports it or a person types it.
import csv

// Says what's wrong, and on which line.
pub data BadTable { message: Text }

pub fn on_line(line: Int, message: Str) -> BadTable {
  BadTable { message: "line {line}: {message}" }
}

// Passes each row that has anything in it to `handle`, with the line on which it begins.
pub fn each_row<Row: csv.Csv + Owned>(
  table: Str,
  allow_line_breaks: Bool,
  handle: fn(Row, Int) fails BadTable,
) {
  strict = csv.repair(table, ',', csv.Leniency { trim_around_quotes: true })

  // This comes first, since a stray quote makes whatever follows it look wrong.
  if not allow_line_breaks { refuse_line_breaks(strict) }

  columns = csv.column_names<Row>()
  {
    text = tidied(strict, columns)
    var rows = reader_of(text, columns)
    while rows.next() { handle(decode<Row>(rows), rows.line) }
  } catch csv.ParseError(e) {
    fail BadTable { message: "{e}" }
  }
}

// Reads the header, which has to have each of `columns`. That also refuses an empty file, or the
// wrong table with no rows.
fn reader_of(text: Str, columns: [Text]) -> csv.Reader {
  var rows = csv.named_reader(text, ',')
  rows.rename_columns(column_name)
  for column in columns {
    if not rows.names.has(column) {
      fail BadTable { message: "there's no column named {column}" }
    }
  }

  rows
}

fn decode<Row: csv.Csv + Owned>(rows: csv.Reader) -> Row {
  rows.decode<Row>(csv.RecordOptions { trim_cells: true }) catch e {
    fail BadTable { message: in_plain_words("{e}") }
  }
}

// csv words its complaint about a Decimal(0) as it does for any other Decimal.
fn in_plain_words(complaint: Str) -> Text {
  complaint.replace("a number with at most 0 decimal places", "a whole number")
}

fn column_name(heading: Str) -> Text { heading.trim().lower_ascii() }

// Rewrites the parts of a table that mean nothing to `pack`, but that a reader with column names
// would refuse. Every line keeps its number, for messages.
fn tidied(table: Str, columns: [Text]) -> Text {
  var rows = csv.reader(table, ','), changes = List<csv.Change>()
  if not rows.next() { return table }

  // No heading may be repeated, so each that isn't one of `columns` gets its position in front. It
  // keeps its text, since that may have line breaks.
  for at, heading in rows.row {
    if columns.has(column_name(heading)) { continue }
    changes.push(:set(rows.row_number, at, "{at}: {heading}"))
  }

  // An empty row may have any number of cells, so it becomes a blank line, which the reader skips.
  while rows.next() {
    if rows.row.all(cell => cell.bytes.all(byte => byte is ' ' | '\t')) {
      changes.append([:remove(rows.row_number), :insert(rows.row_number, [])])
    }
  }

  if changes.is_empty() { return table }
  csv.with_changes(table, csv.Writer.for_programs(','), changes) catch csv.MissingRow(_) {
    panic("those rows were just read")
  }
}

const broken_cell_message = "a quote isn't closed before a line break (look for a stray quote, or give --allow-line-breaks if the cell really has several lines)"

fn refuse_line_breaks(table: Str) {
  if first_broken_cell(table) is some(line) { fail on_line(line, broken_cell_message) }
}

// Returns the line on which the first quoted cell with an LF or a CR begins. This doesn't use a
// csv.Reader, because the rows that a stray quote runs into often aren't valid CSV.
fn first_broken_cell(table: Str) -> Int? {
  var place = Place.cell_start, line = 1
  for byte in table.trim_prefix("\u{feff}").bytes {
    if place is :in_quotes and byte is '\n' | '\r' { return line }
    if byte == '\n' { line += 1 }
    place = place_after(place, byte)
  }

  none
}

type Place = cell_start | in_quotes | after_quotes | unquoted

table place_after(place: Place, byte: u8) -> Place {
  :in_quotes    | '"'         => :after_quotes
  :in_quotes    | _           => :in_quotes
  :cell_start   | '"'         => :in_quotes
  :after_quotes | '"'         => :in_quotes  // It was a doubled quote.
  _             | ',' or '\n' => :cell_start
  _             | _           => :unquoted
}
