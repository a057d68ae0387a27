// The CSV reports. They're meant for spreadsheets, so no name in them can run as a formula.
import csv
import ./grades { Grouping }
import ./holes { Copper, Hole }
import ./levels { Pit }
import ./pieces
import ./printing { meters }
import ./stations
import ./tallies { Tally }

// Each report passes a row to `add` as it's made, since small steps can make them very long.
pub fn write_pieces<E>(log: [Hole], pit: Pit, add: fn([u8]) fails E) {
  var out = csv.Writer.for_people(',', line_ending: :lf)
  write_row(edit out, add, [
    "hole", "from_m", "to_m", "level_m", "rock", "sample", "round", "status", "cu_ppm", "limit_ppm",
  ])
  for hole in log {
    for piece in pieces.cut(hole, pit) {
      write_row(
        edit out,
        add,
        [
          hole.name,
          meters(piece.from),
          meters(piece.to),
          meters(piece.floor),
          if piece.rock is some(at) { hole.rocks[at].name } else { "" },
          if piece.sample is some(at) { "{at + 1}" } else { "" },
          if piece.sample is some(at) { "{hole.samples[at].round}" } else { "" },
        ] + copper_cells(piece.copper),
      )
    }
  }
}

pub fn write_trace<E>(log: [Hole], add: fn([u8]) fails E) {
  var out = csv.Writer.for_people(',', line_ending: :lf)
  write_row(edit out, add, ["hole", "depth_m", "elevation_m", "if_straight_m"])
  for hole in log {
    for station in stations.of_hole(hole) {
      write_row(edit out, add, [
        hole.name,
        meters(station.depth),
        meters(station.elevation),
        meters(station.if_straight),
      ])
    }
  }
}

fn write_row<E>(edit out: csv.Writer, add: fn([u8]) fails E, cells: [Text]) {
  out.write_row(cells)
  add(out.take_text())
}

fn copper_cells(copper: Copper) -> List<Text> {
  match copper {
    :measured(ppm) => ["measured", "{ppm}", ""]
    :below_limit(limit) => ["below_limit", "", "{limit}"]
    :lost => ["lost", "", ""]
    :untested => ["untested", "", ""]
  }
}

pub type Percent = Decimal(4)  // So its units are parts per million.
type Coverage = Decimal(1)

// The lowest grade that counts as ore.
pub type Cutoff = Percent where 0 <= it <= 100

// Holes are in the log's order, levels go from the top down, and rocks are sorted by name.
pub fn write_grades<E>(
  log: [Hole],
  pit: Pit,
  grouping: Grouping,
  cutoff: Cutoff?,
  add: fn([u8]) fails E,
) {
  var out = csv.Writer.for_people(',', line_ending: :lf)
  var header = group_cells(grouping, "hole", "level_m", "rock") + tally_columns
  if cutoff is not none { header.push("class") }
  write_row(edit out, add, header)

  var rows = grades.by_level(log, pit, grouping).entry_list()
  rows.sort_by(row => (row.key.hole else 0, -row.key.floor, row.key.rock else ""))
  for row in rows {
    hole = if row.key.hole is some(at) { log[at].name } else { "" }
    write_row(
      edit out,
      add,
      group_cells(grouping, hole, meters(row.key.floor), row.key.rock else "")
        + tally_cells(row.value, cutoff),
    )
  }
}

fn group_cells(grouping: Grouping, hole: Str, level: Str, rock: Str) -> List<Text> {
  var cells = List<Text>()
  if grouping.by_hole { cells.push(hole) }
  cells.push(level)
  if grouping.by_rock { cells.push(rock) }
  cells
}

const tally_columns: List<Text> = [
  "cu_pct", "coverage_pct", "length_m", "measured_m", "below_limit_m", "lost_m", "untested_m",
]

fn tally_cells(tally: Tally, cutoff: Cutoff?) -> List<Text> {
  // With no tested core, the grade is left blank, so that nobody reads it as zero.
  claim if tally.measured + tally.below_limit == 0 { result[0] == "" }
  claim if tally.grade() is some(ppm) { Percent.read(result[0]) == Percent.units(ppm) }

  // The mark agrees with the grade that a reader finds in the same row.
  claim if cutoff is some(lowest) and Percent.read(result[0]) is some(printed) {
    result[result.size - 1] == if printed >= lowest { "ore" } else { "waste" }
  }

  // Core is never written off as waste, or sent to the mill, when none of it was tested.
  claim if cutoff is not none and tally.measured + tally.below_limit == 0 {
    result[result.size - 1] == ""
  }

  grade = tally.grade().map(ppm => Percent.units(ppm))
  var cells: List<Text> = [
    grade?.text() else "",
    Coverage.units(tally.coverage()).text(),
    meters(tally.length()),
    meters(tally.measured),
    meters(tally.below_limit),
    meters(tally.lost),
    meters(tally.untested),
  ]

  if cutoff is some(lowest) { cells.push(class_cell(grade, lowest)) }
  cells
}

// Core that was never tested may well be ore, so a row with no grade isn't called waste.
fn class_cell(grade: Percent?, cutoff: Cutoff) -> Str {
  match grade {
    some(percent) if percent >= cutoff => "ore"
    some(_) => "waste"
    none => ""
  }
}

// A cutoff adds one cell at the end of a row, and changes none of the others.
pub proof fn a_cutoff_only_adds_a_cell(tally: Tally, cutoff: Cutoff) {
  claim if tally_cells(tally, none) returns plain and tally_cells(tally, cutoff) returns marked {
    marked.size == plain.size + 1 and marked[..plain.size] == plain
  }
}
