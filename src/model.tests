// A slow model of `pieces`, `grades` and `trace`, written from the README. It looks at one
// millimeter at a time, and shares no code with the program. Its holes are tiny, so that their
// intervals and surveys often collide.

pub type Millimeter = Int where 0 <= it < 24
pub type Small = Int where -7 <= it <= 7
pub type Step = Int where 1 <= it <= 9
pub type Round = Int where 1 <= it <= 3

// Sines and elevations are in billionths.
const billion = 1_000_000_000

pub table Slant | degrees: Int | sine: Int {
  vertical      | -90          | -1_000_000_000
  steep         | -67          | -920_504_853
  shallow       | -30          | -500_000_000
  level         | 0            | 0
  rising        | 45           | 707_106_781
  overhead      | 90           | 1_000_000_000
}

pub table Assay | code: Int {
  lost          | -1
  untested      | -2
  trace         | -3
  barren        | 0
  poor          | 1201
  rich          | 35_000
}

const detection_limit = 15

pub type RockKind = andesite | skarn

// An interval runs between two millimeters of its hole, in either order, and includes both.
pub data Span { one: Millimeter, other: Millimeter }
pub data Test { span: Span, assay: Assay, round: Round }
pub data Survey { depth: u8, slant: Slant }

pub data Drilled {
  collar: Small,
  slant: Slant,
  last: Millimeter,
  rocks: List<(Span, RockKind)>,
  tests: List<Test>,
  surveys: List<Survey>,
}

pub data Request { height: Step, datum: Small, by_hole: Bool, by_rock: Bool }

fn Drilled.depths(self, span: Span) -> (Int, Int) {
  (one, other) = (span.one % (@last + 1), span.other % (@last + 1))
  (min(one, other), max(one, other) + 1)
}

fn Drilled.covers(self, span: Span, depth: Int) -> Bool {
  (from, to) = @depths(span)
  from <= depth < to
}

// A survey may be at the very end of its hole.
fn Drilled.depth_of(self, survey: Survey) -> Int { Int(survey.depth) % (@last + 2) }

fn fixed(units: Int, places: Int) -> Text { (F64(units) / F64(10.pow(places))).to_fixed(places) }

// Returns the tables of holes, rocks and samples.
pub fn input_tables(holes: [Drilled]) -> (Text, Text, Text) {
  var hole_rows = "hole,collar_m,dip_deg,length_m\n"
  var rock_rows = "hole,from_m,to_m,rock\n"
  var sample_rows = "hole,from_m,to_m,cu_ppm,limit_ppm,round\n"
  for at, hole in holes {
    hole_rows.add("H{at},{fixed(hole.collar, 3)},{hole.slant.degrees},{fixed(hole.last + 1, 3)}\n")
    for (span, rock) in hole.rocks {
      (from, to) = hole.depths(span)
      rock_rows.add("H{at},{fixed(from, 3)},{fixed(to, 3)},{rock.name}\n")
    }

    for each_test in hole.tests {
      (from, to) = hole.depths(each_test.span)
      sample_rows.add("H{at},{fixed(from, 3)},{fixed(to, 3)},{each_test.assay.code},")
      sample_rows.add("{detection_limit},{each_test.round}\n")
    }
  }

  (hole_rows, rock_rows, sample_rows)
}

pub fn survey_table(holes: [Drilled]) -> Text {
  var rows = "hole,depth_m,dip_deg\n"
  for at, hole in reverse holes {
    for survey in hole.surveys {
      rows.add("H{at},{fixed(hole.depth_of(survey), 3)},{survey.slant.degrees}\n")
    }
  }

  rows
}

pub fn pack_options(holes: [Drilled]) -> Text {
  rises = holes.any(
    hole => hole.slant.degrees > 0 or hole.surveys.any(survey => survey.slant.degrees > 0)
  )
  if rises { "--allow-upward" } else { "" }
}

pub fn Request.level_options(self) -> Text {
  "--height {fixed(@height, 3)} --datum {fixed(@datum, 3)}"
}

pub fn Request.options(self) -> Text {
  var options = @level_options()
  if @by_hole { options.add(" --by-hole") }
  if @by_rock { options.add(" --by-rock") }
  options
}

pub fn cutoff_option(ppm: Int) -> Text { "--cutoff {fixed(ppm, 4)}" }

// Returns the position of the test that counts.
fn Drilled.test_at(self, depth: Int) -> Int? {
  here = List.filled_by(@tests.size, at => Int(at)).filter(at => @covers(@tests[at].span, depth))
  results = here.filter(at => @tests[at].assay is not :lost | :untested)
  candidates = if results.is_empty() { here } else { results }
  candidates.sorted_by(at => @tests[at].round).last()
}

fn Drilled.code_at(self, depth: Int) -> Int {
  if @test_at(depth) is some(at) { @tests[at].assay.code } else { -2 }
}

fn Drilled.rock_row_at(self, depth: Int) -> Int? {
  @rocks.find_last_where(((span, _)) => @covers(span, depth))
}

fn Drilled.rock_at(self, depth: Int) -> Text {
  if @rock_row_at(depth) is some(at) { @rocks[at].1.name } else { "" }
}

fn Drilled.slant_at(self, depth: Int) -> Slant {
  var nearest = 0, slant = @slant
  middle = F64(depth) + 0.5
  for survey in @surveys {
    at = @depth_of(survey)
    closer_by = (middle - F64(nearest)).abs() - (middle - F64(at)).abs()
    if closer_by > 0.0 or (closer_by == 0.0 and at <= nearest) {
      (nearest, slant) = (at, survey.slant)
    }
  }

  slant
}

fn Drilled.elevation_at(self, depth: Int) -> Int {
  @collar * billion + List.filled_by(depth, above => @slant_at(above).sine).sum()
}

fn Drilled.floor_at(self, depth: Int, request: Request) -> Int {
  twice_middle = @elevation_at(depth) + @elevation_at(depth + 1)
  var floor = request.datum + 100 * request.height
  while 2 * billion * floor > twice_middle { floor -= request.height }
  floor
}

fn figures(codes: [Int], cutoff_ppm: Int?) -> Text {
  measured = codes.count(code => code >= 0)
  (lost, untested, trace) = (
    codes.count(code => code == -1),
    codes.count(code => code == -2),
    codes.count(code => code == -3),
  )
  copper = F64(codes.filter(code => code >= 0).sum()) + F64(trace * detection_limit) / 2.0
  tested = measured + trace
  grade = if tested == 0 {
    ""
  } else {
    fixed((copper / F64(tested)).round().to_int() else panic("a mean is finite"), 4)
  }

  lengths = [codes.size, measured, trace, lost, untested].map(length => fixed(length, 3))
  cells = "{grade},{fixed(1000 * tested / codes.size, 1)},{lengths.join(",")}"
  cutoff = cutoff_ppm else return cells
  printed = grade.to_float() else return "{cells},"
  if printed >= F64(cutoff) / 10_000.0 { "{cells},ore" } else { "{cells},waste" }
}

// Returns the rows of `grades`, without its header.
pub fn expected_rows(holes: [Drilled], request: Request, cutoff_ppm: Int? = none) -> List<Text> {
  var codes = Map<(Int, Int, Text), List<Int>>()
  for at, hole in holes {
    for depth in 0..=hole.last {
      rock: Text = if request.by_rock { hole.rock_at(depth) } else { "" }
      key = (if request.by_hole { at } else { 0 }, -hole.floor_at(depth, request), rock)
      codes.get_or_insert(key, []).push(hole.code_at(depth))
    }
  }

  codes.keys().sorted().map(key => {
    hole: Text = if request.by_hole { "H{key.0}," } else { "" }
    rock: Text = if request.by_rock { "{key.2}," } else { "" }
    "{hole}{fixed(-key.1, 3)},{rock}{figures(codes[key], cutoff_ppm)}"
  })
}

fn Drilled.sample_cells(self, depth: Int) -> Text {
  at = @test_at(depth) else return ",,untested,,"
  assay = @tests[at].assay
  copper: Text = match assay {
    :lost => "lost,,"
    :untested => "untested,,"
    :trace => "below_limit,,{detection_limit}"
    :barren | :poor | :rich => "measured,{assay.code},"
  }

  "{at + 1},{@tests[at].round},{copper}"
}

// Returns the rows of `pieces`, without its header.
pub fn expected_pieces(holes: [Drilled], request: Request) -> List<Text> {
  var rows = List<Text>()
  for at, hole in holes {
    labels = List.filled_by(
      hole.last + 1,
      depth => (hole.floor_at(depth, request), hole.rock_row_at(depth), hole.test_at(depth)),
    )
    var from = 0
    for to in 1..=labels.size {
      if to < labels.size and labels[to] == labels[from] { continue }
      place = "H{at},{fixed(from, 3)},{fixed(to, 3)},{fixed(hole.floor_at(from, request), 3)}"
      rows.push("{place},{hole.rock_at(from)},{hole.sample_cells(from)}")
      from = to
    }
  }

  rows
}

fn nearest_millimeter(elevation: Int) -> Text {
  below = elevation.floor_div(billion)
  fixed(if 2 * elevation.floor_mod(billion) < billion { below } else { below + 1 }, 3)
}

// Returns the rows of `trace`, without its header.
pub fn expected_trace(holes: [Drilled]) -> List<Text> {
  var rows = List<Text>()
  for at, hole in holes {
    straight = Drilled { ..hole, surveys: [] }
    for depth in 0..=hole.last + 1 {
      is_surveyed = hole.surveys.any(survey => hole.depth_of(survey) == depth)
      if 0 < depth <= hole.last and not is_surveyed { continue }
      elevation = nearest_millimeter(hole.elevation_at(depth))
      if_straight = nearest_millimeter(straight.elevation_at(depth))
      rows.push("H{at},{fixed(depth, 3)},{elevation},{if_straight}")
    }
  }

  rows
}
