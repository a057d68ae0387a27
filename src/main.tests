// What the tests in commands/ share. They run the real main, and the real C module, on a simulated
// machine.
import csv
import server/scenarios { CommandResult, run_command, write_file }
import ./examples { holes_header, rocks_header, samples_header }

// For the tests that provide their own fakes, in place of a simulated machine.
pub fn run_main() -> u8 { main() }

// The text of each file that `pack` is given.
pub data Tables {
  holes: Text = holes_header,
  rocks: Text = rocks_header,
  samples: Text = samples_header,
  surveys: Text? = none,
}

pub fn write_tables(tables: Tables) {
  write_file("holes", tables.holes)
  write_file("rocks", tables.rocks)
  write_file("samples", tables.samples)
  if tables.surveys is some(surveys) { write_file("surveys", surveys) }
}

// Runs a test's commands on a machine that has these tables, and the log that's packed from them.
pub fn with_tables(tables: Tables, options: Str = "", scene: fn()) {
  surveys = if tables.surveys is none { "" } else { "--surveys surveys" }
  scenarios.run(main, autostart: false, () => {
    write_tables(tables)
    expect run_command("pack holes rocks samples {surveys} --out log {options}") == CommandResult {}
    scene()
  })
}

pub const holes_table: Str = embed "../example/holes.csv"
pub const rocks_table: Str = embed "../example/rocks.csv"
pub const samples_table: Str = embed "../example/samples.csv"

// The example in README.md has two straight holes, a retest and each of the codes.
pub fn with_example(scene: fn()) {
  with_tables(Tables { holes: holes_table, rocks: rocks_table, samples: samples_table }, scene)
}

// A flattens out, and has two surveys at 40 m. A survey replaces B's own dip, and B then turns up
// into the level that it left. C bends at an odd millimeter, and D has no surveys.
pub fn with_bent_holes(scene: fn()) {
  tables = Tables {
    holes: holes_header + "A,1205,-90,60\nB,1202,-45,20\nC,1190,-30,2.001\nD,1195,-30,4.001\n",
    rocks: rocks_header + "A,0,60,porphyry\n",
    samples: samples_header + """
      A,0,30,2000,,1
      A,30,40,-1,,1
      A,40,60,8000,,1
      A,44,48,5000,,2
      B,0,20,1000,,1
      D,0,4.001,-3,100,1
      """,
    surveys: """
      Hole,azimuth_deg,dip_deg,depth_m
      C,10,-90,1.001
      A,45,-60,40
      B,270,-30,0
      ,,,
      A,44,-90,20
      B,271,30,20
      A,45,-30,40
      """,
  }

  with_tables(tables, "--allow-upward", scene)
}

// In steps of 10 m, the level at 1180 has a mean of 2,999.5 ppm, which is printed as 0.3000. The
// levels above and below it each mix rich core with poor.
pub fn with_marginal_ore(scene: fn()) {
  tables = Tables {
    holes: holes_header + "A,1200,-90,30\nB,1200,-30,20\n",
    rocks: rocks_header + "A,0,25,porphyry\nA,25,30,andesite\nB,0,20,andesite\n",
    samples: samples_header + """
      A,0,10,8000,,1
      A,10,15,2999,,1
      A,15,20,3000,,1
      A,20,30,5000,,1
      A,25,30,-3,100,2
      B,0,20,1000,,1
      """,
  }

  with_tables(tables, scene)
}

// A has a retest that was lost, and crosses the elevation 0. =B is named like a formula, and its
// latest round is below a coarse limit, and is listed before the round that it replaces.
pub fn with_awkward_holes(scene: fn()) {
  tables = Tables {
    holes: holes_header + "A,12,-90,30\n=B,12,-30,10\n",
    rocks: rocks_header + "A,0,30,andesite\nA,8,10,skarn\n",
    samples: samples_header + """
      =B,4,10,-3,10000,3
      A,0,10,2000,,1
      A,5,15,6000,,1
      A,12,20,-1,,2
      =B,0,10,4000,,2

      """,
  }

  with_tables(tables, scene)
}

pub fn refusal(exit_code: u8, message: Str) -> CommandResult {
  CommandResult { exit_code, stderr: "drillcore: {message}\n" }
}

pub fn saved_log() -> List<u8> {
  scenarios.read_file_bytes("log") else panic("the log was saved")
}

// Returns a report's rows, without its header or the quotes that a row with a minus sign gets.
pub fn report_rows(command: Str) -> List<Text> {
  outcome = run_command(command)
  expect outcome.exit_code == 0 and outcome.stderr == ""
  csv.rows(outcome.stdout, ',')[1..].map(cells => cells.join(","))
}

// Expects the command line to be refused, with a message that has `complaint` in it.
pub fn expect_wrong_option(command: Str, complaint: Str) {
  outcome = run_command(command)
  expect outcome.exit_code == 2 and outcome.stdout == "" and outcome.stderr.contains(complaint)
}
