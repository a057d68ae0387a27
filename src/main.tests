// These tests run the real main, and the real C module, on a simulated machine.
import csv
import system { FakeDisk, FakeEnv, FakeLog, FakeStdout }
import server/scenarios {
  CommandResult, check_all_or_nothing, check_concurrent, main_host, run_command, write_file,
}
import ./examples { holes_header, rocks_header, samples_header, surveys_header }
import ./model

// For the tests that provide their own fakes, in place of a simulated machine.
pub fn run_main() -> u8 { main() }

// The text of each file that `pack` is given.
pub data Tables {
  holes: Text = holes_header,
  rocks: Text = rocks_header,
  samples: Text = samples_header,
  surveys: Text? = none,
}

pub fn write_tables(tables: Tables) {
  write_file("holes", tables.holes)
  write_file("rocks", tables.rocks)
  write_file("samples", tables.samples)
  if tables.surveys is some(surveys) { write_file("surveys", surveys) }
}

// Runs a test's commands on a machine that has these tables, and the log that's packed from them.
pub fn with_tables(tables: Tables, options: Str = "", scene: fn()) {
  surveys = if tables.surveys is none { "" } else { "--surveys surveys" }
  scenarios.run(main, autostart: false, () => {
    write_tables(tables)
    expect run_command("pack holes rocks samples {surveys} --out log {options}") == CommandResult {}
    scene()
  })
}

pub const holes_table: Str = embed "../example/holes.csv"
pub const rocks_table: Str = embed "../example/rocks.csv"
pub const samples_table: Str = embed "../example/samples.csv"

// The example in README.md has two straight holes, a retest and each of the codes.
pub fn with_example(scene: fn()) {
  with_tables(Tables { holes: holes_table, rocks: rocks_table, samples: samples_table }, scene)
}

// A flattens out, and has two surveys at 40 m. A survey replaces B's own dip, and B then turns up
// into the level that it left. C bends at an odd millimeter, and D has no surveys.
pub fn with_bent_holes(scene: fn()) {
  tables = Tables {
    holes: holes_header + "A,1205,-90,60\nB,1202,-45,20\nC,1190,-30,2.001\nD,1195,-30,4.001\n",
    rocks: rocks_header + "A,0,60,porphyry\n",
    samples: samples_header + """
      A,0,30,2000,,1
      A,30,40,-1,,1
      A,40,60,8000,,1
      A,44,48,5000,,2
      B,0,20,1000,,1
      D,0,4.001,-3,100,1
      """,
    surveys: """
      Hole,azimuth_deg,dip_deg,depth_m
      C,10,-90,1.001
      A,45,-60,40
      B,270,-30,0
      ,,,
      A,44,-90,20
      B,271,30,20
      A,45,-30,40
      """,
  }

  with_tables(tables, "--allow-upward", scene)
}

// In steps of 10 m, the level at 1180 has a mean of 2,999.5 ppm, which is printed as 0.3000. The
// levels above and below it each mix rich core with poor.
pub fn with_marginal_ore(scene: fn()) {
  tables = Tables {
    holes: holes_header + "A,1200,-90,30\nB,1200,-30,20\n",
    rocks: rocks_header + "A,0,25,porphyry\nA,25,30,andesite\nB,0,20,andesite\n",
    samples: samples_header + """
      A,0,10,8000,,1
      A,10,15,2999,,1
      A,15,20,3000,,1
      A,20,30,5000,,1
      A,25,30,-3,100,2
      B,0,20,1000,,1
      """,
  }

  with_tables(tables, scene)
}

// A has a retest that was lost, and crosses the elevation 0. =B is named like a formula, and its
// latest round is below a coarse limit, and is listed before the round that it replaces.
pub fn with_awkward_holes(scene: fn()) {
  tables = Tables {
    holes: holes_header + "A,12,-90,30\n=B,12,-30,10\n",
    rocks: rocks_header + "A,0,30,andesite\nA,8,10,skarn\n",
    samples: samples_header + """
      =B,4,10,-3,10000,3
      A,0,10,2000,,1
      A,5,15,6000,,1
      A,12,20,-1,,2
      =B,0,10,4000,,2

      """,
  }

  with_tables(tables, scene)
}

pub fn refusal(exit_code: u8, message: Str) -> CommandResult {
  CommandResult { exit_code, stderr: "drillcore: {message}\n" }
}

pub fn saved_log() -> List<u8> {
  scenarios.read_file_bytes("log") else panic("the log was saved")
}

// Returns a report's rows, without its header or the quotes that a row with a minus sign gets.
pub fn report_rows(command: Str) -> List<Text> {
  outcome = run_command(command)
  expect outcome.exit_code == 0 and outcome.stderr == ""
  csv.rows(outcome.stdout, ',')[1..].map(cells => cells.join(","))
}

// Expects the command line to be refused, with a message that has `complaint` in it.
pub fn expect_wrong_option(command: Str, complaint: Str) {
  outcome = run_command(command)
  expect outcome.exit_code == 2 and outcome.stdout == "" and outcome.stderr.contains(complaint)
}

test "dump gives back the tables that were packed" with scenarios {
  with_example(() => {
    expect run_command("dump log --table holes") == CommandResult { stdout: holes_table }
    expect run_command("dump log --table rocks") == CommandResult { stdout: rocks_table }
    expect run_command("dump log") == CommandResult { stdout: samples_table }
    expect run_command("dump holes") == refusal(1, "holes: this isn't a drilling log")
  })
}

test "compare says whether the readers agree" with scenarios {
  with_example(() => {
    expect run_command("compare log")
      == CommandResult { stdout: "the readers agree on 2 holes, 4 rock intervals and 7 samples\n" }

    write_file("cut", saved_log()[..50])
    expect run_command("compare cut")
      == refusal(1, "cut: both readers say that the log is damaged: its checksum is wrong")
  })
}

fn disk_with_log() -> FakeDisk {
  var disk = FakeDisk.new()
  disk.files["log"] = examples.with_checksum(examples.small_body())
  disk
}

test "compare exits with 4 if the old reader finds something else"
    with Env = FakeEnv.new(),
      Fs, Disk, FileInfo, FileControl = disk_with_log(),
      Log = FakeLog.new(),
      Stdout, Console = FakeStdout.new() {
  Env.arguments = ["compare", "log"]
  Legacy.read.answer_next([])
  expect run_main() == 4
  expect Stdout.out.ends_with("hole 1: old reader: nothing; new reader: A1,-0.002,-90.00,197.121\n")
}

type RefusingLegacy {}

RefusingLegacy is Legacy {
  forward pack

  fn read(self, _log: [u8]) -> List<raw.Hole> { fail raw.Damage.not_a_log }
}

test "compare exits with 4 if only the old reader refuses a log"
    with Env = FakeEnv.new(),
      Fs, Disk, FileInfo, FileControl = disk_with_log(),
      Log = FakeLog.new(),
      Stdout, Console = FakeStdout.new(),
      Legacy = RefusingLegacy {} {
  Env.arguments = ["compare", "log"]
  expect run_main() == 4
  expect Stdout.out
    == "log: old reader: this isn't a drilling log; new reader: 1 hole, 1 rock interval and 1 sample\n"
}

test "pieces lists the example's pieces" with scenarios {
  with_example(() => {
    expect run_command("pieces log --height 15") == CommandResult {
      stdout: """
        hole,from_m,to_m,level_m,rock,sample,round,status,cu_ppm,limit_ppm
        DDH-1,0.000,5.000,1200.000,gravel,1,1,untested,,
        DDH-1,5.000,8.000,1185.000,porphyry,2,1,measured,4000,
        DDH-1,8.000,10.000,1185.000,porphyry,5,2,measured,7000,
        DDH-1,10.000,15.000,1185.000,porphyry,2,1,measured,4000,
        DDH-1,15.000,18.000,1185.000,porphyry,3,1,lost,,
        DDH-1,18.000,20.000,1185.000,porphyry,4,1,measured,9000,
        DDH-1,20.000,30.000,1170.000,porphyry,4,1,measured,9000,
        DDH-2,0.000,10.000,1185.000,andesite,1,1,below_limit,,100
        DDH-2,10.000,12.500,1185.000,andesite,2,1,measured,6000,
        DDH-2,12.500,30.000,1185.000,porphyry,2,1,measured,6000,
        DDH-2,30.000,40.000,1170.000,porphyry,2,1,measured,6000,
        DDH-2,40.000,42.000,1170.000,porphyry,,,untested,,
        DDH-2,42.000,45.000,1170.000,,,,untested,,

        """,
    }
  })
}

test "a height that's missing, not positive or finer than a millimeter is refused" with scenarios {
  with_example(() => {
    for height in ["", "--height 0", "--height -15", "--height 1.0005"] {
      expect_wrong_option("pieces log {height}", "--height")
    }
  })
}

test "a log with a record that makes no sense can be dumped, but not cut" with scenarios {
  with_example(() => {
    var stored = reader.read(saved_log())
    stored[1].samples[0].copper = -99
    write_file("odd", Legacy.pack(stored))
    expect run_command("dump odd").stdout.contains("DDH-2,0.000,10.000,-99,100,1\n")
    expect run_command("pieces odd --height 15") == refusal(
      1,
      "odd: hole 2 (DDH-2), sample 1: the only codes are -1 (lost), -2 (untested) and -3 (below the limit)",
    )
  })
}

const grade_columns = "cu_pct,coverage_pct,length_m,measured_m,below_limit_m,lost_m,untested_m"

// These figures were worked out by hand from the example's pieces.
test "grades gives each level's grade, for the pit or by hole and rock" with scenarios {
  with_example(() => {
    expect run_command("grades log --height 15") == CommandResult {
      stdout: """
        level_m,{grade_columns}
        1200.000,,0.0,5.000,0.000,0.000,0.000,5.000
        1185.000,0.4393,93.3,45.000,32.000,10.000,3.000,0.000
        1170.000,0.7500,80.0,25.000,20.000,0.000,0.000,5.000

        """,
    }

    expect run_command("grades log --height 50 --datum -10 --by-hole --by-rock") == CommandResult {
      stdout: """
        hole,level_m,rock,{grade_columns}
        DDH-1,1190.000,gravel,,0.0,5.000,0.000,0.000,0.000,5.000
        DDH-1,1190.000,porphyry,0.4600,100.0,10.000,10.000,0.000,0.000,0.000
        DDH-1,1140.000,porphyry,0.9000,80.0,15.000,12.000,0.000,3.000,0.000
        DDH-2,1190.000,andesite,0.1240,100.0,12.500,2.500,10.000,0.000,0.000
        DDH-2,1190.000,porphyry,0.6000,100.0,7.500,7.500,0.000,0.000,0.000
        DDH-2,1140.000,,,0.0,3.000,0.000,0.000,0.000,3.000
        DDH-2,1140.000,porphyry,0.6000,90.9,22.000,20.000,0.000,0.000,2.000

        """,
    }
  })
}

test "a damaged log yields no grade" with scenarios {
  with_example(() => {
    var log = saved_log()
    log[log.size - 12] ^= 1  // This is in the last sample's copper.
    write_file("log", log)
    expect run_command("grades log --height 15")
      == refusal(1, "log: the log is damaged: its checksum is wrong")
  })
}

// The model's tables, without its surveys.
fn straight_tables(drilled: [model.Drilled]) -> Tables {
  (hole_rows, rock_rows, sample_rows) = model.input_tables(drilled)
  Tables { holes: hole_rows, rocks: rock_rows, samples: sample_rows }
}

fn expect_to_match_model(drilled: [model.Drilled], request: model.Request) {
  expect report_rows("pieces log {request.level_options()}")
    == model.expected_pieces(drilled, request)
  expect report_rows("grades log {request.options()}") == model.expected_rows(drilled, request)
  expect report_rows("trace log") == model.expected_trace(drilled)
}

test "pack, pieces and grades match a model that looks at each millimeter" (
  drilled: List<model.Drilled>,
  request: model.Request,
) with scenarios {
  options = model.pack_options(drilled)
  with_tables(straight_tables(drilled), options, () => {
    expect_to_match_model(drilled.map(hole => model.Drilled { ..hole, surveys: [] }), request)

    write_file("surveys", model.survey_table(drilled))
    expect run_command("pack holes rocks samples --surveys surveys --out log {options}")
      == CommandResult {}
    expect_to_match_model(drilled, request)
  })
}

test "a name that looks like a formula can't run in a spreadsheet" with scenarios {
  tables = Tables {
    holes: holes_header + "=A1,0,0,1\n",
    rocks: rocks_header.trim(),
    samples: samples_header.trim(),
  }

  with_tables(tables, () => {
    expect run_command("pieces log --height 1").stdout.contains("'=A1")
    expect run_command("grades log --height 1 --by-hole").stdout.contains("'=A1")
    expect run_command("trace log").stdout.contains("'=A1")
  })
}

test "the Latin-1 names of an old log stay apart when it's dumped and packed again" with scenarios {
  first = raw.Hole {
    name: [0xc5, '7'],
    collar: 1_200_000,
    dip: -9000,
    length: 10_000,
    rocks: [
      raw.Rock { from: 0, to: 5000, name: [0xc4, '1'] },
      raw.Rock { from: 5000, to: 10_000, name: [0xd6, '1'] },
    ],
    samples: [
      raw.Sample { from: 0, to: 5000, copper: 100, limit: 0, round: 1 },
      raw.Sample { from: 5000, to: 10_000, copper: 9000, limit: 0, round: 1 },
    ],
  }

  second = raw.Hole { ..first, name: [0xd8, '7'], rocks: [], samples: [] }
  with_example(() => {
    write_file("latin1", Legacy.pack([first, second]))
    for table in ["holes", "rocks", "samples"] {
      write_file("./{table}", run_command("dump latin1 --table {table}").stdout)
    }

    expect scenarios.read_file("rocks")
      == rocks_header + "\\xC57,0.000,5.000,\\xC41\n\\xC57,5.000,10.000,\\xD61\n"
    expect run_command("pack holes rocks samples --out log") == CommandResult {}
    expect report_rows("grades log --height 15 --by-hole --by-rock") == [
      `\xC57,1185.000,\xC41,0.0100,100.0,5.000,5.000,0.000,0.000,0.000`,
      `\xC57,1185.000,\xD61,0.9000,100.0,5.000,5.000,0.000,0.000,0.000`,
      `\xD87,1185.000,,,0.0,10.000,0.000,0.000,0.000,10.000`,
    ]
  })
}

test "dump gives back every survey, and each hole's own dip" with scenarios {
  with_bent_holes(() => {
    expect run_command("dump log --table surveys") == CommandResult {
      stdout: surveys_header + """
        A,40.000,-60.00
        A,20.000,-90.00
        A,40.000,-30.00
        B,0.000,-30.00
        B,20.000,30.00
        C,1.001,-90.00

        """,
    }

    expect run_command("dump log --table holes").stdout.contains("\nB,1202.000,-45.00,20.000\n")
  })
}

test "pieces and grades follow holes that bend" with scenarios {
  with_bent_holes(() => {
    expect run_command("pieces log --height 15") == CommandResult {
      stdout: """
        hole,from_m,to_m,level_m,rock,sample,round,status,cu_ppm,limit_ppm
        A,0.000,5.000,1200.000,porphyry,1,1,measured,2000,
        A,5.000,20.000,1185.000,porphyry,1,1,measured,2000,
        A,20.000,30.000,1170.000,porphyry,1,1,measured,2000,
        A,30.000,40.000,1170.000,porphyry,2,1,lost,,
        A,40.000,44.000,1155.000,porphyry,3,1,measured,8000,
        A,44.000,48.000,1155.000,porphyry,4,2,measured,5000,
        A,48.000,60.000,1155.000,porphyry,3,1,measured,8000,
        B,0.000,4.000,1200.000,,1,1,measured,1000,
        B,4.000,16.000,1185.000,,1,1,measured,1000,
        B,16.000,20.000,1200.000,,1,1,measured,1000,
        C,0.000,2.001,1185.000,,,,untested,,
        D,0.000,4.001,1185.000,,1,1,below_limit,,100

        """,
    }

    expect run_command("grades log --height 15 --by-hole") == CommandResult {
      stdout: """
        hole,level_m,cu_pct,coverage_pct,length_m,measured_m,below_limit_m,lost_m,untested_m
        A,1200.000,0.2000,100.0,5.000,5.000,0.000,0.000,0.000
        A,1185.000,0.2000,100.0,15.000,15.000,0.000,0.000,0.000
        A,1170.000,0.2000,50.0,20.000,10.000,0.000,10.000,0.000
        A,1155.000,0.7400,100.0,20.000,20.000,0.000,0.000,0.000
        B,1200.000,0.1000,100.0,8.000,8.000,0.000,0.000,0.000
        B,1185.000,0.1000,100.0,12.000,12.000,0.000,0.000,0.000
        C,1185.000,,0.0,2.001,0.000,0.000,0.000,2.001
        D,1185.000,0.0050,100.0,4.001,0.000,4.001,0.000,0.000

        """,
    }
  })
}

test "compare counts every survey" with scenarios {
  with_bent_holes(() => {
    expect run_command("compare log") == CommandResult {
      stdout: "the readers agree on 4 holes, 1 rock interval, 6 samples and 6 surveys\n",
    }
  })
}

test "a log with a survey that makes no sense can be dumped and compared, but not cut"
    with scenarios {
  with_bent_holes(() => {
    var stored = reader.read(saved_log())
    stored[1].surveys[1].depth = 20_001
    write_file("odd", Legacy.pack(stored))
    expect run_command("dump odd --table surveys").stdout.contains("\nB,20.001,30.00\n")
    expect run_command("compare odd").exit_code == 0
    for command in ["pieces odd --height 15", "grades odd --height 15", "trace odd"] {
      expect run_command(command)
        == refusal(1, "odd: hole 2 (B), survey 2: the survey is past the end of the hole")
    }
  })
}

test "trace gives each hole's elevation at its collar, its surveys and its end" with scenarios {
  with_bent_holes(() => {
    expect run_command("trace log") == CommandResult {
      stdout: """
        hole,depth_m,elevation_m,if_straight_m
        A,0.000,1205.000,1205.000
        A,20.000,1185.000,1185.000
        A,40.000,1170.000,1165.000
        A,60.000,1160.000,1145.000
        B,0.000,1202.000,1202.000
        B,20.000,1202.000,1187.858
        C,0.000,1190.000,1190.000
        C,1.001,1189.250,1189.500
        C,2.001,1188.250,1189.000
        D,0.000,1195.000,1195.000
        D,4.001,1193.000,1193.000

        """,
    }
  })
}

test "trace refuses a log that's damaged or missing" with scenarios {
  with_bent_holes(() => {
    var log = saved_log()
    log[log.size - 5] ^= 1
    write_file("log", log)
    expect run_command("trace log") == refusal(1, "log: the log is damaged: its checksum is wrong")
    expect run_command("trace gone") == refusal(2, "gone: no such file or folder")
  })
}

test "a level is ore if its grade, as it's printed, reaches the cutoff" with scenarios {
  with_marginal_ore(() => {
    for (cutoff, top, middle, bottom) in [
      ("0.3", "ore", "ore", "waste"),
      ("0.3001", "ore", "waste", "waste"),
      ("100", "waste", "waste", "waste"),
      ("0", "ore", "ore", "ore"),
      ("0.30000", "ore", "ore", "waste"),
    ] {
      expect run_command("grades log --height 10 --cutoff {cutoff}") == CommandResult {
        stdout: """
          level_m,{grade_columns},class
          1190.000,0.3333,100.0,30.000,30.000,0.000,0.000,0.000,{top}
          1180.000,0.3000,100.0,10.000,10.000,0.000,0.000,0.000,{middle}
          1170.000,0.2525,100.0,10.000,5.000,5.000,0.000,0.000,{bottom}

          """,
      }
    }
  })
}

test "a row for one hole and rock is marked by its own grade" with scenarios {
  with_marginal_ore(() => {
    expect run_command("grades log --height 10 --cutoff 0.3 --by-hole --by-rock") == CommandResult {
      stdout: """
        hole,level_m,rock,{grade_columns},class
        A,1190.000,porphyry,0.8000,100.0,10.000,10.000,0.000,0.000,0.000,ore
        A,1180.000,porphyry,0.3000,100.0,10.000,10.000,0.000,0.000,0.000,ore
        A,1170.000,andesite,0.0050,100.0,5.000,0.000,5.000,0.000,0.000,waste
        A,1170.000,porphyry,0.5000,100.0,5.000,5.000,0.000,0.000,0.000,ore
        B,1190.000,andesite,0.1000,100.0,20.000,20.000,0.000,0.000,0.000,waste

        """,
    }
  })
}

test "a row with no grade is neither ore nor waste, unlike one with no copper" with scenarios {
  sample_rows = samples_header + """
    A,0,10,-1,,1
    A,10,20,-2,,1
    A,30,40,0,,1
    A,40,41,1000000,,1
    A,41,50,-1,,1
    """
  with_tables(Tables { holes: holes_header + "A,50,-90,50\n", samples: sample_rows }, () => {
    for (cutoff, barren) in [("0", "ore"), ("0.0001", "waste"), ("100", "waste")] {
      expect report_rows("grades log --height 10 --cutoff {cutoff}") == [
        "40.000,,0.0,10.000,0.000,0.000,10.000,0.000,",
        "30.000,,0.0,10.000,0.000,0.000,0.000,10.000,",
        "20.000,,0.0,10.000,0.000,0.000,0.000,10.000,",
        "10.000,0.0000,100.0,10.000,10.000,0.000,0.000,0.000,{barren}",
        "0.000,100.0000,10.0,10.000,1.000,0.000,9.000,0.000,ore",
      ]
    }
  })
}

test "a log with no holes gives just the header, with the cutoff's column" with scenarios {
  with_tables(Tables {}, () => {
    expect run_command("grades log --height 10 --cutoff 0.3")
      == CommandResult { stdout: "level_m,{grade_columns},class\n" }
  })
}

test "a cutoff only adds its column, and the marks match the model's" (
  drilled: List<model.Drilled>,
  request: model.Request,
  pick: u8,
) with scenarios {
  with_tables(straight_tables(drilled), model.pack_options(drilled), () => {
    straight = drilled.map(hole => model.Drilled { ..hole, surveys: [] })
    command = "grades log {request.options()}"
    plain = csv.rows(run_command(command).stdout, ',')
    column = plain[0].find("cu_pct") else panic("the header has a grade")

    // A mark is likeliest to be wrong where the cutoff is a row's own grade, or just above it.
    printed = plain[1..].filter_map(cells => reports.Percent.read(cells[column]))
    tie = if printed.is_empty() { 0 } else { printed[pick % printed.size].units }
    for ppm in [tie, tie + 1] {
      marked = csv.rows(run_command("{command} {model.cutoff_option(ppm)}").stdout, ',')
      expect marked.map(cells => copy cells[..cells.size - 1]) == plain
      expect marked[1..].map(cells => cells.join(","))
        == model.expected_rows(straight, request, ppm)
    }
  })
}

test "a cutoff that isn't from 0 to 100, with up to four places, is refused" with scenarios {
  with_marginal_ore(() => {
    for cutoff in ["3000", "0.30005", "100.0001", "-0.0001", "0.3%", "0,3", "NaN", "1e99", ""] {
      expect_wrong_option("grades log --height 10 --cutoff {cutoff}", "--cutoff")
    }
  })
}

test "only grades takes a cutoff, and its help shows it" with scenarios {
  with_marginal_ore(() => {
    expect run_command("grades --help").stdout.contains("--cutoff PERCENT")
    for command in [
      "pack holes rocks samples --out log",
      "dump log",
      "compare log",
      "pieces log --height 10",
      "trace log",
    ] {
      expect_wrong_option("{command} --cutoff 0.3", "--cutoff")
    }
  })
}

// The commands and their options come from the help, so those that are added later are tried too.
test "no command takes any option twice, even with the same value" with scenarios {
  values = Map<Text, Text>.of_pairs([("FILE", "surveys"), ("LOG", "new"), ("NAME", "rocks")])
  with_bent_holes(() => {
    var tried = 0
    for command in help_entries("").filter(words => not words[0].starts_with("-")) {
      start = command.join(" ").lower_ascii()
      options = help_entries(command[0]).filter(words => words[0].starts_with("--")).map(words => {
        [words[0]] + words[1..].map(word => copy (values.get(word) else "1"))
      })

      all = options.map(words => words.join(" ")).join(" ")
      for words in options {
        for again in [words.join(" "), words.join("=")] {
          expect_wrong_option("{start} {all} {again}", "{words[0]} was given twice")
          expect scenarios.read_file_bytes("new") is none
        }

        tried += 1
      }

      expect run_command("{start} {all}").exit_code == 0
      scenarios.remove_file("new")
    }

    expect tried >= 12
  })
}

test "help can't be asked for twice, but operands and values may repeat" with scenarios {
  with_example(() => {
    for command in ["--help --help", "trace -h --help", "compare log -h -h"] {
      expect_wrong_option(command, "--help was given twice")
    }

    write_file("--height", saved_log())
    expect report_rows("grades --height 15 --datum 15 -- --height")
      == report_rows("grades log --height 15")
  })
}

// Returns the words that begin each indented line of the help, such as ["--out", "LOG"].
fn help_entries(command: Str) -> List<List<Text>> {
  help = run_command("{command} --help").stdout
  entries = help.lines().filter_map(line => line.strip_prefix("  "))
  entries.map(entry => entry.cut_text("  ").0.words().map(word => copy word))
}

test "dump lists samples by hole, and adds no quotes or marks for a spreadsheet" with scenarios {
  with_awkward_holes(() => {
    expect run_command("dump log") == CommandResult {
      stdout: samples_header + """
        A,0.000,10.000,2000,,1
        A,5.000,15.000,6000,,1
        A,12.000,20.000,-1,,2
        =B,4.000,10.000,-3,10000,3
        =B,0.000,10.000,4000,,2

        """,
    }
  })
}

test "pieces puts quotes around a row that has a minus sign or a formula" with scenarios {
  with_awkward_holes(() => {
    expect run_command("pieces log --height 10 --datum 2") == CommandResult {
      stdout: """
        hole,from_m,to_m,level_m,rock,sample,round,status,cu_ppm,limit_ppm
        A,0.000,5.000,2.000,andesite,1,1,measured,2000,
        A,5.000,8.000,2.000,andesite,2,1,measured,6000,
        A,8.000,10.000,2.000,skarn,2,1,measured,6000,
        "A","10.000","15.000","-8.000","andesite","2","1","measured","6000",""
        "A","15.000","20.000","-8.000","andesite","3","2","lost","",""
        "A","20.000","30.000","-18.000","andesite","","","untested","",""
        "'=B","0.000","4.000","2.000","","2","2","measured","4000",""
        "'=B","4.000","10.000","2.000","","1","3","below_limit","","10000"

        """,
    }
  })
}

test "grades puts quotes around a row that has a minus sign" with scenarios {
  with_awkward_holes(() => {
    expect run_command("grades log --height 10 --datum 2 --cutoff 0.5") == CommandResult {
      stdout: """
        level_m,{grade_columns},class
        2.000,0.4300,100.0,20.000,14.000,6.000,0.000,0.000,waste
        "-8.000","0.6000","50.0","10.000","5.000","0.000","5.000","0.000","ore"
        "-18.000","","0.0","10.000","0.000","0.000","0.000","10.000",""

        """,
    }
  })
}

test "a flag can't be given twice" with scenarios {
  with_awkward_holes(() => {
    expect_wrong_option(
      "grades log --height 10 --datum 2 --by-hole --by-hole",
      "--by-hole was given twice",
    )
  })
}
