// The tests of `pack`. drafts.tests and csv_rows.tests try many more tables.
import file_details
import system { FakeDisk, FakeEnv, FakeLog, FakeStdout }
import server/scenarios {
  CommandResult, check_all_or_nothing, check_concurrent, main_host, run_command, write_file,
}
import ../examples { holes_header, rocks_header, samples_header, surveys_header }
import ../legacy { Legacy }
import ../main {
  Tables, expect_wrong_option, refusal, report_rows, rocks_table, run_main, samples_table,
  saved_log, with_awkward_holes, with_bent_holes, with_example, with_tables, write_tables,
}
import ../reader

const one_hole = holes_header + "A,100,-90,30\n"

const noted_rocks = """
  {rocks_header.trim()},note
  A,0,20,porphyry,"veins at 2, 4, 7, 9 m
  qz, py"
  A,20,30,andesite,

  """

const upward_complaint =
  "down has to be negative, so a dip above 0 needs --allow-upward (for a hole that really goes up)"

const line_break_complaint = "a quote isn't closed before a line break (look for a stray quote, or give --allow-line-breaks if the cell really has several lines)"

const not_a_log_complaint = "--out names a file that isn't a log, so it wasn't replaced"

// ---- Tables that are packed ----

test "pack saves a log" with scenarios {
  with_example(() => {
    expect reader.read(saved_log()).map(hole => (hole.rocks.size, hole.samples.size))
      == [(2, 5), (2, 2)]
  })
}

test "a table of surveys with no rows packs the same log as none" with scenarios {
  with_example(() => {
    expect run_command("dump log --table surveys") == CommandResult { stdout: surveys_header }
    write_file("surveys", surveys_header + ",,\n")
    expect run_command("pack holes rocks samples --surveys surveys --out new") == CommandResult {}
    expect scenarios.read_file_bytes("new") == saved_log()
  })
}

test "a spreadsheet's empty rows are passed over in all three tables" with scenarios {
  hole_rows = holes_header + "A,1200,-90,30\n,,,\nB,1190,0,10\n,,,\r\n,,,\n"
  rock_rows =
    "{rocks_header.trim()},notes\n , ,\t,,\nA,0,10,Ä1,\n\"\",\"\",\" \",,\nA,10,30,qz\\py,\n   \n"
  sample_rows =
    samples_header + "A,0,15,2000,,1\n,,\nA,15,30,9000,,1\nB,0,10,4500,,1\n,,,,,,,,\n,,,,,"
  with_tables(Tables { holes: hole_rows, rocks: rock_rows, samples: sample_rows }, () => {
    expect report_rows("grades log --height 15") == [
      "1185.000,0.3000,100.0,25.000,25.000,0.000,0.000,0.000",
      "1170.000,0.9000,100.0,15.000,15.000,0.000,0.000,0.000",
    ]
    expect run_command("dump log --table rocks")
      == CommandResult { stdout: rocks_header + "A,0.000,10.000,Ä1\nA,10.000,30.000,qz\\py\n" }
  })
}

test "an export with three decimal places in every number packs" with scenarios {
  sample_rows = samples_header + """
    A,0.000,10.000,4500.000,,1
    A,10.000,20.000,-3.000,100.000,1.000
    A,20.000,25.000,0.000,,1
    A,25.000,30.000,-1.000,,1

    """
  tables = Tables { holes: one_hole, rocks: noted_rocks, samples: sample_rows }
  with_tables(tables, "--allow-line-breaks", () => {
    write_file("one", surveys_header + "A,0,-30\n")
    expect run_command("pack holes rocks samples --surveys one --out log --allow-line-breaks")
      == CommandResult {}
    expect report_rows("grades log --height 10 --by-rock --cutoff 0.2") == [
      "90.000,porphyry,0.2275,100.0,20.000,10.000,10.000,0.000,0.000,ore",
      "80.000,andesite,0.0000,50.0,10.000,5.000,0.000,5.000,0.000,waste",
    ]
  })
}

// ---- Tables that are refused ----

test "a pack that's refused changes no file" with scenarios {
  with_example(() => {
    before = saved_log()
    write_file("bad", samples_table + "DDH-2,0,1,-99,,1\n")
    write_file("latin1", [0xf3])
    expect run_command("pack holes rocks bad --out log") == refusal(
      1,
      "bad: line 9: the only codes are -1 (lost), -2 (untested) and -3 (below the limit)",
    )
    expect run_command("pack holes latin1 samples --out log")
      == refusal(1, "latin1: this isn't UTF-8 text")
    expect run_command("pack holes rocks gone --out log")
      == refusal(2, "gone: no such file or folder")
    for input in ["holes", "./rocks", "samples"] {
      expect run_command("pack holes rocks samples --out {input}")
        == refusal(2, "--out is one of the inputs")
    }

    expect saved_log() == before
    expect scenarios.read_file("rocks") == rocks_table
  })
}

test "a pack that's refused for its surveys changes no file" with scenarios {
  with_bent_holes(() => {
    (log, surveys) = (saved_log(), scenarios.read_file("surveys"))
    write_file("deep", surveys_header + "A,60,-88\nA,60.001,-88\n")
    pack_with = "pack holes rocks samples --surveys"
    expect run_command("{pack_with} surveys --out log")
      == refusal(1, "surveys: line 7: {upward_complaint}")
    expect run_command("{pack_with} deep --out log")
      == refusal(1, "deep: line 3: the survey is past the end of the hole")
    expect run_command("{pack_with} holes --out log")
      == refusal(1, "holes: there's no column named depth_m")
    expect run_command("{pack_with} gone --out log") == refusal(2, "gone: no such file or folder")
    expect run_command("{pack_with} surveys --out ./surveys --allow-upward")
      == refusal(2, "--out is one of the inputs")
    expect saved_log() == log and scenarios.read_file("surveys") == surveys
  })
}

test "a second table of surveys is refused, and changes no file" with scenarios {
  with_example(() => {
    before = saved_log()
    first = surveys_header + "DDH-1,10,-60\n"
    write_file("one", first)
    write_file("two", surveys_header + "DDH-2,10,-60\n")
    for out in ["log", "new", "one"] {
      expect_wrong_option(
        "pack holes rocks samples --surveys one --surveys two --out {out}",
        "--surveys was given twice",
      )
    }

    expect saved_log() == before and scenarios.read_file("one") == first
    expect scenarios.read_file_bytes("new") is none
  })
}

test "a table that writes down as positive is refused, unless upward holes are allowed"
    with scenarios {
  with_example(() => {
    before = saved_log()
    write_tables(Tables {
      holes: holes_header + "A,1200,90,30\n",
      samples: samples_header + "A,0,15,2000,,1\nA,15,30,9000,,1\n",
    })

    for out in ["log", "new"] {
      expect run_command("pack holes rocks samples --out {out}")
        == refusal(1, "holes: line 2: {upward_complaint}")
    }

    expect saved_log() == before and scenarios.read_file_bytes("new") is none

    expect run_command("pack holes rocks samples --out log --allow-upward") == CommandResult {}
    expect report_rows("grades log --height 15") == [
      "1215.000,0.9000,100.0,15.000,15.000,0.000,0.000,0.000",
      "1200.000,0.2000,100.0,15.000,15.000,0.000,0.000,0.000",
    ]
  })
}

test "one hole that rises slightly is refused among others" with scenarios {
  with_example(() => {
    hole_rows = holes_header + "A,1200,-60,30\nB,1200,0.01,30\nC,1200,-90,30\n"
    write_tables(Tables { holes: hole_rows })
    expect run_command("pack holes rocks samples --out log")
      == refusal(1, "holes: line 3: {upward_complaint}")
  })
}

test "a row with only a note is refused, and the empty rows above it count as lines"
    with scenarios {
  with_example(() => {
    sample_rows = """
      {samples_header.trim()},notes
      A,0,15,2000,,1,
      ,,,,,,
      ,,,,,,
      ,,,,,,box 7 is at the lab

      """
    write_tables(Tables { holes: holes_header + "A,1200,-90,30\n", samples: sample_rows })
    expect run_command("pack holes rocks samples --out log") == refusal(
      1,
      "samples: from_m: is empty, but must be a number with at most 3 decimal places, on line 5",
    )
  })
}

// In each of these tables, stray quotes make one valid row of two.
test "stray quotes that join rows are refused at their first line" with scenarios {
  columns = samples_header.trim()
  dittos = """
    {columns},lab,date,by
    A,0,10,1000,,1,ALS,2026-11-03,JS
    A,10,30,1000,,1,",","
    A,10,30,40000,,2,",","

    """
  short_row = "{columns},note,by\nA,0,30,1000,,1,\"\nA,10,30,40000,,2,\",JS\n"
  in_header = "{columns},\"note\nA,0,5,9000,,1\"\nA,5,9,100,,1,\n"
  with_example(() => {
    before = saved_log()
    for (sample_rows, line) in [(dittos, 3), (short_row, 2), (in_header, 1)] {
      write_tables(Tables { holes: one_hole, samples: sample_rows })
      for out in ["log", "new"] {
        expect run_command("pack holes rocks samples --out {out}")
          == refusal(1, "samples: line {line}: {line_break_complaint}")
      }
    }

    expect saved_log() == before and scenarios.read_file_bytes("new") is none
  })
}

test "a note of two lines needs an option, which the help shows" with scenarios {
  with_tables(Tables { holes: one_hole, rocks: noted_rocks }, "--allow-line-breaks", () => {
    expect run_command("dump log --table rocks").stdout
      == rocks_header + "A,0.000,20.000,porphyry\nA,20.000,30.000,andesite\n"
    expect run_command("pack holes rocks samples --out log --allow-upward")
      == refusal(1, "rocks: line 2: {line_break_complaint}")
    expect run_command("pack --help").stdout.contains("--allow-line-breaks")
  })
}

// ---- What may be replaced at --out ----

test "a table that's bad or missing is reported before anything about --out" with scenarios {
  with_awkward_holes(() => {
    (log, samples) = (saved_log(), scenarios.read_file("samples"))
    write_file("odd", samples_header + "A,0,10,2000,,1\nA,10,20,-99,,1\n")
    for out in ["samples", "holes", "log"] {
      expect run_command("pack holes rocks odd --out {out}") == refusal(
        1,
        "odd: line 3: the only codes are -1 (lost), -2 (untested) and -3 (below the limit)",
      )
      expect run_command("pack holes rocks gone --out {out}")
        == refusal(2, "gone: no such file or folder")
    }

    expect saved_log() == log and scenarios.read_file("samples") == samples
  })
}

test "one of the run's tables isn't replaced, even if it begins as a log does" with scenarios {
  with_tables(Tables { holes: one_hole, rocks: "DCL1," + rocks_header }, () => {
    expect run_command("pack holes rocks samples --out rocks")
      == refusal(2, "--out is one of the inputs")
  })
}

test "a table that's named as --out by a slip is left as it was" with scenarios {
  with_bent_holes(() => {
    before = scenarios.read_file("surveys")
    expect run_command("pack holes rocks samples --out surveys")
      == refusal(2, "surveys: {not_a_log_complaint}")
    expect scenarios.read_file("surveys") == before
  })
}

test "a file is replaced exactly if it's empty or begins as a log does, even through a link"
    with scenarios {
  with_example(() => {
    log = saved_log()
    main_host().run_function(() => file_details.make_symlink("old", "link"))
    for out in ["old", "link"] {
      for contents in ["", "DCL1", "DCL2", "DCL1 and damage", "DCL2\n"] {
        write_file("old", contents)
        expect run_command("pack holes rocks samples --out {out}") == CommandResult {}
        expect scenarios.read_file_bytes("old") == log
      }

      for contents in ["\n", "\x00", "D", "DCL", "DCL0", "DCL3", "dcl1", " DCL1", "\u{feff}DCL1"] {
        write_file("old", contents)
        expect run_command("pack holes rocks samples --out {out}")
          == refusal(2, "{out}: {not_a_log_complaint}")
        expect scenarios.read_file("old") == contents
      }
    }
  })
}

test "a damaged log can be packed again" with scenarios {
  with_awkward_holes(() => {
    sound = saved_log()
    write_file("log", "DCL1 and then damage\n")
    expect run_command("grades log --height 10 --datum 2")
      == refusal(1, "log: the log is damaged: its checksum is wrong")
    expect run_command("pack holes rocks samples --out log") == CommandResult {}
    expect saved_log() == sound
  })
}

test "a file that can't be read isn't replaced" with scenarios {
  contents = each("", "DCL1", "notes")
  with_example(() => {
    write_file("old", contents)
    main_host().run_function(() => file_details.chmod("old", 0o200))
    expect run_command("pack holes rocks samples --out old")
      == refusal(2, "--out can't be checked: old: access is denied")
    main_host().run_function(() => file_details.chmod("old", 0o600))
    expect scenarios.read_file("old") == contents
  })
}

// ---- Faults while a log is packed or saved ----

fn disk_with_empty_tables() -> FakeDisk {
  var disk = FakeDisk.new()
  disk.files["holes"] = copy holes_header.bytes
  disk.files["rocks"] = copy rocks_header.bytes
  disk.files["samples"] = copy samples_header.bytes
  disk
}

test "a log that the C module packs wrongly isn't used"
    with Env = FakeEnv.new(),
      Fs, Disk, FileInfo, FileControl = disk_with_empty_tables(),
      Log = FakeLog.new(),
      Stdout, Console = FakeStdout.new() {
  Env.arguments = ["pack", "holes", "rocks", "samples", "--out", "log"]
  Legacy.pack.answer_next(each(copy "junk".bytes, examples.with_checksum(examples.small_body())))
  expect run_main() == 4 and not Fs.files.has("log")
}

test "whatever fails, the log is the old one or the new one" with scenarios {
  with_example(() => {
    write_file("more", samples_table + "DDH-2,0,1,5,,2\n")
    check_all_or_nothing("pack holes rocks more --out log")
  })
}

test "two packs can replace one log at the same time" with scenarios {
  with_example(() => {
    write_file("more", samples_table + "DDH-2,0,1,5,,2\n")
    check_concurrent("pack holes rocks samples --out log", "pack holes rocks more --out log")
  })
}
