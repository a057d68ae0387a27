// The tests of `grades`. reports.tests also compares it with a model.
import server/scenarios { CommandResult, run_command, write_file }
import ../examples { holes_header, samples_header }
import ../main {
  Tables, expect_wrong_option, refusal, report_rows, saved_log, with_awkward_holes, with_bent_holes,
  with_example, with_marginal_ore, with_tables,
}

const grade_columns = "cu_pct,coverage_pct,length_m,measured_m,below_limit_m,lost_m,untested_m"

// These figures were worked out by hand from the example's pieces.
test "grades gives each level's grade, for the pit or by hole and rock" with scenarios {
  with_example(() => {
    expect run_command("grades log --height 15") == CommandResult {
      stdout: """
        level_m,{grade_columns}
        1200.000,,0.0,5.000,0.000,0.000,0.000,5.000
        1185.000,0.4393,93.3,45.000,32.000,10.000,3.000,0.000
        1170.000,0.7500,80.0,25.000,20.000,0.000,0.000,5.000

        """,
    }

    expect run_command("grades log --height 50 --datum -10 --by-hole --by-rock") == CommandResult {
      stdout: """
        hole,level_m,rock,{grade_columns}
        DDH-1,1190.000,gravel,,0.0,5.000,0.000,0.000,0.000,5.000
        DDH-1,1190.000,porphyry,0.4600,100.0,10.000,10.000,0.000,0.000,0.000
        DDH-1,1140.000,porphyry,0.9000,80.0,15.000,12.000,0.000,3.000,0.000
        DDH-2,1190.000,andesite,0.1240,100.0,12.500,2.500,10.000,0.000,0.000
        DDH-2,1190.000,porphyry,0.6000,100.0,7.500,7.500,0.000,0.000,0.000
        DDH-2,1140.000,,,0.0,3.000,0.000,0.000,0.000,3.000
        DDH-2,1140.000,porphyry,0.6000,90.9,22.000,20.000,0.000,0.000,2.000

        """,
    }
  })
}

test "grades follows holes that bend" with scenarios {
  with_bent_holes(() => {
    expect run_command("grades log --height 15 --by-hole") == CommandResult {
      stdout: """
        hole,level_m,cu_pct,coverage_pct,length_m,measured_m,below_limit_m,lost_m,untested_m
        A,1200.000,0.2000,100.0,5.000,5.000,0.000,0.000,0.000
        A,1185.000,0.2000,100.0,15.000,15.000,0.000,0.000,0.000
        A,1170.000,0.2000,50.0,20.000,10.000,0.000,10.000,0.000
        A,1155.000,0.7400,100.0,20.000,20.000,0.000,0.000,0.000
        B,1200.000,0.1000,100.0,8.000,8.000,0.000,0.000,0.000
        B,1185.000,0.1000,100.0,12.000,12.000,0.000,0.000,0.000
        C,1185.000,,0.0,2.001,0.000,0.000,0.000,2.001
        D,1185.000,0.0050,100.0,4.001,0.000,4.001,0.000,0.000

        """,
    }
  })
}

test "grades puts quotes around a row that has a minus sign" with scenarios {
  with_awkward_holes(() => {
    expect run_command("grades log --height 10 --datum 2 --cutoff 0.5") == CommandResult {
      stdout: """
        level_m,{grade_columns},class
        2.000,0.4300,100.0,20.000,14.000,6.000,0.000,0.000,waste
        "-8.000","0.6000","50.0","10.000","5.000","0.000","5.000","0.000","ore"
        "-18.000","","0.0","10.000","0.000","0.000","0.000","10.000",""

        """,
    }
  })
}

test "a damaged log yields no grade" with scenarios {
  with_example(() => {
    var log = saved_log()
    log[log.size - 12] ^= 1  // This is in the last sample's copper.
    write_file("log", log)
    expect run_command("grades log --height 15")
      == refusal(1, "log: the log is damaged: its checksum is wrong")
  })
}

// ---- Ore and waste ----

test "a level is ore if its grade, as it's printed, reaches the cutoff" with scenarios {
  with_marginal_ore(() => {
    for (cutoff, top, middle, bottom) in [
      ("0.3", "ore", "ore", "waste"),
      ("0.3001", "ore", "waste", "waste"),
      ("100", "waste", "waste", "waste"),
      ("0", "ore", "ore", "ore"),
      ("0.30000", "ore", "ore", "waste"),
    ] {
      expect run_command("grades log --height 10 --cutoff {cutoff}") == CommandResult {
        stdout: """
          level_m,{grade_columns},class
          1190.000,0.3333,100.0,30.000,30.000,0.000,0.000,0.000,{top}
          1180.000,0.3000,100.0,10.000,10.000,0.000,0.000,0.000,{middle}
          1170.000,0.2525,100.0,10.000,5.000,5.000,0.000,0.000,{bottom}

          """,
      }
    }
  })
}

test "a row for one hole and rock is marked by its own grade" with scenarios {
  with_marginal_ore(() => {
    expect run_command("grades log --height 10 --cutoff 0.3 --by-hole --by-rock") == CommandResult {
      stdout: """
        hole,level_m,rock,{grade_columns},class
        A,1190.000,porphyry,0.8000,100.0,10.000,10.000,0.000,0.000,0.000,ore
        A,1180.000,porphyry,0.3000,100.0,10.000,10.000,0.000,0.000,0.000,ore
        A,1170.000,andesite,0.0050,100.0,5.000,0.000,5.000,0.000,0.000,waste
        A,1170.000,porphyry,0.5000,100.0,5.000,5.000,0.000,0.000,0.000,ore
        B,1190.000,andesite,0.1000,100.0,20.000,20.000,0.000,0.000,0.000,waste

        """,
    }
  })
}

test "a row with no grade is neither ore nor waste, unlike one with no copper" with scenarios {
  sample_rows = samples_header + """
    A,0,10,-1,,1
    A,10,20,-2,,1
    A,30,40,0,,1
    A,40,41,1000000,,1
    A,41,50,-1,,1
    """
  with_tables(Tables { holes: holes_header + "A,50,-90,50\n", samples: sample_rows }, () => {
    for (cutoff, barren) in [("0", "ore"), ("0.0001", "waste"), ("100", "waste")] {
      expect report_rows("grades log --height 10 --cutoff {cutoff}") == [
        "40.000,,0.0,10.000,0.000,0.000,10.000,0.000,",
        "30.000,,0.0,10.000,0.000,0.000,0.000,10.000,",
        "20.000,,0.0,10.000,0.000,0.000,0.000,10.000,",
        "10.000,0.0000,100.0,10.000,10.000,0.000,0.000,0.000,{barren}",
        "0.000,100.0000,10.0,10.000,1.000,0.000,9.000,0.000,ore",
      ]
    }
  })
}

test "a log with no holes gives just the header, with the cutoff's column" with scenarios {
  with_tables(Tables {}, () => {
    expect run_command("grades log --height 10 --cutoff 0.3")
      == CommandResult { stdout: "level_m,{grade_columns},class\n" }
  })
}

test "a cutoff that isn't from 0 to 100, with up to four places, is refused" with scenarios {
  with_marginal_ore(() => {
    for cutoff in ["3000", "0.30005", "100.0001", "-0.0001", "0.3%", "0,3", "NaN", "1e99", ""] {
      expect_wrong_option("grades log --height 10 --cutoff {cutoff}", "--cutoff")
    }
  })
}

test "only grades takes a cutoff, and its help shows it" with scenarios {
  with_marginal_ore(() => {
    expect run_command("grades --help").stdout.contains("--cutoff PERCENT")
    for command in [
      "pack holes rocks samples --out log",
      "dump log",
      "compare log",
      "pieces log --height 10",
      "trace log",
    ] {
      expect_wrong_option("{command} --cutoff 0.3", "--cutoff")
    }
  })
}
