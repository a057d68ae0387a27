// The tests of `dump`.
import server/scenarios { CommandResult, run_command, write_file }
import ../examples { rocks_header, samples_header, surveys_header }
import ../legacy { Legacy }
import ../main {
  holes_table, refusal, report_rows, rocks_table, samples_table, with_awkward_holes,
  with_bent_holes, with_example,
}
import ../raw

test "dump gives back the tables that were packed" with scenarios {
  with_example(() => {
    expect run_command("dump log --table holes") == CommandResult { stdout: holes_table }
    expect run_command("dump log --table rocks") == CommandResult { stdout: rocks_table }
    expect run_command("dump log") == CommandResult { stdout: samples_table }
    expect run_command("dump holes") == refusal(1, "holes: this isn't a drilling log")
  })
}

test "dump gives back every survey, and each hole's own dip" with scenarios {
  with_bent_holes(() => {
    expect run_command("dump log --table surveys") == CommandResult {
      stdout: surveys_header + """
        A,40.000,-60.00
        A,20.000,-90.00
        A,40.000,-30.00
        B,0.000,-30.00
        B,20.000,30.00
        C,1.001,-90.00

        """,
    }

    expect run_command("dump log --table holes").stdout.contains("\nB,1202.000,-45.00,20.000\n")
  })
}

test "dump lists samples by hole, and adds no quotes or marks for a spreadsheet" with scenarios {
  with_awkward_holes(() => {
    expect run_command("dump log") == CommandResult {
      stdout: samples_header + """
        A,0.000,10.000,2000,,1
        A,5.000,15.000,6000,,1
        A,12.000,20.000,-1,,2
        =B,4.000,10.000,-3,10000,3
        =B,0.000,10.000,4000,,2

        """,
    }
  })
}

test "the Latin-1 names of an old log stay apart when it's dumped and packed again" with scenarios {
  first = raw.Hole {
    name: [0xc5, '7'],
    collar: 1_200_000,
    dip: -9000,
    length: 10_000,
    rocks: [
      raw.Rock { from: 0, to: 5000, name: [0xc4, '1'] },
      raw.Rock { from: 5000, to: 10_000, name: [0xd6, '1'] },
    ],
    samples: [
      raw.Sample { from: 0, to: 5000, copper: 100, limit: 0, round: 1 },
      raw.Sample { from: 5000, to: 10_000, copper: 9000, limit: 0, round: 1 },
    ],
  }

  second = raw.Hole { ..first, name: [0xd8, '7'], rocks: [], samples: [] }
  with_example(() => {
    write_file("latin1", Legacy.pack([first, second]))
    for table in ["holes", "rocks", "samples"] {
      write_file("./{table}", run_command("dump latin1 --table {table}").stdout)
    }

    expect scenarios.read_file("rocks")
      == rocks_header + "\\xC57,0.000,5.000,\\xC41\n\\xC57,5.000,10.000,\\xD61\n"
    expect run_command("pack holes rocks samples --out log") == CommandResult {}
    expect report_rows("grades log --height 15 --by-hole --by-rock") == [
      `\xC57,1185.000,\xC41,0.0100,100.0,5.000,5.000,0.000,0.000,0.000`,
      `\xC57,1185.000,\xD61,0.9000,100.0,5.000,5.000,0.000,0.000,0.000`,
      `\xD87,1185.000,,,0.0,10.000,0.000,0.000,0.000,10.000`,
    ]
  })
}
