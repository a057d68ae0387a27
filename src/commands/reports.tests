// What `pieces`, `grades` and `trace` have in common, and their comparison with model.tests.
import csv
import server/scenarios { CommandResult, run_command, write_file }
import ../examples { holes_header, rocks_header, samples_header }
import ../legacy { Legacy }
import ../main {
  Tables, refusal, report_rows, saved_log, with_bent_holes, with_example, with_tables,
}
import ../model
import ../reader
import ../reports { Percent }

// The model's tables, without its surveys.
fn straight_tables(drilled: [model.Drilled]) -> Tables {
  (hole_rows, rock_rows, sample_rows) = model.input_tables(drilled)
  Tables { holes: hole_rows, rocks: rock_rows, samples: sample_rows }
}

fn expect_to_match_model(drilled: [model.Drilled], request: model.Request) {
  expect report_rows("pieces log {request.level_options()}")
    == model.expected_pieces(drilled, request)
  expect report_rows("grades log {request.options()}") == model.expected_rows(drilled, request)
  expect report_rows("trace log") == model.expected_trace(drilled)
}

test "pack, pieces and grades match a model that looks at each millimeter" (
  drilled: List<model.Drilled>,
  request: model.Request,
) with scenarios {
  options = model.pack_options(drilled)
  with_tables(straight_tables(drilled), options, () => {
    expect_to_match_model(drilled.map(hole => model.Drilled { ..hole, surveys: [] }), request)

    write_file("surveys", model.survey_table(drilled))
    expect run_command("pack holes rocks samples --surveys surveys --out log {options}")
      == CommandResult {}
    expect_to_match_model(drilled, request)
  })
}

test "a cutoff only adds its column, and the marks match the model's" (
  drilled: List<model.Drilled>,
  request: model.Request,
  pick: u8,
) with scenarios {
  with_tables(straight_tables(drilled), model.pack_options(drilled), () => {
    straight = drilled.map(hole => model.Drilled { ..hole, surveys: [] })
    command = "grades log {request.options()}"
    plain = csv.rows(run_command(command).stdout, ',')
    column = plain[0].find("cu_pct") else panic("the header has a grade")

    // A mark is likeliest to be wrong where the cutoff is a row's own grade, or just above it.
    printed = plain[1..].filter_map(cells => Percent.read(cells[column]))
    tie = if printed.is_empty() { 0 } else { printed[pick % printed.size].units }
    for ppm in [tie, tie + 1] {
      marked = csv.rows(run_command("{command} {model.cutoff_option(ppm)}").stdout, ',')
      expect marked.map(cells => copy cells[..cells.size - 1]) == plain
      expect marked[1..].map(cells => cells.join(","))
        == model.expected_rows(straight, request, ppm)
    }
  })
}

test "a name that looks like a formula can't run in a spreadsheet" with scenarios {
  tables = Tables {
    holes: holes_header + "=A1,0,0,1\n",
    rocks: rocks_header.trim(),
    samples: samples_header.trim(),
  }

  with_tables(tables, () => {
    expect run_command("pieces log --height 1").stdout.contains("'=A1")
    expect run_command("grades log --height 1 --by-hole").stdout.contains("'=A1")
    expect run_command("trace log").stdout.contains("'=A1")
  })
}

test "a log with a record that makes no sense can be dumped, but not cut" with scenarios {
  with_example(() => {
    var stored = reader.read(saved_log())
    stored[1].samples[0].copper = -99
    write_file("odd", Legacy.pack(stored))
    expect run_command("dump odd").stdout.contains("DDH-2,0.000,10.000,-99,100,1\n")
    expect run_command("pieces odd --height 15") == refusal(
      1,
      "odd: hole 2 (DDH-2), sample 1: the only codes are -1 (lost), -2 (untested) and -3 (below the limit)",
    )
  })
}

test "a log with a survey that makes no sense can be dumped and compared, but not cut"
    with scenarios {
  with_bent_holes(() => {
    var stored = reader.read(saved_log())
    stored[1].surveys[1].depth = 20_001
    write_file("odd", Legacy.pack(stored))
    expect run_command("dump odd --table surveys").stdout.contains("\nB,20.001,30.00\n")
    expect run_command("compare odd").exit_code == 0
    for command in ["pieces odd --height 15", "grades odd --height 15", "trace odd"] {
      expect run_command(command)
        == refusal(1, "odd: hole 2 (B), survey 2: the survey is past the end of the hole")
    }
  })
}
