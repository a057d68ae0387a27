// What goes for the options of every command.
import server/scenarios { run_command, write_file }
import ../main {
  expect_wrong_option, report_rows, saved_log, with_awkward_holes, with_bent_holes, with_example,
}

// Returns the words that begin each indented line of the help, such as ["--out", "LOG"].
fn help_entries(command: Str) -> List<List<Text>> {
  help = run_command("{command} --help").stdout
  entries = help.lines().filter_map(line => line.strip_prefix("  "))
  entries.map(entry => entry.cut_text("  ").0.words().map(word => copy word))
}

// The commands and their options come from the help, so those that are added later are tried too.
test "no command takes any option twice, even with the same value" with scenarios {
  values = Map<Text, Text>.of_pairs([("FILE", "surveys"), ("LOG", "new"), ("NAME", "rocks")])
  with_bent_holes(() => {
    var tried = 0
    for command in help_entries("").filter(words => not words[0].starts_with("-")) {
      start = command.join(" ").lower_ascii()
      options = help_entries(command[0]).filter(words => words[0].starts_with("--")).map(words => {
        [words[0]] + words[1..].map(word => copy (values.get(word) else "1"))
      })

      all = options.map(words => words.join(" ")).join(" ")
      for words in options {
        for again in [words.join(" "), words.join("=")] {
          expect_wrong_option("{start} {all} {again}", "{words[0]} was given twice")
          expect scenarios.read_file_bytes("new") is none
        }

        tried += 1
      }

      expect run_command("{start} {all}").exit_code == 0
      scenarios.remove_file("new")
    }

    expect tried >= 12
  })
}

test "a flag can't be given twice" with scenarios {
  with_awkward_holes(() => {
    expect_wrong_option(
      "grades log --height 10 --datum 2 --by-hole --by-hole",
      "--by-hole was given twice",
    )
  })
}

test "help can't be asked for twice, but operands and values may repeat" with scenarios {
  with_example(() => {
    for command in ["--help --help", "trace -h --help", "compare log -h -h"] {
      expect_wrong_option(command, "--help was given twice")
    }

    write_file("--height", saved_log())
    expect report_rows("grades --height 15 --datum 15 -- --height")
      == report_rows("grades log --height 15")
  })
}
