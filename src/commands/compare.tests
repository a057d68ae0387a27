// The tests of `compare`.
import system { FakeDisk, FakeEnv, FakeLog, FakeStdout }
import server/scenarios { CommandResult, run_command, write_file }
import ../examples
import ../legacy { Legacy }
import ../main { refusal, run_main, saved_log, with_bent_holes, with_example }
import ../raw

test "compare says whether the readers agree" with scenarios {
  with_example(() => {
    expect run_command("compare log")
      == CommandResult { stdout: "the readers agree on 2 holes, 4 rock intervals and 7 samples\n" }

    write_file("cut", saved_log()[..50])
    expect run_command("compare cut")
      == refusal(1, "cut: both readers say that the log is damaged: its checksum is wrong")
  })
}

test "compare counts every survey" with scenarios {
  with_bent_holes(() => {
    expect run_command("compare log") == CommandResult {
      stdout: "the readers agree on 4 holes, 1 rock interval, 6 samples and 6 surveys\n",
    }
  })
}

fn disk_with_log() -> FakeDisk {
  var disk = FakeDisk.new()
  disk.files["log"] = examples.with_checksum(examples.small_body())
  disk
}

test "compare exits with 4 if the old reader finds something else"
    with Env = FakeEnv.new(),
      Fs, Disk, FileInfo, FileControl = disk_with_log(),
      Log = FakeLog.new(),
      Stdout, Console = FakeStdout.new() {
  Env.arguments = ["compare", "log"]
  Legacy.read.answer_next([])
  expect run_main() == 4
  expect Stdout.out.ends_with("hole 1: old reader: nothing; new reader: A1,-0.002,-90.00,197.121\n")
}

type RefusingLegacy {}

RefusingLegacy is Legacy {
  forward pack

  fn read(self, _log: [u8]) -> List<raw.Hole> { fail raw.Damage.not_a_log }
}

test "compare exits with 4 if only the old reader refuses a log"
    with Env = FakeEnv.new(),
      Fs, Disk, FileInfo, FileControl = disk_with_log(),
      Log = FakeLog.new(),
      Stdout, Console = FakeStdout.new(),
      Legacy = RefusingLegacy {} {
  Env.arguments = ["compare", "log"]
  expect run_main() == 4
  expect Stdout.out
    == "log: old reader: this isn't a drilling log; new reader: 1 hole, 1 rock interval and 1 sample\n"
}
