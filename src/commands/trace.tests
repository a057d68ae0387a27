// The tests of `trace`. reports.tests also compares it with a model.
import server/scenarios { CommandResult, run_command, write_file }
import ../main { refusal, saved_log, with_bent_holes }

test "trace gives each hole's elevation at its collar, its surveys and its end" with scenarios {
  with_bent_holes(() => {
    expect run_command("trace log") == CommandResult {
      stdout: """
        hole,depth_m,elevation_m,if_straight_m
        A,0.000,1205.000,1205.000
        A,20.000,1185.000,1185.000
        A,40.000,1170.000,1165.000
        A,60.000,1160.000,1145.000
        B,0.000,1202.000,1202.000
        B,20.000,1202.000,1187.858
        C,0.000,1190.000,1190.000
        C,1.001,1189.250,1189.500
        C,2.001,1188.250,1189.000
        D,0.000,1195.000,1195.000
        D,4.001,1193.000,1193.000

        """,
    }
  })
}

test "trace refuses a log that's damaged or missing" with scenarios {
  with_bent_holes(() => {
    var log = saved_log()
    log[log.size - 5] ^= 1
    write_file("log", log)
    expect run_command("trace log") == refusal(1, "log: the log is damaged: its checksum is wrong")
    expect run_command("trace gone") == refusal(2, "gone: no such file or folder")
  })
}
