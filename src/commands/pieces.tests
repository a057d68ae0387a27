// The tests of `pieces`. reports.tests also compares it with a model.
import server/scenarios { CommandResult, run_command }
import ../main { expect_wrong_option, with_awkward_holes, with_bent_holes, with_example }

test "pieces lists the example's pieces" with scenarios {
  with_example(() => {
    expect run_command("pieces log --height 15") == CommandResult {
      stdout: """
        hole,from_m,to_m,level_m,rock,sample,round,status,cu_ppm,limit_ppm
        DDH-1,0.000,5.000,1200.000,gravel,1,1,untested,,
        DDH-1,5.000,8.000,1185.000,porphyry,2,1,measured,4000,
        DDH-1,8.000,10.000,1185.000,porphyry,5,2,measured,7000,
        DDH-1,10.000,15.000,1185.000,porphyry,2,1,measured,4000,
        DDH-1,15.000,18.000,1185.000,porphyry,3,1,lost,,
        DDH-1,18.000,20.000,1185.000,porphyry,4,1,measured,9000,
        DDH-1,20.000,30.000,1170.000,porphyry,4,1,measured,9000,
        DDH-2,0.000,10.000,1185.000,andesite,1,1,below_limit,,100
        DDH-2,10.000,12.500,1185.000,andesite,2,1,measured,6000,
        DDH-2,12.500,30.000,1185.000,porphyry,2,1,measured,6000,
        DDH-2,30.000,40.000,1170.000,porphyry,2,1,measured,6000,
        DDH-2,40.000,42.000,1170.000,porphyry,,,untested,,
        DDH-2,42.000,45.000,1170.000,,,,untested,,

        """,
    }
  })
}

test "pieces follows holes that bend" with scenarios {
  with_bent_holes(() => {
    expect run_command("pieces log --height 15") == CommandResult {
      stdout: """
        hole,from_m,to_m,level_m,rock,sample,round,status,cu_ppm,limit_ppm
        A,0.000,5.000,1200.000,porphyry,1,1,measured,2000,
        A,5.000,20.000,1185.000,porphyry,1,1,measured,2000,
        A,20.000,30.000,1170.000,porphyry,1,1,measured,2000,
        A,30.000,40.000,1170.000,porphyry,2,1,lost,,
        A,40.000,44.000,1155.000,porphyry,3,1,measured,8000,
        A,44.000,48.000,1155.000,porphyry,4,2,measured,5000,
        A,48.000,60.000,1155.000,porphyry,3,1,measured,8000,
        B,0.000,4.000,1200.000,,1,1,measured,1000,
        B,4.000,16.000,1185.000,,1,1,measured,1000,
        B,16.000,20.000,1200.000,,1,1,measured,1000,
        C,0.000,2.001,1185.000,,,,untested,,
        D,0.000,4.001,1185.000,,1,1,below_limit,,100

        """,
    }
  })
}

test "pieces puts quotes around a row that has a minus sign or a formula" with scenarios {
  with_awkward_holes(() => {
    expect run_command("pieces log --height 10 --datum 2") == CommandResult {
      stdout: """
        hole,from_m,to_m,level_m,rock,sample,round,status,cu_ppm,limit_ppm
        A,0.000,5.000,2.000,andesite,1,1,measured,2000,
        A,5.000,8.000,2.000,andesite,2,1,measured,6000,
        A,8.000,10.000,2.000,skarn,2,1,measured,6000,
        "A","10.000","15.000","-8.000","andesite","2","1","measured","6000",""
        "A","15.000","20.000","-8.000","andesite","3","2","lost","",""
        "A","20.000","30.000","-18.000","andesite","","","untested","",""
        "'=B","0.000","4.000","2.000","","2","2","measured","4000",""
        "'=B","4.000","10.000","2.000","","1","3","below_limit","","10000"

        """,
    }
  })
}

test "a height that's missing, not positive or finer than a millimeter is refused" with scenarios {
  with_example(() => {
    for height in ["", "--height 0", "--height -15", "--height 1.0005"] {
      expect_wrong_option("pieces log {height}", "--height")
    }
  })
}
