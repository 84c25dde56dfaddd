// These tests run the real main on a simulated machine.
import json
import server/scenarios { CommandResult, run_command, start_command }

const header = "x1,y1,x2,y2,layer\n"
const joins = "layer,joins\nroad,road\nroad,path\n"
const cross = "x1,y1,x2,y2,layer\n0,0,3,0,road\n2,1,1,-1,path\n"

fn with_tool(scene: fn()) {
  scenarios.run(main, autostart: false, files: [("joins", joins), ("cross", cross)], scene)
}

test "a crossing is split at its exact point" with scenarios {
  with_tool(() => {
    expect run_command("cross --joins joins") == CommandResult {
      stdout: """
        \{"pieces":[
        \{"segment":1,"layer":"road","from":["0","0"],"to":["3/2","0"],"to_junction":1},
        \{"segment":1,"layer":"road","from":["3/2","0"],"to":["3","0"],"from_junction":1},
        \{"segment":2,"layer":"path","from":["2","1"],"to":["3/2","0"],"to_junction":1},
        \{"segment":2,"layer":"path","from":["3/2","0"],"to":["1","-1"],"from_junction":1}
        ],"junctions":[
        \{"id":1,"at":["3/2","0"],"segments":[1,2]}
        ],"meetings":[
        \{"kind":"crossing","at":["3/2","0"],"segments":[1,2]}
        ],"forbidden":[
        ]}

        """,
      stderr: "2 segments, 4 pieces, 1 junction, 1 meeting, 0 forbidden\n",
    }
  })
}

test "a forbidden overlap is reported, and isn't an error" with scenarios {
  with_tool(() => {
    expect run_command("- --joins joins", input: "{header}0,0,0,5,road\n0,9,0,2,\"6\"\" pipe\"\n")
      == CommandResult {
        stdout: """
          \{"pieces":[
          \{"segment":1,"layer":"road","from":["0","0"],"to":["0","5"]},
          \{"segment":2,"layer":"6\\" pipe","from":["0","9"],"to":["0","2"]}
          ],"junctions":[
          ],"meetings":[
          \{"kind":"overlap","from":["0","2"],"to":["0","5"],"segments":[1,2]}
          ],"forbidden":[
          \{"kind":"overlap","from":["0","2"],"to":["0","5"],"segments":[1,2],"layers":[["6\\" pipe","road"]]}
          ]}

          """,
        stderr: "2 segments, 2 pieces, 0 junctions, 1 meeting, 1 forbidden\n",
      }
  })
}

test "an empty drawing is an empty network" with scenarios {
  with_tool(() => {
    output = run_command("- --joins joins", input: header).stdout
    expect json.parse(output).at("pieces").items().count() == 0
  })
}

test "bad input prints no network, and says where it's wrong" with scenarios {
  with_tool(() => {
    expect run_command("- --joins joins", input: "{header}1,1,1,1,road\n") == CommandResult {
      exit_code: 1,
      stderr: "sweep: standard input: line 2: both ends are the same point\n",
    }

    expect run_command("cross --joins cross") == CommandResult {
      exit_code: 1,
      stderr: "sweep: cross: line 1: expected a header with the columns layer,joins, once each\n",
    }

    scenarios.write_file("latin", [u8(0xe9)])
    expect run_command("latin --joins joins")
      == CommandResult { exit_code: 1, stderr: "sweep: latin: the text isn't UTF-8\n" }
  })
}

test "a missing file or option exits with 2" with scenarios {
  with_tool(() => {
    expect run_command("x --joins joins")
      == CommandResult { exit_code: 2, stderr: "sweep: \"x\": no such file or folder\n" }
    expect run_command("cross").exit_code == 2
    expect run_command("--help").stdout.contains("usage")
  })
}

test "a reader that goes away ends the tool with 141" with scenarios {
  with_tool(() => {
    process = start_command("cross --joins joins")
    process.close_output()
    expect process.wait_for_exit(1m) == 141
  })
}
