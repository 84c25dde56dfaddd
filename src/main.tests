// These tests run the real main on a simulated machine, with no option but --joins. Those in
// command/ share their helpers, and cover each of the other options and all that's refused.
import json
import server/scenarios { CommandResult, run_command, start_command }

pub const header = "x1,y1,x2,y2,layer\n"
pub const cross = "x1,y1,x2,y2,layer\n0,0,3,0,road\n2,1,1,-1,path\n"

// The tables that most tests use.
pub const roads = "layer,joins\nroad,road"
pub const roads_and_rails = "layer,joins\nroad,road\nrail,rail"
pub const roads_and_paths = "layer,joins\nroad,road\nroad,path\n"
pub const town = "layer,joins\nroad,road\nroad,path\nrail,rail\n"

// The machine starts with a drawing in the file "cross", and a table in "joins".
pub fn with_tool(scene: fn()) {
  scenarios.run(
    main,
    autostart: false,
    files: [("joins", roads_and_paths), ("cross", cross)],
    scene,
  )
}

// Runs the command with the drawing on standard input, and the table in a file named "table".
pub fn run_sweep(drawing: Str, joins: Str, options: Str = "") -> CommandResult {
  scenarios.write_file("table", joins)
  run_command("- --joins table {options}", input: drawing)
}

test "a crossing is split at its exact point" with scenarios {
  with_tool(() => {
    expect run_command("cross --joins joins") == CommandResult {
      stdout: """
        \{"pieces":[
        \{"segment":1,"layer":"road","from":["0","0"],"to":["3/2","0"],"to_junction":1},
        \{"segment":1,"layer":"road","from":["3/2","0"],"to":["3","0"],"from_junction":1},
        \{"segment":2,"layer":"path","from":["2","1"],"to":["3/2","0"],"to_junction":1},
        \{"segment":2,"layer":"path","from":["3/2","0"],"to":["1","-1"],"from_junction":1}
        ],"junctions":[
        \{"id":1,"at":["3/2","0"],"segments":[1,2]}
        ],"meetings":[
        \{"kind":"crossing","at":["3/2","0"],"segments":[1,2]}
        ],"forbidden":[
        ]}

        """,
      stderr: "2 segments, 4 pieces, 1 junction, 1 meeting, 0 forbidden\n",
    }
  })
}

test "three segments through one point make one meeting, and a near miss none" with scenarios {
  with_tool(() => {
    rows = """
      0,0,1,1,road
      0,1,1,0,road
      2,1,-1,0,road
      10,0,1000000010,999999999,road
      11,1,11,5,road
      """
    scenarios.write_file("drawing", header + rows)
    expect run_command("drawing --joins joins") == CommandResult {
      stdout: """
        \{"pieces":[
        \{"segment":1,"layer":"road","from":["0","0"],"to":["1/2","1/2"],"to_junction":1},
        \{"segment":1,"layer":"road","from":["1/2","1/2"],"to":["1","1"],"from_junction":1},
        \{"segment":2,"layer":"road","from":["0","1"],"to":["1/2","1/2"],"to_junction":1},
        \{"segment":2,"layer":"road","from":["1/2","1/2"],"to":["1","0"],"from_junction":1},
        \{"segment":3,"layer":"road","from":["2","1"],"to":["1/2","1/2"],"to_junction":1},
        \{"segment":3,"layer":"road","from":["1/2","1/2"],"to":["-1","0"],"from_junction":1},
        \{"segment":4,"layer":"road","from":["10","0"],"to":["1000000010","999999999"]},
        \{"segment":5,"layer":"road","from":["11","1"],"to":["11","5"]}
        ],"junctions":[
        \{"id":1,"at":["1/2","1/2"],"segments":[1,2,3]}
        ],"meetings":[
        \{"kind":"crossing","at":["1/2","1/2"],"segments":[1,2,3]}
        ],"forbidden":[
        ]}

        """,
      stderr: "5 segments, 8 pieces, 1 junction, 1 meeting, 0 forbidden\n",
    }
  })
}

test "staggered overlaps are split at their ends, and not by a rail" with scenarios {
  with_tool(() => {
    rows = """
      0,0,9,0,road
      6,0,2,0,road
      4,0,12,0,road
      5,-1,5,1,rail
      """
    expect run_sweep(header + rows, roads_and_rails) == CommandResult {
      stdout: """
        \{"pieces":[
        \{"segment":1,"layer":"road","from":["0","0"],"to":["2","0"],"to_junction":1},
        \{"segment":1,"layer":"road","from":["2","0"],"to":["4","0"],"from_junction":1,"to_junction":2},
        \{"segment":1,"layer":"road","from":["4","0"],"to":["6","0"],"from_junction":2,"to_junction":3},
        \{"segment":1,"layer":"road","from":["6","0"],"to":["9","0"],"from_junction":3,"to_junction":4},
        \{"segment":2,"layer":"road","from":["6","0"],"to":["4","0"],"from_junction":3,"to_junction":2},
        \{"segment":2,"layer":"road","from":["4","0"],"to":["2","0"],"from_junction":2,"to_junction":1},
        \{"segment":3,"layer":"road","from":["4","0"],"to":["6","0"],"from_junction":2,"to_junction":3},
        \{"segment":3,"layer":"road","from":["6","0"],"to":["9","0"],"from_junction":3,"to_junction":4},
        \{"segment":3,"layer":"road","from":["9","0"],"to":["12","0"],"from_junction":4},
        \{"segment":4,"layer":"rail","from":["5","-1"],"to":["5","1"]}
        ],"junctions":[
        \{"id":1,"at":["2","0"],"segments":[1,2]},
        \{"id":2,"at":["4","0"],"segments":[1,2,3]},
        \{"id":3,"at":["6","0"],"segments":[1,2,3]},
        \{"id":4,"at":["9","0"],"segments":[1,3]}
        ],"meetings":[
        \{"kind":"overlap","from":["2","0"],"to":["4","0"],"segments":[1,2]},
        \{"kind":"crossing","at":["5","0"],"segments":[1,2,3,4]},
        \{"kind":"overlap","from":["4","0"],"to":["6","0"],"segments":[1,2,3]},
        \{"kind":"overlap","from":["6","0"],"to":["9","0"],"segments":[1,3]}
        ],"forbidden":[
        \{"kind":"crossing","at":["5","0"],"segments":[1,2,3,4],"layers":[["rail","road"]]}
        ]}

        """,
      stderr: "4 segments, 10 pieces, 4 junctions, 4 meetings, 1 forbidden\n",
    }
  })
}

test "layers that share a junction through a third are still reported" with scenarios {
  with_tool(() => {
    rows = """
      -2,0,2,0,path
      0,-2,0,2,ramp
      0,0,3,3,road
      """
    expect run_sweep(header + rows, "layer,joins\npath,road\nroad,ramp\n") == CommandResult {
      stdout: """
        \{"pieces":[
        \{"segment":1,"layer":"path","from":["-2","0"],"to":["0","0"],"to_junction":1},
        \{"segment":1,"layer":"path","from":["0","0"],"to":["2","0"],"from_junction":1},
        \{"segment":2,"layer":"ramp","from":["0","-2"],"to":["0","0"],"to_junction":1},
        \{"segment":2,"layer":"ramp","from":["0","0"],"to":["0","2"],"from_junction":1},
        \{"segment":3,"layer":"road","from":["0","0"],"to":["3","3"],"from_junction":1}
        ],"junctions":[
        \{"id":1,"at":["0","0"],"segments":[1,2,3]}
        ],"meetings":[
        \{"kind":"crossing","at":["0","0"],"segments":[1,2,3]}
        ],"forbidden":[
        \{"kind":"crossing","at":["0","0"],"segments":[1,2,3],"layers":[["path","ramp"]]}
        ]}

        """,
      stderr: "3 segments, 5 pieces, 1 junction, 1 meeting, 1 forbidden\n",
    }
  })
}

test "a forbidden overlap is reported, and isn't an error" with scenarios {
  with_tool(() => {
    expect run_sweep("{header}0,0,0,5,road\n0,9,0,2,\"6\"\" pipe\"\n", roads_and_paths)
      == CommandResult {
        stdout: """
          \{"pieces":[
          \{"segment":1,"layer":"road","from":["0","0"],"to":["0","5"]},
          \{"segment":2,"layer":"6\\" pipe","from":["0","9"],"to":["0","2"]}
          ],"junctions":[
          ],"meetings":[
          \{"kind":"overlap","from":["0","2"],"to":["0","5"],"segments":[1,2]}
          ],"forbidden":[
          \{"kind":"overlap","from":["0","2"],"to":["0","5"],"segments":[1,2],"layers":[["6\\" pipe","road"]]}
          ]}

          """,
        stderr: "2 segments, 2 pieces, 0 junctions, 1 meeting, 1 forbidden\n",
      }
  })
}

test "an empty drawing is an empty network" with scenarios {
  with_tool(() => {
    output = run_sweep(header, roads_and_paths).stdout
    expect json.parse(output).at("pieces").items().count() == 0
  })
}

test "a reader that goes away ends the tool with 141" with scenarios {
  with_tool(() => {
    process = start_command("cross --joins joins")
    process.close_output()
    expect process.wait_for_exit(1m) == 141
  })
}

test "blank lines and spaces are ignored, but not the case of a layer" with scenarios {
  with_tool(() => {
    drawing = "Layer,X2,Y2,X1,Y1\nroad,4,0,0,0\n\"\"\n road ,9,0,4,0\n\nRoad,2,3,2,0\n"
    expect run_sweep(drawing, roads_and_rails) == CommandResult {
      stdout: """
        \{"pieces":[
        \{"segment":1,"layer":"road","from":["0","0"],"to":["4","0"],"to_junction":1},
        \{"segment":2,"layer":"road","from":["4","0"],"to":["9","0"],"from_junction":1},
        \{"segment":3,"layer":"Road","from":["2","0"],"to":["2","3"]}
        ],"junctions":[
        \{"id":1,"at":["4","0"],"segments":[1,2]}
        ],"meetings":[
        \{"kind":"t","at":["2","0"],"segments":[1,3]},
        \{"kind":"shared_end","at":["4","0"],"segments":[1,2]}
        ],"forbidden":[
        \{"kind":"t","at":["2","0"],"segments":[1,3],"layers":[["Road","road"]]}
        ]}

        """,
      stderr: "3 segments, 3 pieces, 1 junction, 2 meetings, 1 forbidden\n",
    }
  })
}

test "quoted cells on one line are read" with scenarios {
  with_tool(() => {
    joins = "Note,joins,layer\r\n\"at grade, only\",road,road\r\n,rail,rail\r\n"
    rows: List<Text> = [
      `x1,y1,x2,y2,layer,remark`,
      `0,0,10,0,"road","new, 6"" kerb"`,
      `2,-1,2,1,road,""""`,
      `4,-1,4,1,road,`,
      `6,-1,6,1,rail,""""`,
      "",
    ]

    expect run_sweep(rows.join("\r\n"), joins) == CommandResult {
      stdout: """
        \{"pieces":[
        \{"segment":1,"layer":"road","from":["0","0"],"to":["2","0"],"to_junction":1},
        \{"segment":1,"layer":"road","from":["2","0"],"to":["4","0"],"from_junction":1,"to_junction":2},
        \{"segment":1,"layer":"road","from":["4","0"],"to":["10","0"],"from_junction":2},
        \{"segment":2,"layer":"road","from":["2","-1"],"to":["2","0"],"to_junction":1},
        \{"segment":2,"layer":"road","from":["2","0"],"to":["2","1"],"from_junction":1},
        \{"segment":3,"layer":"road","from":["4","-1"],"to":["4","0"],"to_junction":2},
        \{"segment":3,"layer":"road","from":["4","0"],"to":["4","1"],"from_junction":2},
        \{"segment":4,"layer":"rail","from":["6","-1"],"to":["6","1"]}
        ],"junctions":[
        \{"id":1,"at":["2","0"],"segments":[1,2]},
        \{"id":2,"at":["4","0"],"segments":[1,3]}
        ],"meetings":[
        \{"kind":"crossing","at":["2","0"],"segments":[1,2]},
        \{"kind":"crossing","at":["4","0"],"segments":[1,3]},
        \{"kind":"crossing","at":["6","0"],"segments":[1,4]}
        ],"forbidden":[
        \{"kind":"crossing","at":["6","0"],"segments":[1,4],"layers":[["rail","road"]]}
        ]}

        """,
      stderr: "4 segments, 8 pieces, 2 junctions, 3 meetings, 1 forbidden\n",
    }
  })
}
