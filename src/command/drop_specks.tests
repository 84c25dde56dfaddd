// Runs with --drop-specks, first alone and then with --bridge. refusals.tests has the values of L
// that are refused.
import server/scenarios { CommandResult }
import ../main { header, roads_and_rails, run_sweep, town, with_tool }

test "specks are listed last, and the other segments keep their numbers" with scenarios {
  with_tool(() => {
    rows = """
      0,0,20,0,road
      3,7,4,8,road
      10,0,10,12,road
      15,9,15,7,rail
      """
    expect run_sweep(header + rows, town, "--drop-specks 3") == CommandResult {
      stdout: """
        \{"pieces":[
        \{"segment":1,"layer":"road","from":["0","0"],"to":["10","0"],"to_junction":1},
        \{"segment":1,"layer":"road","from":["10","0"],"to":["20","0"],"from_junction":1},
        \{"segment":3,"layer":"road","from":["10","0"],"to":["10","12"],"from_junction":1}
        ],"junctions":[
        \{"id":1,"at":["10","0"],"segments":[1,3]}
        ],"meetings":[
        \{"kind":"t","at":["10","0"],"segments":[1,3]}
        ],"forbidden":[
        ],"dropped":[
        \{"segment":2,"layer":"road","from":["3","7"],"to":["4","8"]},
        \{"segment":4,"layer":"rail","from":["15","9"],"to":["15","7"]}
        ]}

        """,
      stderr: "2 segments, 3 pieces, 1 junction, 1 meeting, 0 forbidden, 2 dropped\n",
    }
  })
}

test "the dropped list is there even if it's empty" with scenarios {
  with_tool(() => {
    rows = """
      0,0,1,0,road
      """
    expect run_sweep(header + rows, town, "--drop-specks 0") == CommandResult {
      stdout: """
        \{"pieces":[
        \{"segment":1,"layer":"road","from":["0","0"],"to":["1","0"]}
        ],"junctions":[
        ],"meetings":[
        ],"forbidden":[
        ],"dropped":[
        ]}

        """,
      stderr: "1 segment, 1 piece, 0 junctions, 0 meetings, 0 forbidden, 0 dropped\n",
    }
  })
}

test "a segment of exactly L is dropped, and a longer one isn't" with scenarios {
  with_tool(() => {
    rows = """
      3,4,0,0,road
      10,0,15,1,road
      20,0,25,0,path
      30,0,34,4,path
      """
    expect run_sweep(header + rows, town, "--drop-specks 5") == CommandResult {
      stdout: """
        \{"pieces":[
        \{"segment":2,"layer":"road","from":["10","0"],"to":["15","1"]},
        \{"segment":4,"layer":"path","from":["30","0"],"to":["34","4"]}
        ],"junctions":[
        ],"meetings":[
        ],"forbidden":[
        ],"dropped":[
        \{"segment":1,"layer":"road","from":["3","4"],"to":["0","0"]},
        \{"segment":3,"layer":"path","from":["20","0"],"to":["25","0"]}
        ]}

        """,
      stderr: "2 segments, 2 pieces, 0 junctions, 0 meetings, 0 forbidden, 2 dropped\n",
    }
  })
}

test "the largest L is compared exactly" with scenarios {
  with_tool(() => {
    rows = """
      0,0,9223372036854775807,0,road
      0,5,9223372036854775807,6,road
      -9223372036854775808,-9,9223372036854775807,-9,road
      """
    expect run_sweep(header + rows, town, "--drop-specks 9223372036854775807") == CommandResult {
      stdout: """
        \{"pieces":[
        \{"segment":2,"layer":"road","from":["0","5"],"to":["9223372036854775807","6"]},
        \{"segment":3,"layer":"road","from":["-9223372036854775808","-9"],"to":["9223372036854775807","-9"]}
        ],"junctions":[
        ],"meetings":[
        ],"forbidden":[
        ],"dropped":[
        \{"segment":1,"layer":"road","from":["0","0"],"to":["9223372036854775807","0"]}
        ]}

        """,
      stderr: "2 segments, 2 pieces, 0 junctions, 0 meetings, 0 forbidden, 1 dropped\n",
    }
  })
}

test "short segments that join something aren't specks" with scenarios {
  with_tool(() => {
    rows = """
      0,0,20,0,road
      5,0,5,1,path
      0,9,1,9,rail
      1,9,1,10,rail
      9,1,10,1,road
      14,5,15,5,road
      15,5,14,5,road
      """
    expect run_sweep(header + rows, town, "--drop-specks 2") == CommandResult {
      stdout: """
        \{"pieces":[
        \{"segment":1,"layer":"road","from":["0","0"],"to":["5","0"],"to_junction":2},
        \{"segment":1,"layer":"road","from":["5","0"],"to":["20","0"],"from_junction":2},
        \{"segment":2,"layer":"path","from":["5","0"],"to":["5","1"],"from_junction":2},
        \{"segment":3,"layer":"rail","from":["0","9"],"to":["1","9"],"to_junction":1},
        \{"segment":4,"layer":"rail","from":["1","9"],"to":["1","10"],"from_junction":1},
        \{"segment":6,"layer":"road","from":["14","5"],"to":["15","5"],"from_junction":3,"to_junction":4},
        \{"segment":7,"layer":"road","from":["15","5"],"to":["14","5"],"from_junction":4,"to_junction":3}
        ],"junctions":[
        \{"id":1,"at":["1","9"],"segments":[3,4]},
        \{"id":2,"at":["5","0"],"segments":[1,2]},
        \{"id":3,"at":["14","5"],"segments":[6,7]},
        \{"id":4,"at":["15","5"],"segments":[6,7]}
        ],"meetings":[
        \{"kind":"shared_end","at":["1","9"],"segments":[3,4]},
        \{"kind":"t","at":["5","0"],"segments":[1,2]},
        \{"kind":"overlap","from":["14","5"],"to":["15","5"],"segments":[6,7]}
        ],"forbidden":[
        ],"dropped":[
        \{"segment":5,"layer":"road","from":["9","1"],"to":["10","1"]}
        ]}

        """,
      stderr: "6 segments, 7 pieces, 4 junctions, 3 meetings, 0 forbidden, 1 dropped\n",
    }
  })
}

test "a dropped speck's forbidden meeting is still reported" with scenarios {
  with_tool(() => {
    rows = """
      0,0,20,0,road
      5,-1,5,1,rail
      """
    expect run_sweep(header + rows, town, "--drop-specks 2") == CommandResult {
      stdout: """
        \{"pieces":[
        \{"segment":1,"layer":"road","from":["0","0"],"to":["20","0"]}
        ],"junctions":[
        ],"meetings":[
        \{"kind":"crossing","at":["5","0"],"segments":[1,2]}
        ],"forbidden":[
        \{"kind":"crossing","at":["5","0"],"segments":[1,2],"layers":[["rail","road"]]}
        ],"dropped":[
        \{"segment":2,"layer":"rail","from":["5","-1"],"to":["5","1"]}
        ]}

        """,
      stderr: "1 segment, 1 piece, 0 junctions, 1 meeting, 1 forbidden, 1 dropped\n",
    }
  })
}

test "the bridges are made and numbered before the specks are dropped" with scenarios {
  with_tool(() => {
    rows = """
      0,0,20,0,road
      5,2,5,4,road
      0,20,20,20,rail
      12,10,13,10,road
      """
    expect run_sweep(header + rows, town, "--bridge 2 --drop-specks 2") == CommandResult {
      stdout: """
        \{"pieces":[
        \{"segment":1,"layer":"road","from":["0","0"],"to":["5","0"],"to_junction":1},
        \{"segment":1,"layer":"road","from":["5","0"],"to":["20","0"],"from_junction":1},
        \{"segment":2,"layer":"road","from":["5","2"],"to":["5","4"],"from_junction":2},
        \{"segment":3,"layer":"rail","from":["0","20"],"to":["20","20"]},
        \{"segment":5,"layer":"road","from":["5","2"],"to":["5","0"],"from_junction":2,"to_junction":1}
        ],"junctions":[
        \{"id":1,"at":["5","0"],"segments":[1,5]},
        \{"id":2,"at":["5","2"],"segments":[2,5]}
        ],"meetings":[
        \{"kind":"t","at":["5","0"],"segments":[1,5]},
        \{"kind":"shared_end","at":["5","2"],"segments":[2,5]}
        ],"forbidden":[
        ],"bridges":[
        \{"segment":5,"layer":"road","from":["5","2"],"to":["5","0"],"links":[2,1]}
        ],"blocked":[
        ],"parts":[
        \{"segments":[1,2,5]},
        \{"segments":[3]}
        ],"dropped":[
        \{"segment":4,"layer":"road","from":["12","10"],"to":["13","10"]}
        ]}

        """,
      stderr: "4 segments, 5 pieces, 2 junctions, 2 meetings, 0 forbidden, 1 bridge, 0 blocked, 2 parts, 1 dropped\n",
    }
  })
}

test "a speck that lies in a gap can close one that is wider than D" with scenarios {
  with_tool(() => {
    rows = """
      0,0,10,0,road
      14,0,24,0,road
      12,0,12,1,road
      """
    expect run_sweep(header + rows, roads_and_rails, "--bridge 2 --drop-specks 2")
      == CommandResult {
        stdout: """
          \{"pieces":[
          \{"segment":1,"layer":"road","from":["0","0"],"to":["10","0"],"to_junction":1},
          \{"segment":2,"layer":"road","from":["14","0"],"to":["24","0"],"from_junction":3},
          \{"segment":3,"layer":"road","from":["12","0"],"to":["12","1"],"from_junction":2},
          \{"segment":4,"layer":"road","from":["10","0"],"to":["12","0"],"from_junction":1,"to_junction":2},
          \{"segment":5,"layer":"road","from":["14","0"],"to":["12","0"],"from_junction":3,"to_junction":2}
          ],"junctions":[
          \{"id":1,"at":["10","0"],"segments":[1,4]},
          \{"id":2,"at":["12","0"],"segments":[3,4,5]},
          \{"id":3,"at":["14","0"],"segments":[2,5]}
          ],"meetings":[
          \{"kind":"shared_end","at":["10","0"],"segments":[1,4]},
          \{"kind":"shared_end","at":["12","0"],"segments":[3,4,5]},
          \{"kind":"shared_end","at":["14","0"],"segments":[2,5]}
          ],"forbidden":[
          ],"bridges":[
          \{"segment":4,"layer":"road","from":["10","0"],"to":["12","0"],"links":[1,3]},
          \{"segment":5,"layer":"road","from":["14","0"],"to":["12","0"],"links":[2,3]}
          ],"blocked":[
          ],"parts":[
          \{"segments":[1,2,3,4,5]}
          ],"dropped":[
          ]}

          """,
        stderr: "5 segments, 5 pieces, 3 junctions, 3 meetings, 0 forbidden, 2 bridges, 0 blocked, 1 part, 0 dropped\n",
      }
  })
}

test "a drawing of only specks has no parts" with scenarios {
  with_tool(() => {
    rows = """
      0,0,1,0,road
      -4,-4,-5,-5,rail
      """
    expect run_sweep(header + rows, town, "--bridge 0 --drop-specks 2") == CommandResult {
      stdout: """
        \{"pieces":[
        ],"junctions":[
        ],"meetings":[
        ],"forbidden":[
        ],"bridges":[
        ],"blocked":[
        ],"parts":[
        ],"dropped":[
        \{"segment":1,"layer":"road","from":["0","0"],"to":["1","0"]},
        \{"segment":2,"layer":"rail","from":["-4","-4"],"to":["-5","-5"]}
        ]}

        """,
      stderr: "0 segments, 0 pieces, 0 junctions, 0 meetings, 0 forbidden, 0 bridges, 0 blocked, 0 parts, 2 dropped\n",
    }
  })
}

test "a speck can keep a gap open, and then be dropped" with scenarios {
  with_tool(() => {
    rows = """
      0,0,10,0,road
      14,0,24,0,road
      12,-1,12,1,rail
      5,-1,5,1,rail
      """
    expect run_sweep(header + rows, roads_and_rails, "--bridge 4 --drop-specks 2")
      == CommandResult {
        stdout: """
          \{"pieces":[
          \{"segment":1,"layer":"road","from":["0","0"],"to":["10","0"]},
          \{"segment":2,"layer":"road","from":["14","0"],"to":["24","0"]}
          ],"junctions":[
          ],"meetings":[
          \{"kind":"crossing","at":["5","0"],"segments":[1,4]}
          ],"forbidden":[
          \{"kind":"crossing","at":["5","0"],"segments":[1,4],"layers":[["rail","road"]]}
          ],"bridges":[
          ],"blocked":[
          \{"layer":"road","from":["10","0"],"to":["14","0"],"links":[1,2],"by":[3]},
          \{"layer":"road","from":["14","0"],"to":["10","0"],"links":[2,1],"by":[3]}
          ],"parts":[
          \{"segments":[1]},
          \{"segments":[2]}
          ],"dropped":[
          \{"segment":3,"layer":"rail","from":["12","-1"],"to":["12","1"]},
          \{"segment":4,"layer":"rail","from":["5","-1"],"to":["5","1"]}
          ]}

          """,
        stderr: "2 segments, 2 pieces, 0 junctions, 1 meeting, 1 forbidden, 0 bridges, 2 blocked, 2 parts, 2 dropped\n",
      }
  })
}

test "a blocked bridge still names the specks that it links or is blocked by" with scenarios {
  with_tool(() => {
    rows = """
      0,0,20,0,road
      5,2,5,4,road
      4,1,6,1,rail
      """
    expect run_sweep(header + rows, town, "--bridge 2 --drop-specks 2") == CommandResult {
      stdout: """
        \{"pieces":[
        \{"segment":1,"layer":"road","from":["0","0"],"to":["20","0"]}
        ],"junctions":[
        ],"meetings":[
        ],"forbidden":[
        ],"bridges":[
        ],"blocked":[
        \{"layer":"road","from":["5","2"],"to":["5","0"],"links":[2,1],"by":[3]}
        ],"parts":[
        \{"segments":[1]}
        ],"dropped":[
        \{"segment":2,"layer":"road","from":["5","2"],"to":["5","4"]},
        \{"segment":3,"layer":"rail","from":["4","1"],"to":["6","1"]}
        ]}

        """,
      stderr: "1 segment, 1 piece, 0 junctions, 0 meetings, 0 forbidden, 0 bridges, 1 blocked, 1 part, 2 dropped\n",
    }
  })
}
