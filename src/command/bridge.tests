// Runs with --bridge. refusals.tests has the values of D that are refused, and drop_specks.tests
// has the runs with both options.
import server/scenarios { CommandResult }
import ../main { header, roads, roads_and_rails, run_sweep, town, with_tool }

test "a gap of exactly D is bridged, and a longer one isn't" with scenarios {
  with_tool(() => {
    rows = """
      0,0,10,0,road
      13,4,20,4,road
      -5,1,-20,1,road
      """
    expect run_sweep(header + rows, roads, "--bridge 5") == CommandResult {
      stdout: """
        \{"pieces":[
        \{"segment":1,"layer":"road","from":["0","0"],"to":["10","0"],"to_junction":1},
        \{"segment":2,"layer":"road","from":["13","4"],"to":["20","4"],"from_junction":2},
        \{"segment":3,"layer":"road","from":["-5","1"],"to":["-20","1"]},
        \{"segment":4,"layer":"road","from":["10","0"],"to":["13","4"],"from_junction":1,"to_junction":2}
        ],"junctions":[
        \{"id":1,"at":["10","0"],"segments":[1,4]},
        \{"id":2,"at":["13","4"],"segments":[2,4]}
        ],"meetings":[
        \{"kind":"shared_end","at":["10","0"],"segments":[1,4]},
        \{"kind":"shared_end","at":["13","4"],"segments":[2,4]}
        ],"forbidden":[
        ],"bridges":[
        \{"segment":4,"layer":"road","from":["10","0"],"to":["13","4"],"links":[1,2]}
        ],"blocked":[
        ],"parts":[
        \{"segments":[1,2,4]},
        \{"segments":[3]}
        ]}

        """,
      stderr: "4 segments, 4 pieces, 2 junctions, 2 meetings, 0 forbidden, 1 bridge, 0 blocked, 2 parts\n",
    }
  })
}

test "an end that isn't loose is bridged, and what's connected nearby isn't" with scenarios {
  with_tool(() => {
    rows = """
      0,0,20,0,road
      10,10,10,-1,road
      20,0,21,0,road
      21,0,22,1,road
      22,1,22,2,road
      0,-10,5,-2,road
      5,-2,9,-10,road
      """
    expect run_sweep(header + rows, roads, "--bridge 3") == CommandResult {
      stdout: """
        \{"pieces":[
        \{"segment":1,"layer":"road","from":["0","0"],"to":["5","0"],"to_junction":2},
        \{"segment":1,"layer":"road","from":["5","0"],"to":["10","0"],"from_junction":2,"to_junction":3},
        \{"segment":1,"layer":"road","from":["10","0"],"to":["20","0"],"from_junction":3,"to_junction":4},
        \{"segment":2,"layer":"road","from":["10","10"],"to":["10","0"],"to_junction":3},
        \{"segment":2,"layer":"road","from":["10","0"],"to":["10","-1"],"from_junction":3},
        \{"segment":3,"layer":"road","from":["20","0"],"to":["21","0"],"from_junction":4,"to_junction":5},
        \{"segment":4,"layer":"road","from":["21","0"],"to":["22","1"],"from_junction":5,"to_junction":6},
        \{"segment":5,"layer":"road","from":["22","1"],"to":["22","2"],"from_junction":6},
        \{"segment":6,"layer":"road","from":["0","-10"],"to":["5","-2"],"to_junction":1},
        \{"segment":7,"layer":"road","from":["5","-2"],"to":["9","-10"],"from_junction":1},
        \{"segment":8,"layer":"road","from":["5","-2"],"to":["5","0"],"from_junction":1,"to_junction":2}
        ],"junctions":[
        \{"id":1,"at":["5","-2"],"segments":[6,7,8]},
        \{"id":2,"at":["5","0"],"segments":[1,8]},
        \{"id":3,"at":["10","0"],"segments":[1,2]},
        \{"id":4,"at":["20","0"],"segments":[1,3]},
        \{"id":5,"at":["21","0"],"segments":[3,4]},
        \{"id":6,"at":["22","1"],"segments":[4,5]}
        ],"meetings":[
        \{"kind":"shared_end","at":["5","-2"],"segments":[6,7,8]},
        \{"kind":"t","at":["5","0"],"segments":[1,8]},
        \{"kind":"crossing","at":["10","0"],"segments":[1,2]},
        \{"kind":"shared_end","at":["20","0"],"segments":[1,3]},
        \{"kind":"shared_end","at":["21","0"],"segments":[3,4]},
        \{"kind":"shared_end","at":["22","1"],"segments":[4,5]}
        ],"forbidden":[
        ],"bridges":[
        \{"segment":8,"layer":"road","from":["5","-2"],"to":["5","0"],"links":[6,1]}
        ],"blocked":[
        ],"parts":[
        \{"segments":[1,2,3,4,5,6,7,8]}
        ]}

        """,
      stderr: "8 segments, 11 pieces, 6 junctions, 6 meetings, 0 forbidden, 1 bridge, 0 blocked, 1 part\n",
    }
  })
}

test "one end can have two bridges, with the lowest target first on a tie" with scenarios {
  with_tool(() => {
    rows = """
      0,0,-20,0,road
      0,2,0,20,road
      2,0,20,0,road
      0,-2,0,-20,rail
      """
    expect run_sweep(header + rows, roads_and_rails, "--bridge 2") == CommandResult {
      stdout: """
        \{"pieces":[
        \{"segment":1,"layer":"road","from":["0","0"],"to":["-20","0"],"from_junction":1},
        \{"segment":2,"layer":"road","from":["0","2"],"to":["0","20"],"from_junction":2},
        \{"segment":3,"layer":"road","from":["2","0"],"to":["20","0"],"from_junction":3},
        \{"segment":4,"layer":"rail","from":["0","-2"],"to":["0","-20"]},
        \{"segment":5,"layer":"road","from":["0","0"],"to":["0","2"],"from_junction":1,"to_junction":2},
        \{"segment":6,"layer":"road","from":["0","0"],"to":["2","0"],"from_junction":1,"to_junction":3}
        ],"junctions":[
        \{"id":1,"at":["0","0"],"segments":[1,5,6]},
        \{"id":2,"at":["0","2"],"segments":[2,5]},
        \{"id":3,"at":["2","0"],"segments":[3,6]}
        ],"meetings":[
        \{"kind":"shared_end","at":["0","0"],"segments":[1,5,6]},
        \{"kind":"shared_end","at":["0","2"],"segments":[2,5]},
        \{"kind":"shared_end","at":["2","0"],"segments":[3,6]}
        ],"forbidden":[
        ],"bridges":[
        \{"segment":5,"layer":"road","from":["0","0"],"to":["0","2"],"links":[1,2]},
        \{"segment":6,"layer":"road","from":["0","0"],"to":["2","0"],"links":[1,3]}
        ],"blocked":[
        ],"parts":[
        \{"segments":[1,2,3,5,6]},
        \{"segments":[4]}
        ]}

        """,
      stderr: "6 segments, 6 pieces, 3 junctions, 3 meetings, 0 forbidden, 2 bridges, 0 blocked, 2 parts\n",
    }
  })
}

test "with a wide D, the first end is bridged to every loose segment" with scenarios {
  with_tool(() => {
    rows = """
      0,0,10,5,road
      50,0,60,5,road
      100,0,110,5,road
      0,50,10,55,road
      50,50,60,55,road
      100,50,110,55,road
      """
    expect run_sweep(header + rows, town, "--bridge 4000") == CommandResult {
      stdout: """
        \{"pieces":[
        \{"segment":1,"layer":"road","from":["0","0"],"to":["10","5"],"from_junction":1,"to_junction":3},
        \{"segment":2,"layer":"road","from":["50","0"],"to":["60","5"],"from_junction":4},
        \{"segment":3,"layer":"road","from":["100","0"],"to":["110","5"],"from_junction":6},
        \{"segment":4,"layer":"road","from":["0","50"],"to":["10","55"],"from_junction":2},
        \{"segment":5,"layer":"road","from":["50","50"],"to":["60","55"],"from_junction":5},
        \{"segment":6,"layer":"road","from":["100","50"],"to":["110","55"],"from_junction":7},
        \{"segment":7,"layer":"road","from":["0","0"],"to":["50","0"],"from_junction":1,"to_junction":4},
        \{"segment":8,"layer":"road","from":["0","0"],"to":["0","50"],"from_junction":1,"to_junction":2},
        \{"segment":9,"layer":"road","from":["0","0"],"to":["50","50"],"from_junction":1,"to_junction":5},
        \{"segment":10,"layer":"road","from":["0","0"],"to":["50","0"],"from_junction":1,"to_junction":4},
        \{"segment":10,"layer":"road","from":["50","0"],"to":["100","0"],"from_junction":4,"to_junction":6},
        \{"segment":11,"layer":"road","from":["0","0"],"to":["10","5"],"from_junction":1,"to_junction":3},
        \{"segment":11,"layer":"road","from":["10","5"],"to":["100","50"],"from_junction":3,"to_junction":7}
        ],"junctions":[
        \{"id":1,"at":["0","0"],"segments":[1,7,8,9,10,11]},
        \{"id":2,"at":["0","50"],"segments":[4,8]},
        \{"id":3,"at":["10","5"],"segments":[1,11]},
        \{"id":4,"at":["50","0"],"segments":[2,7,10]},
        \{"id":5,"at":["50","50"],"segments":[5,9]},
        \{"id":6,"at":["100","0"],"segments":[3,10]},
        \{"id":7,"at":["100","50"],"segments":[6,11]}
        ],"meetings":[
        \{"kind":"shared_end","at":["0","0"],"segments":[1,7,8,9,10,11]},
        \{"kind":"shared_end","at":["0","50"],"segments":[4,8]},
        \{"kind":"overlap","from":["0","0"],"to":["10","5"],"segments":[1,11]},
        \{"kind":"overlap","from":["0","0"],"to":["50","0"],"segments":[7,10]},
        \{"kind":"t","at":["50","0"],"segments":[2,7,10]},
        \{"kind":"shared_end","at":["50","50"],"segments":[5,9]},
        \{"kind":"shared_end","at":["100","0"],"segments":[3,10]},
        \{"kind":"shared_end","at":["100","50"],"segments":[6,11]}
        ],"forbidden":[
        ],"bridges":[
        \{"segment":7,"layer":"road","from":["0","0"],"to":["50","0"],"links":[1,2]},
        \{"segment":8,"layer":"road","from":["0","0"],"to":["0","50"],"links":[1,4]},
        \{"segment":9,"layer":"road","from":["0","0"],"to":["50","50"],"links":[1,5]},
        \{"segment":10,"layer":"road","from":["0","0"],"to":["100","0"],"links":[1,3]},
        \{"segment":11,"layer":"road","from":["0","0"],"to":["100","50"],"links":[1,6]}
        ],"blocked":[
        ],"parts":[
        \{"segments":[1,2,3,4,5,6,7,8,9,10,11]}
        ]}

        """,
      stderr: "11 segments, 13 pieces, 7 junctions, 8 meetings, 0 forbidden, 5 bridges, 0 blocked, 1 part\n",
    }
  })
}

test "a bridge's end is rounded away, so it pokes through its target" with scenarios {
  with_tool(() => {
    rows = """
      -20,-10,0,0,road
      -9,10,-9,-3,path
      """
    joins = "layer,joins\nroad,road\npath,path\npath,road"
    expect run_sweep(header + rows, joins, "--bridge 3") == CommandResult {
      stdout: """
        \{"pieces":[
        \{"segment":1,"layer":"road","from":["-20","-10"],"to":["-42/5","-21/5"],"to_junction":2},
        \{"segment":1,"layer":"road","from":["-42/5","-21/5"],"to":["0","0"],"from_junction":2},
        \{"segment":2,"layer":"path","from":["-9","10"],"to":["-9","-3"],"to_junction":1},
        \{"segment":3,"layer":"path","from":["-9","-3"],"to":["-42/5","-21/5"],"from_junction":1,"to_junction":2},
        \{"segment":3,"layer":"path","from":["-42/5","-21/5"],"to":["-8","-5"],"from_junction":2}
        ],"junctions":[
        \{"id":1,"at":["-9","-3"],"segments":[2,3]},
        \{"id":2,"at":["-42/5","-21/5"],"segments":[1,3]}
        ],"meetings":[
        \{"kind":"shared_end","at":["-9","-3"],"segments":[2,3]},
        \{"kind":"crossing","at":["-42/5","-21/5"],"segments":[1,3]}
        ],"forbidden":[
        ],"bridges":[
        \{"segment":3,"layer":"path","from":["-9","-3"],"to":["-8","-5"],"links":[2,1]}
        ],"blocked":[
        ],"parts":[
        \{"segments":[1,2,3]}
        ]}

        """,
      stderr: "3 segments, 5 pieces, 2 junctions, 2 meetings, 0 forbidden, 1 bridge, 0 blocked, 1 part\n",
    }
  })
}

test "a bridge is exact on a segment that spans the 64-bit range" with scenarios {
  with_tool(() => {
    rows = """
      -9223372036854775807,-9223372036854775807,9223372036854775807,9223372036854775807,road
      0,9223372036854775807,0,3,road
      """
    expect run_sweep(header + rows, roads, "--bridge 3") == CommandResult {
      stdout: """
        \{"pieces":[
        \{"segment":1,"layer":"road","from":["-9223372036854775807","-9223372036854775807"],"to":["3/2","3/2"],"to_junction":2},
        \{"segment":1,"layer":"road","from":["3/2","3/2"],"to":["9223372036854775807","9223372036854775807"],"from_junction":2},
        \{"segment":2,"layer":"road","from":["0","9223372036854775807"],"to":["0","3"],"to_junction":1},
        \{"segment":3,"layer":"road","from":["0","3"],"to":["3/2","3/2"],"from_junction":1,"to_junction":2},
        \{"segment":3,"layer":"road","from":["3/2","3/2"],"to":["2","1"],"from_junction":2}
        ],"junctions":[
        \{"id":1,"at":["0","3"],"segments":[2,3]},
        \{"id":2,"at":["3/2","3/2"],"segments":[1,3]}
        ],"meetings":[
        \{"kind":"shared_end","at":["0","3"],"segments":[2,3]},
        \{"kind":"crossing","at":["3/2","3/2"],"segments":[1,3]}
        ],"forbidden":[
        ],"bridges":[
        \{"segment":3,"layer":"road","from":["0","3"],"to":["2","1"],"links":[2,1]}
        ],"blocked":[
        ],"parts":[
        \{"segments":[1,2,3]}
        ]}

        """,
      stderr: "3 segments, 5 pieces, 2 junctions, 2 meetings, 0 forbidden, 1 bridge, 0 blocked, 1 part\n",
    }
  })
}

test "a bridge may take its target's layer, and a blocked one isn't an error" with scenarios {
  with_tool(() => {
    rows = """
      0,0,30,0,main
      10,10,10,2,service
      20,10,20,2,service
      0,-1,30,-1,fence
      25,-10,25,-2,service
      """
    joins = "layer,joins\nmain,main\nmain,service"
    expect run_sweep(header + rows, joins, "--bridge 2") == CommandResult {
      stdout: """
        \{"pieces":[
        \{"segment":1,"layer":"main","from":["0","0"],"to":["10","0"],"to_junction":1},
        \{"segment":1,"layer":"main","from":["10","0"],"to":["20","0"],"from_junction":1,"to_junction":3},
        \{"segment":1,"layer":"main","from":["20","0"],"to":["30","0"],"from_junction":3},
        \{"segment":2,"layer":"service","from":["10","10"],"to":["10","2"],"to_junction":2},
        \{"segment":3,"layer":"service","from":["20","10"],"to":["20","2"],"to_junction":4},
        \{"segment":4,"layer":"fence","from":["0","-1"],"to":["30","-1"]},
        \{"segment":5,"layer":"service","from":["25","-10"],"to":["25","-2"]},
        \{"segment":6,"layer":"main","from":["10","2"],"to":["10","0"],"from_junction":2,"to_junction":1},
        \{"segment":7,"layer":"main","from":["20","2"],"to":["20","0"],"from_junction":4,"to_junction":3}
        ],"junctions":[
        \{"id":1,"at":["10","0"],"segments":[1,6]},
        \{"id":2,"at":["10","2"],"segments":[2,6]},
        \{"id":3,"at":["20","0"],"segments":[1,7]},
        \{"id":4,"at":["20","2"],"segments":[3,7]}
        ],"meetings":[
        \{"kind":"t","at":["10","0"],"segments":[1,6]},
        \{"kind":"shared_end","at":["10","2"],"segments":[2,6]},
        \{"kind":"t","at":["20","0"],"segments":[1,7]},
        \{"kind":"shared_end","at":["20","2"],"segments":[3,7]}
        ],"forbidden":[
        ],"bridges":[
        \{"segment":6,"layer":"main","from":["10","2"],"to":["10","0"],"links":[2,1]},
        \{"segment":7,"layer":"main","from":["20","2"],"to":["20","0"],"links":[3,1]}
        ],"blocked":[
        \{"layer":"main","from":["25","-2"],"to":["25","0"],"links":[5,1],"by":[4]}
        ],"parts":[
        \{"segments":[1,2,3,6,7]},
        \{"segments":[4]},
        \{"segments":[5]}
        ]}

        """,
      stderr: "7 segments, 9 pieces, 4 junctions, 4 meetings, 0 forbidden, 2 bridges, 1 blocked, 3 parts\n",
    }
  })
}

test "a gap beside a hub is blocked for each of the hub's roads, from both sides" with scenarios {
  with_tool(() => {
    rows = """
      0,0,923880,382683,road
      0,0,382683,923880,rail
      0,0,-382683,923880,road
      0,0,-923880,382683,rail
      0,0,-923880,-382683,road
      0,0,-382683,-923880,rail
      0,0,382683,-923880,road
      0,0,923880,-382683,rail
      1,0,1000000,0,road
      """
    expect run_sweep(header + rows, town, "--bridge 1") == CommandResult {
      stdout: """
        \{"pieces":[
        \{"segment":1,"layer":"road","from":["0","0"],"to":["923880","382683"],"from_junction":2},
        \{"segment":2,"layer":"rail","from":["0","0"],"to":["382683","923880"],"from_junction":1},
        \{"segment":3,"layer":"road","from":["0","0"],"to":["-382683","923880"],"from_junction":2},
        \{"segment":4,"layer":"rail","from":["0","0"],"to":["-923880","382683"],"from_junction":1},
        \{"segment":5,"layer":"road","from":["0","0"],"to":["-923880","-382683"],"from_junction":2},
        \{"segment":6,"layer":"rail","from":["0","0"],"to":["-382683","-923880"],"from_junction":1},
        \{"segment":7,"layer":"road","from":["0","0"],"to":["382683","-923880"],"from_junction":2},
        \{"segment":8,"layer":"rail","from":["0","0"],"to":["923880","-382683"],"from_junction":1},
        \{"segment":9,"layer":"road","from":["1","0"],"to":["1000000","0"]}
        ],"junctions":[
        \{"id":1,"at":["0","0"],"segments":[2,4,6,8]},
        \{"id":2,"at":["0","0"],"segments":[1,3,5,7]}
        ],"meetings":[
        \{"kind":"shared_end","at":["0","0"],"segments":[1,2,3,4,5,6,7,8]}
        ],"forbidden":[
        \{"kind":"shared_end","at":["0","0"],"segments":[1,2,3,4,5,6,7,8],"layers":[["rail","road"]]}
        ],"bridges":[
        ],"blocked":[
        \{"layer":"road","from":["0","0"],"to":["1","0"],"links":[1,9],"by":[2,4,6,8]},
        \{"layer":"road","from":["0","0"],"to":["1","0"],"links":[3,9],"by":[2,4,6,8]},
        \{"layer":"road","from":["0","0"],"to":["1","0"],"links":[5,9],"by":[2,4,6,8]},
        \{"layer":"road","from":["0","0"],"to":["1","0"],"links":[7,9],"by":[2,4,6,8]},
        \{"layer":"road","from":["1","0"],"to":["0","1"],"links":[9,1],"by":[2]},
        \{"layer":"road","from":["1","0"],"to":["0","-1"],"links":[9,7],"by":[8]},
        \{"layer":"road","from":["1","0"],"to":["0","0"],"links":[9,3],"by":[2,4,6,8]},
        \{"layer":"road","from":["1","0"],"to":["0","0"],"links":[9,5],"by":[2,4,6,8]}
        ],"parts":[
        \{"segments":[1,3,5,7]},
        \{"segments":[2,4,6,8]},
        \{"segments":[9]}
        ]}

        """,
      stderr: "9 segments, 9 pieces, 2 junctions, 1 meeting, 1 forbidden, 0 bridges, 8 blocked, 3 parts\n",
    }
  })
}

test "--bridge 0 just reports the parts" with scenarios {
  with_tool(() => {
    rows = """
      5,20,5,10,rail
      0,0,10,0,road
      5,-5,5,5,rail
      10,0,10,9,road
      11,0,20,0,road
      """
    expect run_sweep(header + rows, roads_and_rails, "--bridge 0") == CommandResult {
      stdout: """
        \{"pieces":[
        \{"segment":1,"layer":"rail","from":["5","20"],"to":["5","10"]},
        \{"segment":2,"layer":"road","from":["0","0"],"to":["10","0"],"to_junction":1},
        \{"segment":3,"layer":"rail","from":["5","-5"],"to":["5","5"]},
        \{"segment":4,"layer":"road","from":["10","0"],"to":["10","9"],"from_junction":1},
        \{"segment":5,"layer":"road","from":["11","0"],"to":["20","0"]}
        ],"junctions":[
        \{"id":1,"at":["10","0"],"segments":[2,4]}
        ],"meetings":[
        \{"kind":"crossing","at":["5","0"],"segments":[2,3]},
        \{"kind":"shared_end","at":["10","0"],"segments":[2,4]}
        ],"forbidden":[
        \{"kind":"crossing","at":["5","0"],"segments":[2,3],"layers":[["rail","road"]]}
        ],"bridges":[
        ],"blocked":[
        ],"parts":[
        \{"segments":[2,4]},
        \{"segments":[1]},
        \{"segments":[3]},
        \{"segments":[5]}
        ]}

        """,
      stderr: "5 segments, 5 pieces, 1 junction, 2 meetings, 1 forbidden, 0 bridges, 0 blocked, 4 parts\n",
    }
  })
}

test "an empty drawing has no parts" with scenarios {
  with_tool(() => {
    expect run_sweep(header, "layer,joins\n", "--bridge 1").stderr
      .ends_with(", 0 bridges, 0 blocked, 0 parts\n")
  })
}
