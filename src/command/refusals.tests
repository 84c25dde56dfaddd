// All that the command refuses: first command lines, and then files. src/input.tests has many more
// mistakes in a file.
import server/scenarios { CommandResult, run_command }
import ../main {
  cross, header, roads, roads_and_paths, roads_and_rails, run_sweep, town, with_tool,
}

test "a missing file or option exits with 2" with scenarios {
  with_tool(() => {
    expect run_command("x --joins joins")
      == CommandResult { exit_code: 2, stderr: "sweep: \"x\": no such file or folder\n" }
    expect run_command("cross").exit_code == 2
    expect run_command("--help").stdout.contains("usage")
  })
}

test "an option that's given twice is refused, even with the same value" with scenarios {
  with_tool(() => {
    for (name, options) in [
      ("--joins", "--joins joins"),
      ("--joins", "--joins=table"),
      ("--bridge", "--bridge 2 --bridge 2"),
      ("--bridge", "--bridge=1 --drop-specks 1 --bridge 2"),
      ("--drop-specks", "--drop-specks 0 --drop-specks 0"),
    ] {
      expect run_sweep("{header}0,0,10,0,road\n2,-1,2,1,road\n", town, options)
        == CommandResult { exit_code: 2, stderr: "sweep: {name} was given twice (see --help)\n" }
    }
  })
}

test "D has to be a whole number from 0 to the largest of 64 bits" with scenarios {
  with_tool(() => {
    for reach in ["2.5", "-1", "9223372036854775808", "1e3", "0x10", "ten", ""] {
      refused = run_sweep("{header}0,0,10,0,road", roads, "--bridge {reach}")
      expect refused.exit_code == 2 and refused.stdout == "" and refused.stderr.contains("bridge")
    }

    expect run_sweep("{header}0,0,10,0,road", roads, "--bridge 9223372036854775807").exit_code == 0
  })
}

test "L has to be a whole number from 0 to the largest of 64 bits" with scenarios {
  with_tool(() => {
    for limit in ["1.5", "-1", "9223372036854775808", "1e3", "0x10", "ten", ""] {
      refused = run_sweep("{header}0,0,1,0,road", town, "--drop-specks {limit}")
      expect refused.exit_code == 2 and refused.stdout == ""
      expect refused.stderr.contains("drop-specks")
    }
  })
}

test "bad input prints no network, and says where it's wrong" with scenarios {
  with_tool(() => {
    expect run_sweep("{header}1,1,1,1,road\n", roads_and_paths) == CommandResult {
      exit_code: 1,
      stderr: "sweep: standard input: line 2: both ends are the same point\n",
    }

    expect run_command("cross --joins cross") == CommandResult {
      exit_code: 1,
      stderr: "sweep: cross: line 1: expected a header with the columns layer,joins, once each; "
        + "column 1, \"x1\", isn't one of layer,joins,note\n",
    }

    scenarios.write_file("latin", [u8(0xe9)])
    expect run_command("latin --joins joins")
      == CommandResult { exit_code: 1, stderr: "sweep: latin: the text isn't UTF-8\n" }
  })
}

test "a dot is refused even with --drop-specks, and before a later mistake" with scenarios {
  with_tool(() => {
    drawing = "{header}0,0,10,0,road\n\n5,5,5,5,road\n1.5,0,2,2,road\n"
    expect run_sweep(drawing, roads_and_rails, "--drop-specks 3") == CommandResult {
      exit_code: 1,
      stderr: "sweep: standard input: line 4: both ends are the same point\n",
    }
  })
}

test "ditto marks are refused, and don't swallow the rows between them" with scenarios {
  with_tool(() => {
    drawing = """
      x1,y1,x2,y2,layer,note
      0,0,10,0,road,new
      2,-1,2,1,road,"
      4,-1,4,1,road,
      6,-1,6,1,rail,"

      """
    expect run_sweep(drawing, roads_and_paths) == CommandResult {
      exit_code: 1,
      stderr: "sweep: standard input: line 3: a quote isn't closed on its line\n",
    }
  })
}

test "a table's cell can't hold a line break" with scenarios {
  with_tool(() => {
    expect run_sweep(cross, "layer,joins\nroad,road\n\n\",path\n\",rail\n") == CommandResult {
      exit_code: 1,
      stderr: "sweep: table: line 4: a quote isn't closed on its line\n",
    }
  })
}

test "a table that says no is refused, and doesn't allow the join" with scenarios {
  with_tool(() => {
    joins = "layer,joins,allowed\nroad,rail,no\n"
    expect run_sweep("{header}0,0,10,0,road\n5,-1,5,1,rail\n", joins) == CommandResult {
      exit_code: 1,
      stderr: "sweep: table: line 1: column 3, \"allowed\", isn't one of layer,joins,note\n",
    }
  })
}
