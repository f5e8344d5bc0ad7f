// How the command ends, and what it says of input that it refuses.
import server/scenarios { CommandResult, read_file, run_command, start_command }
import ./tool { broken_report, hollow, hollow_report, refusal, with_tool }

test "a solid exits with 0, from a file or standard input" with scenarios {
  with_tool(() => {
    expect run_command("hollow.obj") == CommandResult { stdout: hollow_report }
    expect run_command("", input: hollow) == CommandResult { stdout: hollow_report }
  })
}

test "a model that isn't a solid exits with 1" with scenarios {
  with_tool(() => {
    expect run_command("broken.obj") == CommandResult { exit_code: 1, stdout: broken_report }
    expect run_command("")
      == CommandResult { exit_code: 1, stdout: "not a solid: there are no triangles\n" }
  })
}

test "input that can't be read exits with 2" with scenarios {
  with_tool(() => {
    expect run_command("missing.obj") == refusal("\"missing.obj\": no such file or folder")
    expect run_command("", input: "v 0 0 0\nv 0 0 1e19\n")
      == refusal("line 2: a coordinate has to be a whole number that fits in 64 bits")
  })
}

test "a coordinate that isn't whole exits with 2, and suggests a grid" with scenarios {
  message =
    "a coordinate has to be a whole number that fits in 64 bits; use --grid STEP to round it"
  with_tool(() => {
    expect run_command("", input: "v 0 0 0\nv 0 0 0.5\n") == refusal("line 2: {message}")
    expect run_command("part.stl") == refusal("line 4: {message}")
  })
}

test "a coordinate of too many steps exits with 2" with scenarios {
  input = "v 0 0 0\nv 9223372036.8547758075 0 0\nv 0 1 0\nf 1 2 3\n"
  with_tool(() => {
    expect run_command("--grid 0.000000001", input: input) == refusal(
      "line 2: a coordinate has to be a finite number whose count of grid steps fits in 64 bits"
    )
  })
}

test "the wrong number of corners exits with 2, and says what the format allows" with scenarios {
  pentagon = """
    v 0 0 0
    v 2 0 0
    v 3 2 0
    v 1 3 0
    v -1 2 0
    f 1 2 3 4
    f 1 2 3 4 5

    """

  square_facet = """
    solid x
    facet normal 0 0 1
    outer loop
    vertex 0 0 0
    vertex 1 0 0
    vertex 1 1 0
    vertex 0 1 0
    endloop
    endfacet
    endsolid x

    """

  with_tool(() => {
    expect run_command("", input: pentagon)
      == refusal("line 7: a face has to have three or four corners")
    expect run_command("", input: square_facet)
      == refusal("line 8: a face has to have exactly three corners")
  })
}

test "a wrong step exits with 2" with scenarios {
  step = each("0", "-1", "1e-3")
  with_tool(() => {
    ended = run_command("bubble.obj --grid {step}")
    expect ended.exit_code == 2 and ended.stdout == ""
    expect ended.stderr.contains("--grid") and ended.stderr.contains("above zero")
  })
}

test "a model that can't be saved exits with 3, and makes no file" with scenarios {
  out = each("no/out.obj", "missing/fixed.stl")
  with_tool(() => {
    stderr = "mesh-audit: the model wasn't saved: \"{out}\": no such file or folder\n"
    expect run_command("hollow.obj -o {out}") == CommandResult { exit_code: 3, stderr }
    expect read_file(out) is none
  })
}

test "a reader that goes away ends the tool with 141" with scenarios {
  with_tool(() => {
    process = start_command("hollow.obj")
    process.close_output()
    expect process.wait_for_exit(1m) == 141
  })
}
