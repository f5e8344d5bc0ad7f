// These tests run the real main on a simulated machine.
import server/scenarios {
  CommandResult, check_all_or_nothing, check_concurrent, read_file, run_command, start_command,
  write_file,
}

const hollow: [u8] = embed "../examples/hollow.obj"
const broken: [u8] = embed "../examples/broken.obj"

const hollow_report = """
  solid: 16 triangles in 2 shells
  shell 1: body, 12 triangles starting at triangle 1, encloses 216
  shell 2: cavity in shell 1, 4 triangles starting at triangle 13, encloses 4/3
  triangles that faced the wrong way: 4
  volume: 644/3, about 214.666667
  six times the volume: 1288
  center of mass: (969/322, 969/322, 969/322), about (3.009317, 3.009317, 3.009317)

  """

const broken_report = """
  not a solid: 4 faults
  triangle 11: intersects triangles 13, 14, 15
  triangle 13: open edge from (4, 1, 9) to (2, 1, 9)
  triangle 14: open edge from (2, 1, 9) to (3, 2, 9)
  triangle 15: open edge from (4, 1, 9) to (3, 2, 9)

  """

fn with_tool(scene: fn()) {
  scenarios.run(
    main,
    autostart: false,
    files: [("hollow.obj", hollow), ("broken.obj", broken)],
    scene,
  )
}

fn refusal(message: Str) -> CommandResult {
  CommandResult { exit_code: 2, stderr: "mesh-audit: {message}\n" }
}

test "a solid exits with 0, from a file or standard input" with scenarios {
  with_tool(() => {
    expect run_command("hollow.obj") == CommandResult { stdout: hollow_report }
    expect run_command("", input: hollow) == CommandResult { stdout: hollow_report }
  })
}

test "a model that isn't a solid exits with 1" with scenarios {
  with_tool(() => {
    expect run_command("broken.obj") == CommandResult { exit_code: 1, stdout: broken_report }
    expect run_command("")
      == CommandResult { exit_code: 1, stdout: "not a solid: there are no triangles\n" }
  })
}

test "input that can't be read exits with 2" with scenarios {
  with_tool(() => {
    expect run_command("missing.obj") == refusal("\"missing.obj\": no such file or folder")
    expect run_command("", input: "v 0 0 0\nv 0 0 0.5\n")
      == refusal("line 2: a coordinate has to be a whole number that fits in 64 bits")
  })
}

test "a reader that goes away ends the tool with 141" with scenarios {
  with_tool(() => {
    process = start_command("hollow.obj")
    process.close_output()
    expect process.wait_for_exit(1m) == 141
  })
}

test "a saved model is the same solid, with nothing left to turn" with scenarios {
  out = each("out.obj", "out.STL")
  with_tool(() => {
    expect run_command("hollow.obj --out {out}") == CommandResult { stdout: hollow_report }
    expect run_command(out) == CommandResult { stdout: hollow_report.replace("way: 4", "way: 0") }
    expect read_file(out)?.starts_with("solid") == (out == "out.STL")
  })
}

test "nothing is saved for a model with faults" with scenarios {
  with_tool(() => {
    write_file("out.obj", "earlier")
    expect run_command("broken.obj -o out.obj")
      == CommandResult { exit_code: 1, stdout: broken_report }
    expect read_file("out.obj") == "earlier"
  })
}

test "the input isn't overwritten" with scenarios {
  with_tool(() => {
    expect run_command("hollow.obj -o ./hollow.obj") == refusal("--out names the input file")
  })
}

test "a model that can't be saved exits with 3" with scenarios {
  with_tool(() => {
    stderr = "mesh-audit: the model wasn't saved: \"no/out.obj\": no such file or folder\n"
    expect run_command("hollow.obj -o no/out.obj") == CommandResult { exit_code: 3, stderr }
  })
}

test "whatever fails, the saved model is whole or absent" with scenarios {
  with_tool(() => check_all_or_nothing("hollow.obj -o out.stl"))
}

test "a run that reads a model while another saves it sees all of it or none" with scenarios {
  with_tool(() => check_concurrent("hollow.obj -o out.obj", "out.obj"))
}
