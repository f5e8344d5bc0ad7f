// What `--out` saves, and what it leaves alone.
import server/scenarios {
  CommandResult, check_all_or_nothing, check_concurrent, read_file, run_command, write_file,
}
import ./tool { broken_report, hollow, hollow_report, refusal, with_tool }

test "a saved model is the same solid, with nothing left to turn" with scenarios {
  out = each("out.obj", "out.STL")
  with_tool(() => {
    expect run_command("hollow.obj --out {out}") == CommandResult { stdout: hollow_report }
    expect run_command(out) == CommandResult { stdout: hollow_report.replace("way: 4", "way: 0") }
    expect read_file(out)?.starts_with("solid") == (out == "out.STL")
  })
}

test "a solid on a grid is saved in the file's units, without what was dropped" with scenarios {
  saved = """
    # volume: 1/4, about 0.25
    # six times the volume, in grid cells: 1500000000
    # center of mass: (3/8, 5/8, 1/10), about (0.375, 0.625, 0.1)
    v 0 0 0
    v 0 2.5 0
    v 1.5 0 0
    v 0 0 0.4
    f 1 2 3
    f 1 3 4
    f 3 2 4
    f 1 4 2

    """

  with_tool(() => {
    expect run_command("part.stl --grid 0.001 --out fixed.obj").exit_code == 0
    expect read_file("fixed.obj") == saved
  })
}

test "nothing is saved for a model with faults" with scenarios {
  with_tool(() => {
    write_file("out.obj", "earlier")
    expect run_command("broken.obj -o out.obj")
      == CommandResult { exit_code: 1, stdout: broken_report }
    expect read_file("out.obj") == "earlier"
  })
}

test "the input isn't overwritten" with scenarios {
  with_tool(() => {
    expect run_command("hollow.obj -o ./hollow.obj") == refusal("--out names the input file")
    expect read_file("hollow.obj") == hollow.utf8_lossy()
  })
}

test "whatever fails, the saved model is whole or absent" with scenarios {
  with_tool(() => check_all_or_nothing("hollow.obj -o out.stl"))
}

test "a run that reads a model while another saves it sees all of it or none" with scenarios {
  with_tool(() => check_concurrent("hollow.obj -o out.obj", "out.obj"))
}
