// Audits with `--grid`.
import server/scenarios { CommandResult, run_command }
import ./tool { with_tool }

const exported_report = """
  solid: 4 triangles in 1 shell
  grid 0.001: 2 triangles moved, 1 dropped
  shell 1: body, 4 triangles starting at triangle 2, encloses 1/4, about 0.25
  triangles that faced the wrong way: 1
  volume: 1/4, about 0.25
  six times the volume, in grid cells: 1500000000
  center of mass: (3/8, 5/8, 1/10), about (0.375, 0.625, 0.1)

  """

test "an exported model is audited on a grid, and its saved solid needs no more mending"
    with scenarios {
  out = each("fixed.obj", "fixed.stl")
  stdout = """
    solid: 4 triangles in 1 shell
    grid 0.001: 0 triangles moved, 0 dropped
    shell 1: body, 4 triangles starting at triangle 1, encloses 1/4, about 0.25
    triangles that faced the wrong way: 0
    volume: 1/4, about 0.25
    six times the volume, in grid cells: 1500000000
    center of mass: (3/8, 5/8, 1/10), about (0.375, 0.625, 0.1)

    """

  with_tool(() => {
    expect run_command("part.stl --grid 0.001 --out {out}")
      == CommandResult { stdout: exported_report }
    expect run_command("{out} --grid 0.0010") == CommandResult { stdout }
  })
}

test "faults have the points that the coordinates snapped to" with scenarios {
  input = """
    v -0.125 0.125 0.12499999999999999999999
    v 2.375 -0.375 0
    v 1e-30 9.9 -0.12500000000000000000001
    v 0 0.25 0
    f 1 4 2
    f 1 2 3

    """

  stdout = """
    not a solid: 3 faults
    grid 0.25: 2 triangles moved, 1 dropped
    triangle 2: open edge from (0, 0.25, 0) to (2.5, -0.25, 0)
    triangle 2: open edge from (2.5, -0.25, 0) to (0, 10, -0.25)
    triangle 2: open edge from (0, 0.25, 0) to (0, 10, -0.25)

    """

  with_tool(() => {
    expect run_command("--grid 0.25", input: input) == CommandResult { exit_code: 1, stdout }
  })
}

test "a cavity that's too small for the grid vanishes" with scenarios {
  stdout = """
    not a solid: 4 faults
    grid 0.1: 4 triangles moved, 0 dropped
    triangle 5: vanishes on this grid
    triangle 6: vanishes on this grid
    triangle 7: vanishes on this grid
    triangle 8: vanishes on this grid

    """

  with_tool(() => {
    expect run_command("bubble.obj --grid 0.1") == CommandResult { exit_code: 1, stdout }
  })
}

test "a small cavity is measured on a finer grid" with scenarios {
  stdout = """
    solid: 8 triangles in 2 shells
    grid 0.01: 0 triangles moved, 0 dropped
    shell 1: body, 4 triangles starting at triangle 1, encloses 36
    shell 2: cavity in shell 1, 4 triangles starting at triangle 5, encloses 1/750000, about 0.00000133333
    triangles that faced the wrong way: 4
    volume: 26999999/750000, about 35.999999
    six times the volume, in grid cells: 215999992
    center of mass: (8099999799/5399999800, 8099999799/5399999800, 8099999799/5399999800), about (1.5, 1.5, 1.5)

    """

  with_tool(() => {
    expect run_command("bubble.obj --grid 0.01") == CommandResult { stdout }
  })
}

test "a coarse grid can move a cavity out of its body, and a finer one shows that" with scenarios {
  input = """
    v 0.4 0.4 0.4
    v 20.4 0.4 0.4
    v 0.4 20.4 0.4
    v 0.4 0.4 20.4
    v 6.6 6.6 6.6
    v 7.6 6.6 5.6
    v 6.6 7.6 5.6
    v 7.6 6.6 6.6
    f 1 3 2
    f 1 2 4
    f 2 3 4
    f 1 4 3
    f 5 6 7
    f 5 8 6
    f 6 8 7
    f 5 7 8

    """

  stdout = """
    solid: 8 triangles in 2 shells
    grid 1: 8 triangles moved, 0 dropped
    shell 1: body, 4 triangles starting at triangle 1, encloses 4000/3, about 1333.333333
    shell 2: body, 4 triangles starting at triangle 5, encloses 1/6, about 0.166667
    triangles that faced the wrong way: 4
    volume: 2667/2, about 1333.5
    six times the volume, in grid cells: 8001
    center of mass: (80015/16002, 17781/3556, 26671/5334), about (5.000312, 5.000281, 5.000187)

    """

  with_tool(() => {
    expect run_command("--grid 1", input: input) == CommandResult { stdout }
    expect run_command("--grid 0.1", input: input).stdout.contains("shell 2: cavity in shell 1")
  })
}

test "a tiny cavity that snaps onto a corner of its body is only counted as dropped"
    with scenarios {
  input = """
    v 0 0 0
    v 6 0 0
    v 0 6 0
    v 0 0 6
    v 0.01 0.01 0.01
    v 0.03 0.01 0.01
    v 0.01 0.03 0.01
    v 0.01 0.01 0.03
    f 1 3 2
    f 1 2 4
    f 2 3 4
    f 1 4 3
    f 5 6 7
    f 5 8 6
    f 6 8 7
    f 5 7 8

    """

  with_tool(() => {
    coarse = run_command("--grid 0.1", input: input)
    expect coarse.exit_code == 0
    expect coarse.stdout.starts_with(
      "solid: 4 triangles in 1 shell\ngrid 0.1: 4 triangles moved, 4 dropped\n"
    )
    expect run_command("--grid 0.01", input: input).stdout.contains("shell 2: cavity in shell 1")
  })
}
