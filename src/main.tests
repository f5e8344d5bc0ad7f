// These tests run the real main on a simulated machine.
import server/scenarios {
  CommandResult, check_all_or_nothing, check_concurrent, read_file, run_command, start_command,
  write_file,
}

const hollow: [u8] = embed "../examples/hollow.obj"
const broken: [u8] = embed "../examples/broken.obj"
const exported: [u8] = embed "../examples/part.stl"
const bubble: [u8] = embed "../examples/bubble.obj"
const box: [u8] = embed "../examples/box.obj"

const hollow_report = """
  solid: 16 triangles in 2 shells
  shell 1: body, 12 triangles starting at triangle 1, encloses 216
  shell 2: cavity in shell 1, 4 triangles starting at triangle 13, encloses 4/3
  triangles that faced the wrong way: 4
  volume: 644/3, about 214.666667
  six times the volume: 1288
  center of mass: (969/322, 969/322, 969/322), about (3.009317, 3.009317, 3.009317)

  """

const broken_report = """
  not a solid: 4 faults
  triangle 11: intersects triangles 13, 14, 15
  triangle 13: open edge from (4, 1, 9) to (2, 1, 9)
  triangle 14: open edge from (2, 1, 9) to (3, 2, 9)
  triangle 15: open edge from (4, 1, 9) to (3, 2, 9)

  """

fn with_tool(scene: fn()) {
  scenarios.run(
    main,
    autostart: false,
    files: [
      ("hollow.obj", hollow),
      ("broken.obj", broken),
      ("part.stl", exported),
      ("bubble.obj", bubble),
      ("box.obj", box),
    ],
    scene,
  )
}

fn refusal(message: Str) -> CommandResult {
  CommandResult { exit_code: 2, stderr: "mesh-audit: {message}\n" }
}

test "a solid exits with 0, from a file or standard input" with scenarios {
  with_tool(() => {
    expect run_command("hollow.obj") == CommandResult { stdout: hollow_report }
    expect run_command("", input: hollow) == CommandResult { stdout: hollow_report }
  })
}

test "a model that isn't a solid exits with 1" with scenarios {
  with_tool(() => {
    expect run_command("broken.obj") == CommandResult { exit_code: 1, stdout: broken_report }
    expect run_command("")
      == CommandResult { exit_code: 1, stdout: "not a solid: there are no triangles\n" }
  })
}

test "input that can't be read exits with 2" with scenarios {
  with_tool(() => {
    expect run_command("missing.obj") == refusal("\"missing.obj\": no such file or folder")
    expect run_command("", input: "v 0 0 0\nv 0 0 1e19\n")
      == refusal("line 2: a coordinate has to be a whole number that fits in 64 bits")
  })
}

test "a coordinate that isn't whole exits with 2, and suggests a grid" with scenarios {
  message =
    "a coordinate has to be a whole number that fits in 64 bits; use --grid STEP to round it"
  with_tool(() => {
    expect run_command("", input: "v 0 0 0\nv 0 0 0.5\n") == refusal("line 2: {message}")
    expect run_command("part.stl") == refusal("line 4: {message}")
  })
}

test "a reader that goes away ends the tool with 141" with scenarios {
  with_tool(() => {
    process = start_command("hollow.obj")
    process.close_output()
    expect process.wait_for_exit(1m) == 141
  })
}

test "a saved model is the same solid, with nothing left to turn" with scenarios {
  out = each("out.obj", "out.STL")
  with_tool(() => {
    expect run_command("hollow.obj --out {out}") == CommandResult { stdout: hollow_report }
    expect run_command(out) == CommandResult { stdout: hollow_report.replace("way: 4", "way: 0") }
    expect read_file(out)?.starts_with("solid") == (out == "out.STL")
  })
}

test "nothing is saved for a model with faults" with scenarios {
  with_tool(() => {
    write_file("out.obj", "earlier")
    expect run_command("broken.obj -o out.obj")
      == CommandResult { exit_code: 1, stdout: broken_report }
    expect read_file("out.obj") == "earlier"
  })
}

test "the input isn't overwritten" with scenarios {
  with_tool(() => {
    expect run_command("hollow.obj -o ./hollow.obj") == refusal("--out names the input file")
  })
}

test "a model that can't be saved exits with 3" with scenarios {
  with_tool(() => {
    stderr = "mesh-audit: the model wasn't saved: \"no/out.obj\": no such file or folder\n"
    expect run_command("hollow.obj -o no/out.obj") == CommandResult { exit_code: 3, stderr }
  })
}

test "whatever fails, the saved model is whole or absent" with scenarios {
  with_tool(() => check_all_or_nothing("hollow.obj -o out.stl"))
}

test "a run that reads a model while another saves it sees all of it or none" with scenarios {
  with_tool(() => check_concurrent("hollow.obj -o out.obj", "out.obj"))
}

const exported_report = """
  solid: 4 triangles in 1 shell
  grid 0.001: 2 triangles moved, 1 dropped
  shell 1: body, 4 triangles starting at triangle 2, encloses 1/4, about 0.25
  triangles that faced the wrong way: 1
  volume: 1/4, about 0.25
  six times the volume, in grid cells: 1500000000
  center of mass: (3/8, 5/8, 1/10), about (0.375, 0.625, 0.1)

  """

test "an exported model is audited on a grid, and its saved solid needs no more mending"
    with scenarios {
  out = each("fixed.obj", "fixed.stl")
  stdout = """
    solid: 4 triangles in 1 shell
    grid 0.001: 0 triangles moved, 0 dropped
    shell 1: body, 4 triangles starting at triangle 1, encloses 1/4, about 0.25
    triangles that faced the wrong way: 0
    volume: 1/4, about 0.25
    six times the volume, in grid cells: 1500000000
    center of mass: (3/8, 5/8, 1/10), about (0.375, 0.625, 0.1)

    """

  with_tool(() => {
    expect run_command("part.stl --grid 0.001 --out {out}")
      == CommandResult { stdout: exported_report }
    expect run_command("{out} --grid 0.0010") == CommandResult { stdout }
  })
}

test "a solid on a grid is saved in the file's units, without what was dropped" with scenarios {
  saved = """
    # volume: 1/4, about 0.25
    # six times the volume, in grid cells: 1500000000
    # center of mass: (3/8, 5/8, 1/10), about (0.375, 0.625, 0.1)
    v 0 0 0
    v 0 2.5 0
    v 1.5 0 0
    v 0 0 0.4
    f 1 2 3
    f 1 3 4
    f 3 2 4
    f 1 4 2

    """

  with_tool(() => {
    expect run_command("part.stl --grid 0.001 --out fixed.obj").exit_code == 0
    expect read_file("fixed.obj") == saved
  })
}

test "faults have the points that the coordinates snapped to" with scenarios {
  input = """
    v -0.125 0.125 0.12499999999999999999999
    v 2.375 -0.375 0
    v 1e-30 9.9 -0.12500000000000000000001
    v 0 0.25 0
    f 1 4 2
    f 1 2 3

    """

  stdout = """
    not a solid: 3 faults
    grid 0.25: 2 triangles moved, 1 dropped
    triangle 2: open edge from (0, 0.25, 0) to (2.5, -0.25, 0)
    triangle 2: open edge from (2.5, -0.25, 0) to (0, 10, -0.25)
    triangle 2: open edge from (0, 0.25, 0) to (0, 10, -0.25)

    """

  with_tool(() => {
    expect run_command("--grid 0.25", input: input) == CommandResult { exit_code: 1, stdout }
  })
}

test "a cavity that's too small for the grid vanishes" with scenarios {
  stdout = """
    not a solid: 4 faults
    grid 0.1: 4 triangles moved, 0 dropped
    triangle 5: vanishes on this grid
    triangle 6: vanishes on this grid
    triangle 7: vanishes on this grid
    triangle 8: vanishes on this grid

    """

  with_tool(() => {
    expect run_command("bubble.obj --grid 0.1") == CommandResult { exit_code: 1, stdout }
  })
}

test "a small cavity is measured on a finer grid" with scenarios {
  stdout = """
    solid: 8 triangles in 2 shells
    grid 0.01: 0 triangles moved, 0 dropped
    shell 1: body, 4 triangles starting at triangle 1, encloses 36
    shell 2: cavity in shell 1, 4 triangles starting at triangle 5, encloses 1/750000, about 0.00000133333
    triangles that faced the wrong way: 4
    volume: 26999999/750000, about 35.999999
    six times the volume, in grid cells: 215999992
    center of mass: (8099999799/5399999800, 8099999799/5399999800, 8099999799/5399999800), about (1.5, 1.5, 1.5)

    """

  with_tool(() => {
    expect run_command("bubble.obj --grid 0.01") == CommandResult { stdout }
  })
}

test "a coarse grid can move a cavity out of its body, and a finer one shows that" with scenarios {
  input = """
    v 0.4 0.4 0.4
    v 20.4 0.4 0.4
    v 0.4 20.4 0.4
    v 0.4 0.4 20.4
    v 6.6 6.6 6.6
    v 7.6 6.6 5.6
    v 6.6 7.6 5.6
    v 7.6 6.6 6.6
    f 1 3 2
    f 1 2 4
    f 2 3 4
    f 1 4 3
    f 5 6 7
    f 5 8 6
    f 6 8 7
    f 5 7 8

    """

  stdout = """
    solid: 8 triangles in 2 shells
    grid 1: 8 triangles moved, 0 dropped
    shell 1: body, 4 triangles starting at triangle 1, encloses 4000/3, about 1333.333333
    shell 2: body, 4 triangles starting at triangle 5, encloses 1/6, about 0.166667
    triangles that faced the wrong way: 4
    volume: 2667/2, about 1333.5
    six times the volume, in grid cells: 8001
    center of mass: (80015/16002, 17781/3556, 26671/5334), about (5.000312, 5.000281, 5.000187)

    """

  with_tool(() => {
    expect run_command("--grid 1", input: input) == CommandResult { stdout }
    expect run_command("--grid 0.1", input: input).stdout.contains("shell 2: cavity in shell 1")
  })
}

test "a tiny cavity that snaps onto a corner of its body is only counted as dropped"
    with scenarios {
  input = """
    v 0 0 0
    v 6 0 0
    v 0 6 0
    v 0 0 6
    v 0.01 0.01 0.01
    v 0.03 0.01 0.01
    v 0.01 0.03 0.01
    v 0.01 0.01 0.03
    f 1 3 2
    f 1 2 4
    f 2 3 4
    f 1 4 3
    f 5 6 7
    f 5 8 6
    f 6 8 7
    f 5 7 8

    """

  with_tool(() => {
    coarse = run_command("--grid 0.1", input: input)
    expect coarse.exit_code == 0
    expect coarse.stdout.starts_with(
      "solid: 4 triangles in 1 shell\ngrid 0.1: 4 triangles moved, 4 dropped\n"
    )
    expect run_command("--grid 0.01", input: input).stdout.contains("shell 2: cavity in shell 1")
  })
}

test "a wrong step exits with 2" with scenarios {
  step = each("0", "-1", "1e-3")
  with_tool(() => {
    ended = run_command("bubble.obj --grid {step}")
    expect ended.exit_code == 2 and ended.stdout == ""
    expect ended.stderr.contains("--grid") and ended.stderr.contains("above zero")
  })
}

test "a coordinate of too many steps exits with 2" with scenarios {
  input = "v 0 0 0\nv 9223372036.8547758075 0 0\nv 0 1 0\nf 1 2 3\n"
  with_tool(() => {
    expect run_command("--grid 0.000000001", input: input) == refusal(
      "line 2: a coordinate has to be a finite number whose count of grid steps fits in 64 bits"
    )
  })
}

test "a box of faces with four corners is saved as twelve triangles on its eight points"
    with scenarios {
  stdout = """
    solid: 12 triangles in 1 shell
    shell 1: body, 12 triangles starting at triangle 1, encloses 24
    triangles that faced the wrong way: 2
    volume: 24
    six times the volume: 144
    center of mass: (1, 3/2, 2), about (1, 1.5, 2)

    """

  with_tool(() => {
    expect run_command("box.obj --out fixed.obj") == CommandResult { stdout }
    expect run_command("fixed.obj") == CommandResult { stdout: stdout.replace("way: 2", "way: 0") }

    saved = read_file("fixed.obj") else panic("expected a saved model")
    expect lines_of("v ", saved).sorted() == lines_of("v ", box.utf8_lossy()).sorted()
    expect lines_of("f ", saved).map(face => face.words().count()) == List.filled(12, 4)
  })
}

fn lines_of(keyword: Str, model: Str) -> List<Str> {
  model.lines().filter(line => line.starts_with(keyword))
}

test "triangles are numbered on from a face with four corners" with scenarios {
  input = """
    v 0 0 0
    v 12 0 0
    v 12 12 0
    v 0 12 0
    v 6 6 12
    vt 0 0
    vn 0 0 -1
    f 1 2 5
    f -5/1/1 -2/1/1 -3/1/1 -4/1/1
    f 2 3 5
    f 3 4 5
    f 4 1 5
    v 5 5 1
    v 7 5 1
    v 5 7 1
    v 5 5 4
    f 6 7 8
    f 6 9 7
    f 7 9 8
    f 6 8 9

    """

  stdout = """
    solid: 10 triangles in 2 shells
    shell 1: body, 6 triangles starting at triangle 1, encloses 576
    shell 2: cavity in shell 1, 4 triangles starting at triangle 7, encloses 2
    triangles that faced the wrong way: 0
    volume: 574
    six times the volume: 3444
    center of mass: (3445/574, 3445/574, 3449/1148), about (6.001742, 6.001742, 3.004355)

    """

  with_tool(() => {
    expect run_command("", input: input) == CommandResult { stdout }
  })
}

test "a face's four corners needn't lie in one plane" with scenarios {
  input = """
    v 0 0 0
    v 6 0 0
    v 6 6 0
    v 0 6 0
    v 0 0 6
    v 6 0 6
    v 6 6 7
    v 0 6 6
    f 1 4 3 2
    f 5 6 7 8
    f 1 2 6 5
    f 2 3 7 6
    f 3 4 8 7
    f 4 1 5 8

    """

  stdout = """
    solid: 12 triangles in 1 shell
    shell 1: body, 12 triangles starting at triangle 1, encloses 228
    triangles that faced the wrong way: 0
    volume: 228
    six times the volume: 1368
    center of mass: (231/76, 231/76, 241/76), about (3.039474, 3.039474, 3.171053)

    """

  with_tool(() => {
    expect run_command("", input: input) == CommandResult { stdout }
  })
}

test "a fault names the one triangle of a face that has it" with scenarios {
  input = """
    v 0 0 0
    v 2 0 0
    v 2 2 0
    v 0 2 0
    v 4 1 0
    f 1 2 3 4
    f 2 5 3

    """

  stdout = """
    not a solid: 5 faults
    triangle 1: open edge from (0, 0, 0) to (2, 0, 0)
    triangle 2: open edge from (2, 2, 0) to (0, 2, 0)
    triangle 2: open edge from (0, 0, 0) to (0, 2, 0)
    triangle 3: open edge from (2, 0, 0) to (4, 1, 0)
    triangle 3: open edge from (2, 2, 0) to (4, 1, 0)

    """

  with_tool(() => {
    expect run_command("", input: input) == CommandResult { exit_code: 1, stdout }
  })
}

test "on a grid, each triangle of a face moves or is dropped on its own account" with scenarios {
  input = """
    v 0 0 0
    v 1.5 0 0
    v 1.5 2 0
    v 0 2 0
    v 0 0 1
    v 0.0001 0 1
    v 0.0001 2 1
    v 0 2 1
    f 1 4 3 2
    f 5 6 7 8
    f 1 2 6 5
    f 2 3 7 6
    f 3 4 8 7
    f 4 1 5 8

    """

  stdout = """
    solid: 8 triangles in 1 shell
    grid 0.01: 7 triangles moved, 4 dropped
    shell 1: body, 8 triangles starting at triangle 1, encloses 3/2, about 1.5
    triangles that faced the wrong way: 0
    volume: 3/2, about 1.5
    six times the volume, in grid cells: 9000000
    center of mass: (1/2, 1, 1/3), about (0.5, 1, 0.333333)

    """

  with_tool(() => {
    expect run_command("--grid 0.01", input: input) == CommandResult { stdout }
  })
}

test "both triangles of a face can vanish, each under its own number" with scenarios {
  input = "v 0 0 0\nv 4 0 0\nv 4 0.1 0\nv 0 0.1 0\nf 1 2 3 4\n"
  stdout = """
    not a solid: 2 faults
    grid 1: 2 triangles moved, 0 dropped
    triangle 1: vanishes on this grid
    triangle 2: vanishes on this grid

    """

  with_tool(() => {
    expect run_command("--grid 1", input: input) == CommandResult { exit_code: 1, stdout }
  })
}

test "a prism with dented ends is saved as twelve triangles on its eight points" with scenarios {
  input = """
    v 0 0 0
    v 4 2 0
    v 0 4 0
    v 1 2 0
    v 0 0 3
    v 4 2 3
    v 0 4 3
    v 1 2 3
    f 1 4 3 2
    f 5 6 7 8
    f 1 2 6 5
    f 2 3 7 6
    f 3 4 8 7
    f 4 1 5 8

    """

  stdout = """
    solid: 12 triangles in 1 shell
    shell 1: body, 12 triangles starting at triangle 1, encloses 18
    triangles that faced the wrong way: 0
    volume: 18
    six times the volume: 108
    center of mass: (5/3, 2, 3/2), about (1.666667, 2, 1.5)

    """

  with_tool(() => {
    write_file("dent.obj", input)
    expect run_command("dent.obj --out fixed.obj") == CommandResult { stdout }
    expect run_command("fixed.obj") == CommandResult { stdout }

    saved = read_file("fixed.obj") else panic("expected a saved model")
    expect lines_of("v ", saved).sorted() == lines_of("v ", input).sorted()
    expect lines_of("f ", saved).size == 12
  })
}

test "a face may have a corner in line with its neighbors" with scenarios {
  input = """
    v 0 0 0
    v 4 2 0
    v 0 4 0
    v 0 2 0
    v 0 0 3
    v 4 2 3
    v 0 4 3
    v 0 2 3
    f 1 4 3 2
    f 5 6 7 8
    f 1 2 6 5
    f 2 3 7 6
    f 3 4 8 7
    f 4 1 5 8

    """

  stdout = """
    solid: 12 triangles in 1 shell
    shell 1: body, 12 triangles starting at triangle 1, encloses 24
    triangles that faced the wrong way: 0
    volume: 24
    six times the volume: 144
    center of mass: (4/3, 2, 3/2), about (1.333333, 2, 1.5)

    """

  with_tool(() => {
    expect run_command("", input: input) == CommandResult { stdout }
  })
}

test "a dented face that isn't quite flat is split through its dent" with scenarios {
  input = """
    v 0 0 0
    v 40 20 0
    v 0 40 0
    v 10 20 0
    v 0 0 30
    v 40 20 30
    v 0 40 30
    v 10 20 29
    f 4 3 2 1
    f 5 6 7 8
    f 1 2 6 5
    f 2 3 7 6
    f 3 4 8 7
    f 4 1 5 8

    """

  stdout = """
    solid: 12 triangles in 1 shell
    shell 1: body, 12 triangles starting at triangle 1, encloses 17800
    triangles that faced the wrong way: 0
    volume: 17800
    six times the volume: 106800
    center of mass: (1485/89, 20, 5281/356), about (16.685393, 20, 14.83427)

    """

  with_tool(() => {
    expect run_command("", input: input) == CommandResult { stdout }
  })
}

test "a face is split by its snapped corners" with scenarios {
  input = """
    v 0 0 0
    v 4 2 0
    v 0 4 0
    v -0.004 2 0
    v 0 0 3
    v 4 2 3
    v 0 4 3
    v -0.004 2 3
    f 1 4 3 2
    f 5 6 7 8
    f 1 2 6 5
    f 2 3 7 6
    f 3 4 8 7
    f 4 1 5 8

    """

  stdout = """
    solid: 12 triangles in 1 shell
    grid 0.01: 8 triangles moved, 0 dropped
    shell 1: body, 12 triangles starting at triangle 1, encloses 24
    triangles that faced the wrong way: 0
    volume: 24
    six times the volume, in grid cells: 144000000
    center of mass: (4/3, 2, 3/2), about (1.333333, 2, 1.5)

    """

  with_tool(() => {
    expect run_command("--grid 0.01", input: input) == CommandResult { stdout }
  })
}

test "a face is split from A to C if it crosses itself or bends by a right angle" with scenarios {
  input = """
    v 0 0 0
    v 4 2 0
    v 0 4 0
    v 1 2 0
    f 1 2 3 4
    v 0 0 2
    v 2 2 2
    v 2 0 2
    v 0 2 2
    f 5 6 7 8
    v 0 0 4
    v 1 -1 4
    v 2 0 4
    v 1 0 5
    f 9 10 11 12

    """

  stdout = """
    not a solid: 13 faults
    triangle 1: open edge from (4, 2, 0) to (0, 4, 0)
    triangle 1: open edge from (0, 4, 0) to (1, 2, 0)
    triangle 2: open edge from (1, 2, 0) to (0, 0, 0)
    triangle 2: open edge from (4, 2, 0) to (0, 0, 0)
    triangle 3: open edge from (0, 0, 2) to (2, 2, 2)
    triangle 3: open edge from (2, 2, 2) to (2, 0, 2)
    triangle 3: intersects triangle 4
    triangle 4: open edge from (2, 0, 2) to (0, 2, 2)
    triangle 4: open edge from (0, 0, 2) to (0, 2, 2)
    triangle 5: open edge from (0, 0, 4) to (1, -1, 4)
    triangle 5: open edge from (1, -1, 4) to (2, 0, 4)
    triangle 6: open edge from (2, 0, 4) to (1, 0, 5)
    triangle 6: open edge from (0, 0, 4) to (1, 0, 5)

    """

  with_tool(() => {
    expect run_command("", input: input) == CommandResult { exit_code: 1, stdout }
  })
}

test "the slightest dent is found in the largest face" with scenarios {
  input = """
    v -4611686018427387904 -4611686018427387904 0
    v 4611686018427387904 0 0
    v -4611686018427387904 4611686018427387904 0
    v -4611686018427387903 0 0
    v -4611686018427387904 -4611686018427387904 1
    v 4611686018427387904 0 1
    v -4611686018427387904 4611686018427387904 1
    v -4611686018427387903 0 1
    f 1 4 3 2
    f 5 6 7 8
    f 1 2 6 5
    f 2 3 7 6
    f 3 4 8 7
    f 4 1 5 8

    """

  stdout = """
    solid: 12 triangles in 1 shell
    shell 1: body, 12 triangles starting at triangle 1, encloses 42535295865117307928310139910543638528
    triangles that faced the wrong way: 0
    volume: 42535295865117307928310139910543638528
    six times the volume: 255211775190703847569860839463261831168
    center of mass: (-1537228672809129301, 0, 1/2), about (-1537228672809129301, 0, 0.5)

    """

  with_tool(() => {
    expect run_command("", input: input) == CommandResult { stdout }
  })
}

// The pyramid's base is dented at vertex 2, so the line from 1 to 3 runs outside it.
test "a dented face gives the same volume wherever it starts" with scenarios {
  sides = "v 0 0 0\nv 2 1 0\nv 4 0 0\nv 2 4 0\nv 2 2 3\nf 1 2 5\nf 2 3 5\nf 3 4 5\nf 4 1 5\n"
  base = each("1 2 3 4", "2 3 4 1", "3 4 1 2", "4 1 2 3")
  with_tool(() => {
    expect run_command("", input: "{sides}f {base}").stdout.lines().has("volume: 6")
  })
}

test "the wrong number of corners exits with 2, and says what the format allows" with scenarios {
  pentagon = """
    v 0 0 0
    v 2 0 0
    v 3 2 0
    v 1 3 0
    v -1 2 0
    f 1 2 3 4
    f 1 2 3 4 5

    """

  square_facet = """
    solid x
    facet normal 0 0 1
    outer loop
    vertex 0 0 0
    vertex 1 0 0
    vertex 1 1 0
    vertex 0 1 0
    endloop
    endfacet
    endsolid x

    """

  with_tool(() => {
    expect run_command("", input: pentagon)
      == refusal("line 7: a face has to have three or four corners")
    expect run_command("", input: square_facet)
      == refusal("line 8: a face has to have exactly three corners")
  })
}
