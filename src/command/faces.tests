// Audits of OBJ models whose faces have four corners.
import server/scenarios { CommandResult, read_file, run_command, write_file }
import ./tool { box, with_tool }

// A model with a base, a top and four walls. The base and the top each list four corners, as in
// "0 0 0, 1 0 0, 1 1 0, 0 1 0", which become vertices 1 to 4 and 5 to 8.
fn six_sided(base: Str, top: Str, base_face: Str = "1 4 3 2") -> Text {
  vertices = "{base}, {top}".split(',').map(corner => "v {corner.trim()}\n").join("")
  vertices + "f {base_face}\nf 5 6 7 8\nf 1 2 6 5\nf 2 3 7 6\nf 3 4 8 7\nf 4 1 5 8\n"
}

fn lines_of(keyword: Str, model: Str) -> List<Str> {
  model.lines().filter(line => line.starts_with(keyword))
}

test "a box of faces with four corners is saved as twelve triangles on its eight points"
    with scenarios {
  stdout = """
    solid: 12 triangles in 1 shell
    shell 1: body, 12 triangles starting at triangle 1, encloses 24
    triangles that faced the wrong way: 2
    volume: 24
    six times the volume: 144
    center of mass: (1, 3/2, 2), about (1, 1.5, 2)

    """

  with_tool(() => {
    expect run_command("box.obj --out fixed.obj") == CommandResult { stdout }
    expect run_command("fixed.obj") == CommandResult { stdout: stdout.replace("way: 2", "way: 0") }

    saved = read_file("fixed.obj") else panic("expected a saved model")
    expect lines_of("v ", saved).sorted() == lines_of("v ", box.utf8_lossy()).sorted()
    expect lines_of("f ", saved).map(face => face.words().count()) == List.filled(12, 4)
  })
}

test "triangles are numbered on from a face with four corners" with scenarios {
  input = """
    v 0 0 0
    v 12 0 0
    v 12 12 0
    v 0 12 0
    v 6 6 12
    vt 0 0
    vn 0 0 -1
    f 1 2 5
    f -5/1/1 -2/1/1 -3/1/1 -4/1/1
    f 2 3 5
    f 3 4 5
    f 4 1 5
    v 5 5 1
    v 7 5 1
    v 5 7 1
    v 5 5 4
    f 6 7 8
    f 6 9 7
    f 7 9 8
    f 6 8 9

    """

  stdout = """
    solid: 10 triangles in 2 shells
    shell 1: body, 6 triangles starting at triangle 1, encloses 576
    shell 2: cavity in shell 1, 4 triangles starting at triangle 7, encloses 2
    triangles that faced the wrong way: 0
    volume: 574
    six times the volume: 3444
    center of mass: (3445/574, 3445/574, 3449/1148), about (6.001742, 6.001742, 3.004355)

    """

  with_tool(() => {
    expect run_command("", input: input) == CommandResult { stdout }
  })
}

test "a fault names the one triangle of a face that has it" with scenarios {
  input = """
    v 0 0 0
    v 2 0 0
    v 2 2 0
    v 0 2 0
    v 4 1 0
    f 1 2 3 4
    f 2 5 3

    """

  stdout = """
    not a solid: 5 faults
    triangle 1: open edge from (0, 0, 0) to (2, 0, 0)
    triangle 2: open edge from (2, 2, 0) to (0, 2, 0)
    triangle 2: open edge from (0, 0, 0) to (0, 2, 0)
    triangle 3: open edge from (2, 0, 0) to (4, 1, 0)
    triangle 3: open edge from (2, 2, 0) to (4, 1, 0)

    """

  with_tool(() => {
    expect run_command("", input: input) == CommandResult { exit_code: 1, stdout }
  })
}

test "a face's four corners needn't lie in one plane" with scenarios {
  input = six_sided(base: "0 0 0, 6 0 0, 6 6 0, 0 6 0", top: "0 0 6, 6 0 6, 6 6 7, 0 6 6")

  stdout = """
    solid: 12 triangles in 1 shell
    shell 1: body, 12 triangles starting at triangle 1, encloses 228
    triangles that faced the wrong way: 0
    volume: 228
    six times the volume: 1368
    center of mass: (231/76, 231/76, 241/76), about (3.039474, 3.039474, 3.171053)

    """

  with_tool(() => {
    expect run_command("", input: input) == CommandResult { stdout }
  })
}

test "a prism with dented ends is saved as twelve triangles on its eight points" with scenarios {
  input = six_sided(base: "0 0 0, 4 2 0, 0 4 0, 1 2 0", top: "0 0 3, 4 2 3, 0 4 3, 1 2 3")

  stdout = """
    solid: 12 triangles in 1 shell
    shell 1: body, 12 triangles starting at triangle 1, encloses 18
    triangles that faced the wrong way: 0
    volume: 18
    six times the volume: 108
    center of mass: (5/3, 2, 3/2), about (1.666667, 2, 1.5)

    """

  with_tool(() => {
    write_file("dent.obj", input)
    expect run_command("dent.obj --out fixed.obj") == CommandResult { stdout }
    expect run_command("fixed.obj") == CommandResult { stdout }

    saved = read_file("fixed.obj") else panic("expected a saved model")
    expect lines_of("v ", saved).sorted() == lines_of("v ", input).sorted()
    expect lines_of("f ", saved).size == 12
  })
}

// The pyramid's base is dented at vertex 2, so the line from 1 to 3 runs outside it.
test "a dented face gives the same volume wherever it starts" with scenarios {
  sides = "v 0 0 0\nv 2 1 0\nv 4 0 0\nv 2 4 0\nv 2 2 3\nf 1 2 5\nf 2 3 5\nf 3 4 5\nf 4 1 5\n"
  base = each("1 2 3 4", "2 3 4 1", "3 4 1 2", "4 1 2 3")
  with_tool(() => {
    expect run_command("", input: "{sides}f {base}").stdout.lines().has("volume: 6")
  })
}

test "a dented face that isn't quite flat is split through its dent" with scenarios {
  input = six_sided(
    base: "0 0 0, 40 20 0, 0 40 0, 10 20 0",
    top: "0 0 30, 40 20 30, 0 40 30, 10 20 29",
    base_face: "4 3 2 1",
  )

  stdout = """
    solid: 12 triangles in 1 shell
    shell 1: body, 12 triangles starting at triangle 1, encloses 17800
    triangles that faced the wrong way: 0
    volume: 17800
    six times the volume: 106800
    center of mass: (1485/89, 20, 5281/356), about (16.685393, 20, 14.83427)

    """

  with_tool(() => {
    expect run_command("", input: input) == CommandResult { stdout }
  })
}

test "the slightest dent is found in the largest face" with scenarios {
  far = 1 << 62
  input = six_sided(
    base: "{-far} {-far} 0, {far} 0 0, {-far} {far} 0, {1 - far} 0 0",
    top: "{-far} {-far} 1, {far} 0 1, {-far} {far} 1, {1 - far} 0 1",
  )

  stdout = """
    solid: 12 triangles in 1 shell
    shell 1: body, 12 triangles starting at triangle 1, encloses 42535295865117307928310139910543638528
    triangles that faced the wrong way: 0
    volume: 42535295865117307928310139910543638528
    six times the volume: 255211775190703847569860839463261831168
    center of mass: (-1537228672809129301, 0, 1/2), about (-1537228672809129301, 0, 0.5)

    """

  with_tool(() => {
    expect run_command("", input: input) == CommandResult { stdout }
  })
}

test "a face may have a corner in line with its neighbors" with scenarios {
  input = six_sided(base: "0 0 0, 4 2 0, 0 4 0, 0 2 0", top: "0 0 3, 4 2 3, 0 4 3, 0 2 3")

  stdout = """
    solid: 12 triangles in 1 shell
    shell 1: body, 12 triangles starting at triangle 1, encloses 24
    triangles that faced the wrong way: 0
    volume: 24
    six times the volume: 144
    center of mass: (4/3, 2, 3/2), about (1.333333, 2, 1.5)

    """

  with_tool(() => {
    expect run_command("", input: input) == CommandResult { stdout }
  })
}

test "a face is split from A to C if it crosses itself or bends by a right angle" with scenarios {
  input = """
    v 0 0 0
    v 4 2 0
    v 0 4 0
    v 1 2 0
    f 1 2 3 4
    v 0 0 2
    v 2 2 2
    v 2 0 2
    v 0 2 2
    f 5 6 7 8
    v 0 0 4
    v 1 -1 4
    v 2 0 4
    v 1 0 5
    f 9 10 11 12

    """

  stdout = """
    not a solid: 13 faults
    triangle 1: open edge from (4, 2, 0) to (0, 4, 0)
    triangle 1: open edge from (0, 4, 0) to (1, 2, 0)
    triangle 2: open edge from (1, 2, 0) to (0, 0, 0)
    triangle 2: open edge from (4, 2, 0) to (0, 0, 0)
    triangle 3: open edge from (0, 0, 2) to (2, 2, 2)
    triangle 3: open edge from (2, 2, 2) to (2, 0, 2)
    triangle 3: intersects triangle 4
    triangle 4: open edge from (2, 0, 2) to (0, 2, 2)
    triangle 4: open edge from (0, 0, 2) to (0, 2, 2)
    triangle 5: open edge from (0, 0, 4) to (1, -1, 4)
    triangle 5: open edge from (1, -1, 4) to (2, 0, 4)
    triangle 6: open edge from (2, 0, 4) to (1, 0, 5)
    triangle 6: open edge from (0, 0, 4) to (1, 0, 5)

    """

  with_tool(() => {
    expect run_command("", input: input) == CommandResult { exit_code: 1, stdout }
  })
}

test "a face is split by its snapped corners" with scenarios {
  input = six_sided(base: "0 0 0, 4 2 0, 0 4 0, -0.004 2 0", top: "0 0 3, 4 2 3, 0 4 3, -0.004 2 3")

  stdout = """
    solid: 12 triangles in 1 shell
    grid 0.01: 8 triangles moved, 0 dropped
    shell 1: body, 12 triangles starting at triangle 1, encloses 24
    triangles that faced the wrong way: 0
    volume: 24
    six times the volume, in grid cells: 144000000
    center of mass: (4/3, 2, 3/2), about (1.333333, 2, 1.5)

    """

  with_tool(() => {
    expect run_command("--grid 0.01", input: input) == CommandResult { stdout }
  })
}

test "on a grid, each triangle of a face moves or is dropped on its own account" with scenarios {
  input =
    six_sided(base: "0 0 0, 1.5 0 0, 1.5 2 0, 0 2 0", top: "0 0 1, 0.0001 0 1, 0.0001 2 1, 0 2 1")

  stdout = """
    solid: 8 triangles in 1 shell
    grid 0.01: 7 triangles moved, 4 dropped
    shell 1: body, 8 triangles starting at triangle 1, encloses 3/2, about 1.5
    triangles that faced the wrong way: 0
    volume: 3/2, about 1.5
    six times the volume, in grid cells: 9000000
    center of mass: (1/2, 1, 1/3), about (0.5, 1, 0.333333)

    """

  with_tool(() => {
    expect run_command("--grid 0.01", input: input) == CommandResult { stdout }
  })
}

test "both triangles of a face can vanish, each under its own number" with scenarios {
  input = "v 0 0 0\nv 4 0 0\nv 4 0.1 0\nv 0 0.1 0\nf 1 2 3 4\n"
  stdout = """
    not a solid: 2 faults
    grid 1: 2 triangles moved, 0 dropped
    triangle 1: vanishes on this grid
    triangle 2: vanishes on this grid

    """

  with_tool(() => {
    expect run_command("--grid 1", input: input) == CommandResult { exit_code: 1, stdout }
  })
}
