// Whole reports: on nested shells, on each kind of fault, and on oddly written input.
import server/scenarios { CommandResult, run_command }
import ../geometry { Triangle, point }
import ../helpers { text_of }
import ../obj
import ../shapes { origin, wedge }
import ./tool { with_tool }

fn obj_of(triangles: [Triangle]) -> Text { text_of(add => obj.write(triangles, none, [], add)) }

test "each shell is named with the one that it's directly inside" with scenarios {
  island = wedge(point(2, 2, 2), 3)
  only_in_box = wedge(point(15, 15, 15), 2)
  input = obj_of(island + wedge(origin, 18) + only_in_box + wedge(point(1, 1, 1), 12))
  stdout = """
    solid: 16 triangles in 4 shells
    shell 1: body in shell 4, 4 triangles starting at triangle 1, encloses 9/2
    shell 2: body, 4 triangles starting at triangle 5, encloses 972
    shell 3: body, 4 triangles starting at triangle 9, encloses 4/3
    shell 4: cavity in shell 2, 4 triangles starting at triangle 13, encloses 288
    triangles that faced the wrong way: 4
    volume: 4139/6, about 689.833333
    six times the volume: 4139
    center of mass: (78121/16556, 78121/16556, 78121/16556), about (4.718591, 4.718591, 4.718591)

    """

  with_tool(() => {
    expect run_command("", input: input) == CommandResult { stdout }
  })
}

test "of many specks in a body's box, only those in the body are cavities" with scenarios {
  var triangles = wedge(origin, 60)
  var stdout = """
    solid: 292 triangles in 73 shells
    shell 1: body, 4 triangles starting at triangle 1, encloses 36000

    """

  for (start, role) in [(2, "cavity in shell 1"), (45, "body")] {
    for i in 0..36 {
      (shell, first) = (triangles.size / 4 + 1, triangles.size + 1)
      stdout.add("shell {shell}: {role}, 4 triangles starting at triangle {first}, encloses 1/6\n")
      corner = point(start + 3 * (i / 9), start + 3 * (i / 3 % 3), start + 3 * (i % 3))
      triangles.append(wedge(corner, 1))
    }
  }

  stdout += """
    triangles that faced the wrong way: 144
    volume: 36000
    six times the volume: 216000
    center of mass: (90043/6000, 90043/6000, 90043/6000), about (15.007167, 15.007167, 15.007167)

    """

  with_tool(() => {
    expect run_command("", input: obj_of(triangles)) == CommandResult { stdout }
  })
}

test "a pinched edge and a pinched corner name the triangles that share them" with scenarios {
  input = """
    v 0 0 0
    v 0 2 0
    v 2 0 0
    v 0 0 2
    v 0 -2 0
    v 0 0 -2
    v 0 1 2
    v 1 0 2
    v 0 0 3
    f 1 2 3
    f 1 3 4
    f 3 2 4
    f 2 1 4
    f 1 5 3
    f 1 3 6
    f 3 5 6
    f 5 1 6
    f 4 7 8
    f 4 8 9
    f 8 7 9
    f 7 4 9

    """

  stdout = """
    not a solid: 2 faults
    triangle 1: pinched edge from (0, 0, 0) to (2, 0, 0), shared with triangles 2, 5, 6
    triangle 2: pinched corner at (0, 0, 2), shared with triangle 9

    """

  with_tool(() => {
    expect run_command("", input: input) == CommandResult { exit_code: 1, stdout }
  })
}

test "a Möbius strip has open edges and only one side" with scenarios {
  input = """
    v 0 0 0
    v 1 1 1
    v 2 4 8
    v 3 9 27
    v 4 16 64
    f 1 2 3
    f 2 3 4
    f 3 4 5
    f 4 5 1
    f 5 1 2

    """

  stdout = """
    not a solid: 6 faults
    triangle 1: open edge from (0, 0, 0) to (2, 4, 8)
    triangle 1: its shell has only one side
    triangle 2: open edge from (1, 1, 1) to (3, 9, 27)
    triangle 3: open edge from (2, 4, 8) to (4, 16, 64)
    triangle 4: open edge from (0, 0, 0) to (3, 9, 27)
    triangle 5: open edge from (1, 1, 1) to (4, 16, 64)

    """

  with_tool(() => {
    expect run_command("", input: input) == CommandResult { exit_code: 1, stdout }
  })
}

test "a corner that rests on a face intersects it, and a point has no area" with scenarios {
  input = """
    v 0 0 0
    v 0 6 0
    v 6 0 0
    v 0 0 6
    v 1 1 0
    v 3 0 -3
    v 0 0 -3
    v 0 3 -3
    v 9 9 9
    f 1 2 3
    f 1 3 4
    f 3 2 4
    f 2 1 4
    f 5 6 7
    f 5 7 8
    f 7 6 8
    f 6 5 8
    f 9 9 9

    """

  stdout = """
    not a solid: 2 faults
    triangle 1: intersects triangles 5, 6, 8
    triangle 9: has no area

    """

  with_tool(() => {
    expect run_command("", input: input) == CommandResult { exit_code: 1, stdout }
  })
}

test "a backslash in a name doesn't hide the next line" with scenarios {
  vertices = "v 0 0 0\rv 0 6 0\rv 0.6e+01 0.0 0\rv 0 0 6\r"
  input = "g part \\\r{vertices}f 1 2 3\rf 1 3 4\rf 3 2 4\rf 2 1 4\r"
  stdout = """
    solid: 4 triangles in 1 shell
    shell 1: body, 4 triangles starting at triangle 1, encloses 36
    triangles that faced the wrong way: 0
    volume: 36
    six times the volume: 216
    center of mass: (3/2, 3/2, 3/2), about (1.5, 1.5, 1.5)

    """

  with_tool(() => {
    expect run_command("", input: input) == CommandResult { stdout }
  })
}
