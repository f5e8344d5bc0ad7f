import ./audit { examine }
import ./geometry { Triangle, point }
import ./helpers { grid_of, text_of }
import ./reading { Parsed }
import ./shapes { origin }

const dot = Triangle { a: origin, b: origin, c: origin }

fn lines_for(triangles: [Triangle], grid: Grid? = none, moved_count: Int = 0) -> List<Text> {
  model = Model(Parsed { triangles, moved_count }, grid)
  text = text_of(add => write(examine(model.triangles), model, add))
  text.lines().map(line => "{line}")
}

test "a solid's report has its shells, volume and center" {
  expect lines_for(shapes.cube(0, 6) + shapes.wedge(point(1, 1, 1), 1)) == [
    "solid: 16 triangles in 2 shells",
    "shell 1: body, 12 triangles starting at triangle 1, encloses 216",
    "shell 2: cavity in shell 1, 4 triangles starting at triangle 13, encloses 1/6",
    "triangles that faced the wrong way: 4",
    "volume: 1295/6, about 215.833333",
    "six times the volume: 1295",
    "center of mass: (2221/740, 2221/740, 2221/740), about (3.001351, 3.001351, 3.001351)",
  ]
}

test "whole numbers aren't repeated as decimals" {
  expect lines_for(shapes.box(point(-4, 0, -1), point(0, 2, 1)))[3..]
    == ["volume: 16", "six times the volume: 96", "center of mass: (-2, 1, 0)"]
}

test "faults are listed by triangle, with no volume" {
  wedge = shapes.wedge(origin, 1)
  expect lines_for(wedge + shapes.wedge(origin, -1)[..3] + [dot, wedge[2]]) == [
    "not a solid: 9 faults",
    "triangle 1: pinched edge from (0, 1, 0) to (1, 0, 0), shared with triangles 3, 9",
    "triangle 1: pinched corner at (0, 0, 0), shared with triangle 5",
    "triangle 2: pinched edge from (1, 0, 0) to (0, 0, 1), shared with triangles 3, 9",
    "triangle 3: pinched edge from (0, 1, 0) to (0, 0, 1), shared with triangles 4, 9",
    "triangle 3: intersects triangle 9",
    "triangle 5: open edge from (0, 0, 0) to (0, -1, 0)",
    "triangle 6: open edge from (0, 0, 0) to (0, 0, -1)",
    "triangle 7: open edge from (0, -1, 0) to (0, 0, -1)",
    "triangle 8: has no area",
  ]
}

expect lines_for([]) == ["not a solid: there are no triangles"]

expect describe(Fault { triangle: 0, problem: :one_sided }, Model(Parsed {}, none))
  == "its shell has only one side"

test "a center is shown in decimals too if any part of it isn't whole" {
  expect lines_for(shapes.box(origin, point(2, 3, 8))).last()
    == "center of mass: (1, 3/2, 4), about (1, 1.5, 4)"
}

test "an island is named as a body in its cavity" {
  expect lines_for(shapes.cube(2, 3) + shapes.cube(0, 5) + shapes.cube(1, 4))[1..4] == [
    "shell 1: body in shell 3, 12 triangles starting at triangle 1, encloses 1",
    "shell 2: body, 12 triangles starting at triangle 13, encloses 125",
    "shell 3: cavity in shell 2, 12 triangles starting at triangle 25, encloses 27",
  ]
}

test "a grid always gets the second line" {
  expect lines_for([], grid_of("5"))
    == ["not a solid: there are no triangles", "grid 5: 0 triangles moved, 0 dropped"]
  expect lines_for([dot], grid_of("5"), moved_count: 1) == [
    "not a solid: 1 fault",
    "grid 5: 1 triangle moved, 0 dropped",
    "triangle 1: vanishes on this grid",
  ]

  expect lines_for(List.filled(1000, dot) + shapes.cube(0, 1), grid_of("5"), moved_count: 1004)[..3]
    == [
      "solid: 12 triangles in 1 shell",
      "grid 5: 1,004 triangles moved, 1,000 dropped",
      "shell 1: body, 12 triangles starting at triangle 1001, encloses 125",
    ]
}

test "faults on a grid have the file's numbers and units" {
  wedge = shapes.wedge(origin, 1)
  pin = Triangle { ..dot, c: point(9, 9, 9) }
  in_line = Triangle { a: point(5, 0, 0), b: point(6, 0, 0), c: point(7, 0, 0) }
  triangles = [dot] + wedge + shapes.wedge(origin, -1) + [pin, dot, wedge[2], in_line]
  expect lines_for(triangles, grid_of("0.5")) == [
    "not a solid: 10 faults",
    "grid 0.5: 0 triangles moved, 2 dropped",
    "triangle 2: pinched edge from (0, 0.5, 0) to (0.5, 0, 0), shared with triangles 4, 12",
    "triangle 2: pinched corner at (0, 0, 0), shared with triangle 6",
    "triangle 3: pinched edge from (0.5, 0, 0) to (0, 0, 0.5), shared with triangles 4, 12",
    "triangle 4: pinched edge from (0, 0.5, 0) to (0, 0, 0.5), shared with triangles 5, 12",
    "triangle 4: intersects triangle 12",
    "triangle 10: vanishes on this grid",
    "triangle 13: has no area",
    "triangle 13: open edge from (2.5, 0, 0) to (3, 0, 0)",
    "triangle 13: open edge from (3, 0, 0) to (3.5, 0, 0)",
    "triangle 13: open edge from (2.5, 0, 0) to (3.5, 0, 0)",
  ]
}
