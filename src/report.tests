import ./audit { examine }
import ./geometry { Triangle, point }
import ./shapes

const origin = point(0, 0, 0)

fn lines_for(triangles: [Triangle]) -> List<Text> {
  var bytes = List<u8>()
  write(examine(triangles), piece => bytes.extend(piece))
  text = bytes.into_text() else panic("a report is text")
  text.lines().map(line => "{line}")
}

test "a solid's report has its shells, volume and center" {
  expect lines_for(shapes.cube(0, 6) + shapes.wedge(point(1, 1, 1), 1)) == [
    "solid: 16 triangles in 2 shells",
    "shell 1: body, 12 triangles starting at triangle 1, encloses 216",
    "shell 2: cavity in shell 1, 4 triangles starting at triangle 13, encloses 1/6",
    "triangles that faced the wrong way: 4",
    "volume: 1295/6, about 215.833333",
    "six times the volume: 1295",
    "center of mass: (2221/740, 2221/740, 2221/740), about (3.001351, 3.001351, 3.001351)",
  ]
}

test "whole numbers aren't repeated as decimals" {
  expect lines_for(shapes.box(point(-4, 0, -1), point(0, 2, 1)))[3..]
    == ["volume: 16", "six times the volume: 96", "center of mass: (-2, 1, 0)"]
}

test "faults are listed by triangle, with no volume" {
  wedge = shapes.wedge(origin, 1)
  dot = Triangle { a: origin, b: origin, c: origin }
  expect lines_for(wedge + shapes.wedge(origin, -1)[..3] + [dot, wedge[2]]) == [
    "not a solid: 9 faults",
    "triangle 1: pinched edge from (0, 1, 0) to (1, 0, 0), shared with triangles 3, 9",
    "triangle 1: pinched corner at (0, 0, 0), shared with triangle 5",
    "triangle 2: pinched edge from (1, 0, 0) to (0, 0, 1), shared with triangles 3, 9",
    "triangle 3: pinched edge from (0, 1, 0) to (0, 0, 1), shared with triangles 4, 9",
    "triangle 3: intersects triangle 9",
    "triangle 5: open edge from (0, 0, 0) to (0, -1, 0)",
    "triangle 6: open edge from (0, 0, 0) to (0, 0, -1)",
    "triangle 7: open edge from (0, -1, 0) to (0, 0, -1)",
    "triangle 8: has no area",
  ]
}

expect lines_for([]) == ["not a solid: there are no triangles"]
expect describe(:one_sided) == "its shell has only one side"

test "a center is shown in decimals too if any part of it isn't whole" {
  expect lines_for(shapes.box(origin, point(2, 3, 8))).last()
    == "center of mass: (1, 3/2, 4), about (1, 1.5, 4)"
}

test "an island is named as a body in its cavity" {
  expect lines_for(shapes.cube(2, 3) + shapes.cube(0, 5) + shapes.cube(1, 4))[1..4] == [
    "shell 1: body in shell 3, 12 triangles starting at triangle 1, encloses 1",
    "shell 2: body, 12 triangles starting at triangle 13, encloses 125",
    "shell 3: cavity in shell 2, 12 triangles starting at triangle 25, encloses 27",
  ]
}
