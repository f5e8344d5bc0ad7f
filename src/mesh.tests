import ./geometry { point }
import ./shapes

test "identical points are joined, and no others" {
  expect weld(shapes.cube(0, 1)).points.size == 8
  expect weld(shapes.cube(0, 1) + shapes.cube(1, 2)).points.size == 15
  expect weld(shapes.cube(0, 1) + shapes.cube(2, 3)).points.size == 16
}

test "points are numbered in the order that they appear" {
  mesh = weld(shapes.wedge(point(0, 0, 0), 1)[..2])
  expect mesh.points == [point(0, 0, 0), point(0, 1, 0), point(1, 0, 0), point(0, 0, 1)]
  expect mesh.faces == [Face { a: 0, b: 1, c: 2 }, Face { a: 0, b: 2, c: 3 }]
}
