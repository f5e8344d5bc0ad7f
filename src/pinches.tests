import ./edges { collect }
import ./geometry { Triangle, point }
import ./mesh { weld }
import ./shapes { origin }

fn faults_of(triangles: [Triangle]) -> List<Fault> {
  mesh = weld(triangles)
  find_faults(mesh, collect(mesh))
}

test "two bodies on one corner pinch it" {
  expect faults_of(shapes.wedge(origin, 1) + shapes.wedge(origin, -1))
    == [Fault { triangle: 0, problem: :pinched_corner(origin, [4]) }]
}

test "one shell can pinch itself" {
  // Each end of a tube is closed by a funnel, and the two funnels meet in the middle.
  rim = [(3, 0), (-3, 3), (0, -3)]
  var triangles = List<Triangle>()
  for i, (x, y) in rim {
    (next_x, next_y) = rim[(i + 1) % 3]
    (a, b) = (point(x, y, -1), point(next_x, next_y, -1))
    (c, d) = (point(x, y, 1), point(next_x, next_y, 1))
    for (p, q, r) in [(a, b, d), (a, d, c), (b, a, origin), (c, d, origin)] {
      triangles.push(Triangle { a: p, b: q, c: r })
    }
  }

  expect faults_of(triangles) == [Fault { triangle: 2, problem: :pinched_corner(origin, [3]) }]
}

test "a hole, a pinched edge and a repeated corner aren't pinched corners" {
  expect faults_of(shapes.cube(0, 1)) == []
  expect faults_of(shapes.cube(0, 1)[1..]) == []
  expect faults_of(shapes.cube(0, 1) + shapes.box(point(1, 1, 0), point(2, 2, 1))) == []
  expect faults_of(shapes.cube(0, 1) + [Triangle { a: origin, b: origin, c: origin }]) == []
}
