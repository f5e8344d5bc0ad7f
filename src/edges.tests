import ./geometry { Triangle, point }
import ./mesh { weld }
import ./shapes { origin }

fn faults_of(triangles: [Triangle]) -> List<Fault> {
  mesh = weld(triangles)
  find_faults(mesh, collect(mesh))
}

test "a missing triangle leaves an open edge on each of its neighbors" {
  (x, y, z) = (point(1, 0, 0), point(0, 1, 0), point(0, 0, 1))
  expect faults_of(shapes.wedge(origin, 1)) == []
  expect faults_of(shapes.wedge(origin, 1)[..3]) == [
    Fault { triangle: 0, problem: :open_edge(origin, y) },
    Fault { triangle: 1, problem: :open_edge(origin, z) },
    Fault { triangle: 2, problem: :open_edge(y, z) },
  ]
}

test "two bodies on one edge pinch it" {
  x = point(1, 0, 0)
  bodies = shapes.wedge(origin, 1) + shapes.tetrahedron(origin, x, point(0, -1, 0), point(0, 0, -1))
  expect faults_of(bodies) == [Fault { triangle: 0, problem: :pinched_edge(origin, x, [1, 4, 5]) }]
}

test "a triangle with a repeated corner doesn't pinch the edge that it lies on" {
  needle = Triangle { a: origin, b: origin, c: point(1, 0, 0) }
  expect faults_of(shapes.wedge(origin, 1) + [needle]) == []
}
