import ./shapes

// Many of these rays run through a corner or an edge, or along a face.
test "every grid point is placed rightly against an octahedron and a cube" {
  var octahedron = List<Triangle>()
  for x in [-3, 3] {
    for y in [-3, 3] {
      for z in [-3, 3] {
        octahedron.push(Triangle { a: point(x, 0, 0), b: point(0, y, 0), c: point(0, 0, z) })
      }
    }
  }

  cube = shapes.cube(-3, 3)
  p = point(each(-4..=4), each(-4..=4), each(-4..=4))
  sum = p.x.abs() + p.y.abs() + p.z.abs()
  most = max(p.x.abs(), max(p.y.abs(), p.z.abs()))
  if sum != 3 {
    expect is_inside(p, octahedron, intersections.tree_of(octahedron)) == (sum < 3)
  }

  if most != 3 {
    expect is_inside(p, cube, intersections.tree_of(cube)) == (most < 3)
  }
}
