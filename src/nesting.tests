import ./mass
import ./shapes

fn places_of(shells: [List<Triangle>]) -> List<Place> {
  arrange(shells.map(triangles => Enclosure {
    triangles,
    six_volume: mass.measure(triangles).six_volume,
  }))
}

const outermost = Place { parent: none, is_cavity: false }

test "bodies and cavities alternate, in whatever order they're given" {
  shells = [
    shapes.cube(2, 7),
    shapes.cube(0, 9),
    shapes.cube(20, 21),
    shapes.cube(3, 4),
    shapes.cube(1, 8),
  ]
  expect places_of(shells) == [
    Place { parent: 4, is_cavity: false },
    outermost,
    outermost,
    Place { parent: 0, is_cavity: true },
    Place { parent: 1, is_cavity: true },
  ]
}

test "a shell that's only inside another's bounds isn't a cavity" {
  expect places_of([shapes.wedge(point(0, 0, 0), 10), shapes.cube(7, 8)]) == [outermost, outermost]
}

// Many of these rays run through a corner or an edge, or along a face.
test "every grid point is placed rightly against an octahedron and a cube" {
  var octahedron = List<Triangle>()
  for x in [-3, 3] {
    for y in [-3, 3] {
      for z in [-3, 3] {
        octahedron.push(Triangle { a: point(x, 0, 0), b: point(0, y, 0), c: point(0, 0, z) })
      }
    }
  }

  cube = shapes.cube(-3, 3)
  p = point(each(-4..=4), each(-4..=4), each(-4..=4))
  sum = p.x.abs() + p.y.abs() + p.z.abs()
  most = max(p.x.abs(), max(p.y.abs(), p.z.abs()))
  if sum != 3 {
    expect is_inside(p, octahedron, intersections.tree_of(octahedron)) == (sum < 3)
  }

  if most != 3 {
    expect is_inside(p, cube, intersections.tree_of(cube)) == (most < 3)
  }
}
