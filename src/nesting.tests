import ./geometry { point }
import ./mass
import ./shapes

fn places_of(shells: [List<Triangle>]) -> List<Place> {
  arrange(shells.map(triangles => Enclosure {
    triangles,
    six_volume: mass.measure(triangles).six_volume,
  }))
}

const outermost = Place { parent: none, is_cavity: false }

test "bodies and cavities alternate, in whatever order they're given" {
  shells = [
    shapes.cube(2, 7),
    shapes.cube(0, 9),
    shapes.cube(20, 21),
    shapes.cube(3, 4),
    shapes.cube(1, 8),
  ]
  expect places_of(shells) == [
    Place { parent: 4, is_cavity: false },
    outermost,
    outermost,
    Place { parent: 0, is_cavity: true },
    Place { parent: 1, is_cavity: true },
  ]
}

test "a shell that's only inside another's bounds isn't a cavity" {
  expect places_of([shapes.wedge(point(0, 0, 0), 10), shapes.cube(7, 8)]) == [outermost, outermost]
}
