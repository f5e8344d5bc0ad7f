// Models for other tests to use. The closed ones face outward.
import random
import ./geometry { Point, Triangle, point }

pub const origin = point(0, 0, 0)

pub fn tetrahedron(a: Point, b: Point, c: Point, d: Point) -> List<Triangle> {
  [(a, c, b), (a, b, d), (b, c, d), (c, a, d)].map(((p, q, r)) => Triangle { a: p, b: q, c: r })
}

// The tetrahedron with a right-angled corner at `at`. It faces inward if the size is negative.
pub fn wedge(at: Point, size: Int) -> List<Triangle> {
  Point { x, y, z } = at
  tetrahedron(at, point(x + size, y, z), point(x, y + size, z), point(x, y, z + size))
}

// Has two triangles for each side, in the order -x, +x, -y, +y, -z, +z.
pub fn box(low: Point, high: Point) -> List<Triangle> {
  corners = List.filled_by(
    8,
    bits => point(
      if (bits & 1) == 0 { low.x } else { high.x },
      if (bits & 2) == 0 { low.y } else { high.y },
      if (bits & 4) == 0 { low.z } else { high.z },
    ),
  )
  sides = [(0, 4, 6, 2), (1, 3, 7, 5), (0, 1, 5, 4), (2, 6, 7, 3), (0, 2, 3, 1), (4, 5, 7, 6)]
  var triangles = List<Triangle>()
  for (a, b, c, d) in sides {
    triangles.push(Triangle { a: corners[a], b: corners[b], c: corners[c] })
    triangles.push(Triangle { a: corners[a], b: corners[c], c: corners[d] })
  }

  triangles
}

pub fn cube(low: Int, high: Int) -> List<Triangle> {
  box(point(low, low, low), point(high, high, high))
}

// Starts each triangle at a random corner, and turns about half of them over.
pub fn scrambled(triangles: [Triangle], edit rng: random.Rng) -> List<Triangle> {
  triangles.map(triangle => {
    var corners = [triangle.a, triangle.b, triangle.c]
    rng.shuffle(edit corners)
    Triangle { a: corners[0], b: corners[1], c: corners[2] }
  })
}
