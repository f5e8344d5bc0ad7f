import random
import ./shapes { origin }

test "the front is the side from which the corners run counterclockwise" {
  size = each(1, max_near, max_near + 1, Int.max_value())
  floor = Triangle { a: origin, b: point(size, 0, 0), c: point(0, size, 0) }
  expect floor.side_of(point(0, 0, 1)) == 1
  expect floor.side_of(point(0, 0, -1)) == -1
  expect floor.side_of(point(-size, size, 0)) == 0
  expect floor.flipped().side_of(point(0, 0, 1)) == -1
  expect turn(floor.a, floor.b, floor.c, :z) == 1
  expect turn(floor.a, floor.b, floor.c, :x) == 0
}

test "the largest determinants don't overflow" {
  far = each(max_near / 2, max_near / 2 + 1, Int.max_value())
  slope = Triangle {
    a: point(far, -far, -far),
    b: point(-far, far, -far),
    c: point(-far, -far, far),
  }

  expect slope.side_of(point(far, far, far)) == 1
  expect slope.side_of(point(0, 0, -far)) == 0
  expect slope.side_of(point(0, -1, -far)) == -1
}

test "a sliver has area, however long it is" {
  far = each(2, max_near, Int.max_value())
  expect Triangle { a: origin, b: point(far, far - 1, 0), c: point(far - 1, far - 2, 0) }.has_area()
  expect not Triangle { a: origin, b: point(1, 1, 1), c: point(far, far, far) }.has_area()
  expect not Triangle { a: origin, b: origin, c: point(far, 0, 0) }.has_area()
}

test "swapping two points changes the side" (a: Point, b: Point, c: Point, d: Point) {
  expect side(a, b, c, d) == -side(d, b, c, a)
}

test "the quick tests agree with big numbers, out to the ends of the range" (seed: Int) {
  var rng = random.new(seed)
  gaps = [0, 1, -1, max_near, -max_near, max_near + 1, -max_near - 1]
  starts = [0, Int.min_value() + max_near + 1, Int.max_value() - max_near - 1]
  a = point(starts[rng.below(3)], starts[rng.below(3)], starts[rng.below(3)])
  kinds = each(5, 7)
  others = List.filled_by(
    3,
    _ => point(
      a.x + gaps[rng.below(kinds)],
      a.y + gaps[rng.below(kinds)],
      a.z + gaps[rng.below(kinds)],
    ),
  )
  edges = others.map(p => p.widened().minus(a.widened()))
  normal = edges[0].cross(edges[1])
  expect Triangle { a, b: others[0], c: others[1] }.normal() == normal
  expect turn(a, others[0], others[1], :y) == normal.y.sign()
  expect side(a, others[0], others[1], others[2]) == normal.dot(edges[2]).sign()
}
