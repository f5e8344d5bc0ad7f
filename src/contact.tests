import random
import ./clipping
import ./geometry { point }

const floor = Triangle { a: point(0, 0, 0), b: point(8, 0, 0), c: point(0, 8, 0) }

fn meets_floor(a: Point, b: Point, c: Point) -> Bool { intersect(floor, Triangle { a, b, c }) }

test "piercing, touching and overlapping all count" {
  expect meets_floor(point(1, 1, -1), point(2, 1, 1), point(1, 2, 1))  // It pierces.
  expect meets_floor(point(1, 1, 0), point(2, 1, 1), point(1, 2, 1))  // Its corner rests there.
  expect meets_floor(point(1, 1, 0), point(2, 1, 0), point(1, 2, 0))  // It lies inside.
  expect meets_floor(floor.a, point(4, 0, 0), point(0, 0, 5))  // It runs along half an edge.
  expect meets_floor(floor.a, point(2, 2, -1), point(2, 2, 1))  // It cuts in from a shared corner.
  expect meets_floor(floor.a, floor.b, point(9, 1, 0))  // It's folded flat.
  expect intersect(floor, floor.flipped())
}

test "neighbors and near misses don't count" {
  expect not meets_floor(floor.a, floor.b, point(4, -4, 0))
  expect not meets_floor(floor.a, floor.b, point(4, Int.max_value(), 1))  // It's almost folded.
  expect not meets_floor(floor.a, point(-8, 0, 0), point(0, -8, 0))
  expect not meets_floor(point(1, 1, 1), point(2, 1, 1), point(1, 2, 1))
  expect not meets_floor(point(5, 4, 0), point(4, 5, 0), point(9, 9, 0))
}

fn random_triangle(edit rng: random.Rng, width: Int, height: Int) -> Triangle {
  corners = List.filled_by(3, _ => point(rng.below(width), rng.below(width), rng.below(height)))
  Triangle { a: corners[0], b: corners[1], c: corners[2] }
}

// Shears and stretches space, which changes no contact. It also puts z on another axis.
fn distorted(p: Point, scale: Int) -> Point {
  point(p.z * scale, (p.x - p.z) * scale, -p.y * scale)
}

fn Triangle.distorted(self, scale: Int) -> Triangle {
  Triangle { a: distorted(@a, scale), b: distorted(@b, scale), c: distorted(@c, scale) }
}

// On such small grids, most pairs share a corner, a line or a plane.
test "agrees with clipping one triangle to the other" {
  (width, height) = each((2, 2), (3, 3), (3, 1), (6, 1), (4, 2), (7, 7))
  var rng = random.new(width * 10 + height), hits = 0, misses = 0
  for _ in 0..10_000 {
    first = random_triangle(edit rng, width, height)
    second = random_triangle(edit rng, width, height)
    expect first.has_area() == clipping.has_area(first)
    if not (first.has_area() and second.has_area()) { continue }

    expected = clipping.intersect(first, second)
    expect intersect(first, second) == expected
    expect intersect(second.flipped(), first) == expected
    scale = if rng.chance(0.1) { 1 << 60 } else { 1 << 37 }
    expect intersect(first.distorted(scale), second.distorted(scale)) == expected
    if expected { hits += 1 } else { misses += 1 }
  }

  expect hits > 500 and misses > 500
}
