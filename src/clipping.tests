// A slow model of intersection, for small coordinates. It shares no code with the program: it works
// out the polygon that two triangles have in common, by clipping one to the other in fractions.
import ./geometry { Point, Triangle }

type Vector = [i128; 3]

// The point at position / weight, where the weight is positive.
data Spot { position: Vector, weight: i128 }

fn vector(p: Point) -> Vector { [i128(p.x), i128(p.y), i128(p.z)] }
fn scaled(u: Vector, k: i128) -> Vector { [u[0] * k, u[1] * k, u[2] * k] }
fn minus(u: Vector, v: Vector) -> Vector { [u[0] - v[0], u[1] - v[1], u[2] - v[2]] }
fn dot(u: Vector, v: Vector) -> i128 { u[0] * v[0] + u[1] * v[1] + u[2] * v[2] }
fn is_zero(u: Vector) -> Bool { u[0] == 0 and u[1] == 0 and u[2] == 0 }

fn cross(u: Vector, v: Vector) -> Vector {
  [u[1] * v[2] - u[2] * v[1], u[2] * v[0] - u[0] * v[2], u[0] * v[1] - u[1] * v[0]]
}

fn gcd(a: i128, b: i128) -> i128 {
  if b == 0 { a.abs() } else { gcd(b, a % b) }
}

fn reduced(u: Vector, weight: i128) -> Spot {
  k = gcd(gcd(u[0], u[1]), gcd(u[2], weight)) * weight.sign()
  Spot { position: [u[0] / k, u[1] / k, u[2] / k], weight: weight / k }
}

fn Spot.offset(self, from: Vector) -> Vector { minus(@position, scaled(from, @weight)) }

// Keeps the part of a polygon that's on the plane through `from`, or on its `inward` side.
fn clipped(polygon: [Spot], from: Vector, inward: Vector) -> List<Spot> {
  var kept = List<Spot>()
  for i, here in polygon {
    next = polygon[(i + 1) % polygon.size]
    here_height = dot(here.offset(from), inward)
    next_height = dot(next.offset(from), inward)
    if here_height >= 0 { kept.push(here) }
    if here_height.sign() * next_height.sign() < 0 {
      position = minus(scaled(next.position, here_height), scaled(here.position, next_height))
      kept.push(reduced(position, next.weight * here_height - here.weight * next_height))
    }
  }

  kept
}

fn normal(t: Triangle) -> Vector {
  cross(minus(vector(t.b), vector(t.a)), minus(vector(t.c), vector(t.a)))
}

pub fn has_area(triangle: Triangle) -> Bool { not is_zero(normal(triangle)) }

pub fn intersect(first: Triangle, second: Triangle) -> Bool {
  up = normal(second)
  var common = [first.a, first.b, first.c].map(p => Spot { position: vector(p), weight: 1 })
  common = clipped(common, vector(second.a), up)
  common = clipped(common, vector(second.a), scaled(up, -1))
  for (from, to) in [(second.a, second.b), (second.b, second.c), (second.c, second.a)] {
    common = clipped(common, vector(from), cross(up, minus(vector(to), vector(from))))
  }

  shared = [first.a, first.b, first.c].filter(p => [second.a, second.b, second.c].has(p))
  match shared[..] {
    [] => not common.is_empty()
    [p] => common.any(spot => not is_zero(spot.offset(vector(p))))
    [p, q] =>
      common.any(spot => not is_zero(cross(spot.offset(vector(p)), minus(vector(q), vector(p)))))
    else => true
  }
}
