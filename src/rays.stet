// Tells whether a point is inside a closed shell, by counting the triangles that a ray from it
// crosses.
import ./boxes { Bounds, Entry, Tree }
import ./geometry { Point, Sign, Triangle, determinant, normal_x, point, sign_of, turn }
import ./intersections { entries_of, indexes }
import ./overlap { Weights }
import ./surface { only_flips }

part proofs/rays

// The side of an edge that p is on, as it's seen along x. A tie is settled as if p were moved
// toward
// +y by an amount too small to matter, and toward +z by far less than that. So a ray never hits an
// edge or a corner, where it could count twice.
pub spec fn nudged_side(from: Point, to: Point, p: Point) -> Int {
  if normal_x(from, to, p) != 0 { return sign_of(normal_x(from, to, p)) }
  if from.z != to.z { sign_of(from.z - to.z) } else { sign_of(to.y - from.y) }
}

// The ray runs toward +x, from a start that isn't on the triangle.
pub spec fn crosses(start: Point, t: Triangle) -> Bool {
  opaque

  facing = sign_of(normal_x(t.a, t.b, t.c))
  facing != 0
    and sign_of(determinant(t.a, t.b, t.c, start)) == -facing
    and nudged_side(t.a, t.b, start) == facing
    and nudged_side(t.b, t.c, start) == facing
    and nudged_side(t.c, t.a, start) == facing
}

pub spec fn is_crossed_oddly(triangles: [Triangle], start: Point) -> Bool {
  triangles.count(t => crosses(start, t)) % 2 == 1
}

// The second test only leaves out points beyond the shell's low end. The first would too, if the
// shell is closed, but that isn't proved.
pub spec fn surrounds(triangles: [Triangle], p: Point) -> Bool {
  is_crossed_oddly(triangles, p) and any t in triangles { min(t.a.x, min(t.b.x, t.c.x)) <= p.x }
}

// The weights give a point that's level with `start` in y and z, and beyond it in x.
spec fn is_on_ray(w: Weights, t: Triangle, start: Point) -> Bool {
  w.dot(t.a.x, t.b.x, t.c.x) > w.total() * start.x
    and w.dot(t.a.y, t.b.y, t.c.y) == w.total() * start.y
    and w.dot(t.a.z, t.b.z, t.c.z) == w.total() * start.z
}

// A triangle is only crossed if the ray meets it. It always is if the ray passes through its
// inside.
pub proof fn crossings_are_real(start: Point, t: Triangle) {
  claim if crosses(start, t) {
    any w: Weights { w.are_inside() and is_on_ray(w, t, start) }
  }

  claim every w: Weights {
    if w.a > 0 and w.b > 0 and w.c > 0 and is_on_ray(w, t, start) and normal_x(t.a, t.b, t.c) != 0 {
      crosses(start, t)
    }
  }

  if crosses(start, t) { crossing_is_on_ray(start, t) }
  prove every w: Weights {
    if w.a > 0 and w.b > 0 and w.c > 0 and is_on_ray(w, t, start) and normal_x(t.a, t.b, t.c) != 0 {
      crosses(start, t)
    }
  } by {
    piercing_crosses(start, t, w)
  }
}

// It makes no difference which way a shell's triangles face.
pub proof fn facing_is_ignored(turned: [Triangle], triangles: [Triangle], p: Point) {
  require only_flips(turned, triangles)

  claim surrounds(turned, p) == surrounds(triangles, p)

  prove every i, t in triangles { crosses(p, turned[i]) == crosses(p, t) } by {
    flip_keeps_crossing(p, t)
  }
}

// A point is inside a shell if a ray from it crosses the shell an odd number of times.
pub fn is_inside(start: Point, triangles: [Triangle], tree: Tree) -> Bool {
  proved require indexes(tree, triangles)

  claim result == is_crossed_oddly(triangles, start)

  nearby = tree.touching(ray_from(start))
  proof tree_has_crossings(tree, triangles, start, nearby)
  crossings = nearby.count(id => ray_crosses(start, triangles[id]))
  prove crossings == nearby.count(id => crosses_at(start, triangles, id))
  crossings % 2 == 1
}

pub fn ray_from(start: Point) -> Bounds {
  Bounds { low: start, high: point(Int.max_value(), start.y, start.z) }
}

fn ray_crosses(start: Point, triangle: Triangle) -> Bool {
  claim result == crosses(start, triangle)

  Triangle { a, b, c } = triangle
  facing = turn(a, b, c, :x)
  facing != 0
    and triangle.side_of(start) == -facing
    and [(a, b), (b, c), (c, a)].all(((from, to)) => nudged_turn(from, to, start) == facing)
}

fn nudged_turn(from: Point, to: Point, p: Point) -> Sign {
  claim result == nudged_side(from, to, p)

  // An edge that isn't seen end-on always has the ray on one side of it.
  claim (result == 0) == (from.y == to.y and from.z == to.z)

  sign = turn(from, to, p, :x)
  if sign != 0 { return sign }
  if from.z != to.z {
    return if from.z > to.z { 1 } else { -1 }
  }

  if from.y != to.y {
    return if to.y > from.y { 1 } else { -1 }
  }

  0
}
