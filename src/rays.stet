// Tells whether a point is inside a closed shell, by counting the triangles that a ray from it
// crosses. A ray runs toward the positive end of an axis, choosing one with little in its way.
import ./boxes { Bounds, Tree, is_box_of }
import ./geometry {
  Axis, Point, Sign, Triangle, determinant, normal_along, normal_x, point, side, sign_of, turn,
}
import ./intersections { entries_of, indexes }
import ./overlap { Weights }
import ./surface { only_flips }

part proofs/rays

// The side of an edge that p is on, as it's seen along x. A tie is settled as if p were moved
// toward +y by an amount too small to matter, and toward +z by far less than that. So a ray never
// hits an edge or a corner, where it could count twice.
pub spec fn nudged_side(from: Point, to: Point, p: Point) -> Int {
  if normal_x(from, to, p) != 0 { return sign_of(normal_x(from, to, p)) }
  if from.z != to.z { sign_of(from.z - to.z) } else { sign_of(to.y - from.y) }
}

// The ray runs toward +x, from a start that isn't on the triangle.
spec fn crosses_along_x(start: Point, t: Triangle) -> Bool {
  opaque

  facing = sign_of(normal_x(t.a, t.b, t.c))
  facing != 0
    and sign_of(determinant(t.a, t.b, t.c, start)) == -facing
    and nudged_side(t.a, t.b, start) == facing
    and nudged_side(t.b, t.c, start) == facing
    and nudged_side(t.c, t.a, start) == facing
}

pub data Ray { start: Point, axis: Axis }

pub spec fn crosses(ray: Ray, t: Triangle) -> Bool {
  opaque

  crosses_along_x(ray.start.with_first(ray.axis), t.with_first(ray.axis))
}

pub spec fn is_crossed_oddly(triangles: [Triangle], ray: Ray) -> Bool {
  triangles.count(t => crosses(ray, t)) % 2 == 1
}

// All rays from p agree if the shell is closed and p isn't on it, but that isn't proved.
pub spec fn is_shown_inside(p: Point, triangles: [Triangle]) -> Bool {
  opaque

  any axis: Axis { is_crossed_oddly(triangles, Ray { start: p, axis }) }
}

// The ray may start elsewhere, if there's no triangle between.
pub spec fn is_shown_outside(p: Point, triangles: [Triangle]) -> Bool {
  opaque

  any ray: Ray {
    is_open_between(p, ray.start, triangles) and not is_crossed_oddly(triangles, ray)
  }
}

// The points are the same, or no triangle's box touches the one that they span.
spec fn is_open_between(p: Point, q: Point, triangles: [Triangle]) -> Bool {
  p == q or every t in triangles { not Bounds.of(t).touches(Bounds.at(p).joined(Bounds.at(q))) }
}

// The weights give a point that's beyond the start on the ray's axis, and level on the other two.
spec fn is_on_ray(w: Weights, t: Triangle, ray: Ray) -> Bool {
  every axis: Axis {
    ahead =
      w.dot(t.a.along(axis), t.b.along(axis), t.c.along(axis)) - w.total() * ray.start.along(axis)
    if axis == ray.axis { ahead > 0 } else { ahead == 0 }
  }
}

// The ray passes through the inside of the triangle, and not along it.
spec fn pierces_at(w: Weights, t: Triangle, ray: Ray) -> Bool {
  w.a > 0
    and w.b > 0
    and w.c > 0
    and is_on_ray(w, t, ray)
    and normal_along(t.a, t.b, t.c, ray.axis) != 0
}

// A triangle is only crossed if the ray meets it. It always is if the ray pierces it.
pub proof fn crossings_are_real(ray: Ray, t: Triangle) {
  claim if crosses(ray, t) {
    any w: Weights { w.are_inside() and is_on_ray(w, t, ray) }
  }

  claim every w: Weights {
    if pierces_at(w, t, ray) { crosses(ray, t) }
  }

  if crosses(ray, t) { crossing_is_on_ray(ray, t) }
  prove every w: Weights {
    if pierces_at(w, t, ray) { crosses(ray, t) }
  } by {
    piercing_crosses(ray, t, w)
  }
}

// It makes no difference which way a shell's triangles face.
pub proof fn facing_is_ignored(turned: [Triangle], triangles: [Triangle], p: Point) {
  require only_flips(turned, triangles)

  claim is_shown_inside(p, turned) == is_shown_inside(p, triangles)
  claim is_shown_outside(p, turned) == is_shown_outside(p, triangles)

  prove every ray: Ray {
    is_crossed_oddly(turned, ray) == is_crossed_oddly(triangles, ray)
      and is_open_between(p, ray.start, turned) == is_open_between(p, ray.start, triangles)
  } by {
    flips_keep_crossings(turned, triangles, ray)
  }
}

// A closed shell's triangles, in a tree that rays can search.
pub type Walls { pub readonly triangles: [Triangle], pub readonly bounds: Bounds, tree: Tree }
  claim is_box_of(@bounds, @triangles) and indexes(@tree, @triangles)

pub fn Walls.new(triangles: [Triangle], bounds: Bounds) -> Walls {
  proved require is_box_of(bounds, triangles)

  claim result.triangles == triangles

  Walls { triangles, bounds, tree: intersections.tree_of(triangles) }
}

// A point is inside a shell if a ray from it crosses the shell an odd number of times.
pub fn Walls.surround(self, p: Point) -> Bool {
  claim if result { is_shown_inside(p, @triangles) } else { is_shown_outside(p, @triangles) }

  crosses_oddly(clearest_ray(p, @tree), @triangles, @tree)
}

pub type Location = outside | inside | near_wall

// A box that no triangle comes near is all on one side, so one ray tells which.
pub fn Walls.locate(self, box: Bounds) -> Location {
  claim if result == :outside {
    every p: Point {
      if box.covers(Bounds.at(p)) { is_shown_outside(p, @triangles) }
    }
  }

  proof box_has_inside(@triangles, @bounds)
  if not box.touches(@bounds) { return :outside }
  if @tree.count_touching(box, limit: 1) > 0 { return :near_wall }
  if crosses_oddly(clearest_ray(box.low, @tree), @triangles, @tree) { :inside } else { :outside }
}

// A ray that has little in its way tries fewer boxes than this, even among a million.
const few_boxes = 256

// Doubles a limit until some ray's search is within it, so the others are never followed far.
fn clearest_ray(start: Point, tree: Tree) -> Ray {
  claim result.start == start

  var limit = few_boxes
  loop {
    for axis in Axis.all {
      ray = Ray { start, axis }
      if tree.boxes_tried(ray.bounds(), limit) < limit { return ray }
    }

    limit *= 2
  }
}

fn crosses_oddly(ray: Ray, triangles: [Triangle], tree: Tree) -> Bool {
  proved require indexes(tree, triangles)

  claim result == is_crossed_oddly(triangles, ray)

  nearby = tree.touching(ray.bounds())
  proof tree_has_crossings(tree, triangles, ray, nearby)
  crossings = nearby.count(id => ray_crosses(ray, triangles[id]))
  prove crossings == nearby.count(id => crosses_at(ray, triangles, id))
  crossings % 2 == 1
}

pub fn Ray.bounds(self) -> Bounds {
  far = Int.max_value()
  end = match @axis {
    :x => Point { ..@start, x: far }
    :y => Point { ..@start, y: far }
    :z => Point { ..@start, z: far }
  }

  Bounds { low: @start, high: end }
}

fn ray_crosses(ray: Ray, triangle: Triangle) -> Bool {
  claim result == crosses(ray, triangle)

  start = ray.start.with_first(ray.axis)
  Triangle { a, b, c } = triangle.with_first(ray.axis)
  facing = turn(a, b, c, :x)
  facing != 0
    and side(a, b, c, start) == -facing
    and [(a, b), (b, c), (c, a)].all(((from, to)) => nudged_turn(from, to, start) == facing)
}

fn nudged_turn(from: Point, to: Point, p: Point) -> Sign {
  claim result == nudged_side(from, to, p)

  // An edge that isn't seen end-on always has the ray on one side of it.
  claim (result == 0) == (from.y == to.y and from.z == to.z)

  sign = turn(from, to, p, :x)
  if sign != 0 { return sign }
  if from.z != to.z {
    return if from.z > to.z { 1 } else { -1 }
  }

  if from.y != to.y {
    return if to.y > from.y { 1 } else { -1 }
  }

  0
}
