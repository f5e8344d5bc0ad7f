// What it means for triangles to intersect. This is only for claims, and shares no code with the
// tests that the program makes.
import ./geometry { Point, Triangle }

// A weight for each corner of a triangle. Their weighted mean is a point in the triangle's plane,
// which is in the triangle if none is negative. Weights have no limit, so they reach every point
// whose coordinates are fractions.
pub spec data Weights { a: Int, b: Int, c: Int }

pub spec fn Weights.total(self) -> Int { @a + @b + @c }
pub spec fn Weights.times(self, k: Int) -> Weights { Weights { a: k * @a, b: k * @b, c: k * @c } }
pub spec fn Weights.dot(self, a: Int, b: Int, c: Int) -> Int { @a * a + @b * b + @c * c }
pub spec fn Weights.are_inside(self) -> Bool { @a >= 0 and @b >= 0 and @c >= 0 and @total() > 0 }

// The weights u on the corners of s give the same point as the weights v on those of t.
pub spec fn balance(s: Triangle, u: Weights, t: Triangle, v: Weights) -> Bool {
  u.total() == v.total()
    and u.dot(s.a.x, s.b.x, s.c.x) == v.dot(t.a.x, t.b.x, t.c.x)
    and u.dot(s.a.y, s.b.y, s.c.y) == v.dot(t.a.y, t.b.y, t.c.y)
    and u.dot(s.a.z, s.b.z, s.c.z) == v.dot(t.a.z, t.b.z, t.c.z)
}

// One point, as weights on the corners of each of two triangles.
pub spec data Meeting { u: Weights, v: Weights }

pub spec fn Meeting.is_in(self, s: Triangle, t: Triangle) -> Bool {
  @u.are_inside() and @v.are_inside() and balance(s, @u, t, @v)
}

pub spec fn meet(s: Triangle, t: Triangle) -> Bool {
  any m: Meeting { m.is_in(s, t) }
}

pub spec fn is_corner(p: Point, t: Triangle) -> Bool { p == t.a or p == t.b or p == t.c }

// The point isn't on a corner or an edge that s shares with t, since another corner has weight.
pub spec fn Weights.leave_shared_part(self, s: Triangle, t: Triangle) -> Bool {
  (@a > 0 and not is_corner(s.a, t))
    or (@b > 0 and not is_corner(s.b, t))
    or (@c > 0 and not is_corner(s.c, t))
}

pub spec fn Meeting.is_elsewhere(self, s: Triangle, t: Triangle) -> Bool {
  @is_in(s, t) and (@u.leave_shared_part(s, t) or @v.leave_shared_part(t, s))
}

// The triangles have a point in common, other than the corners or the edge that they share.
pub spec fn meet_elsewhere(s: Triangle, t: Triangle) -> Bool {
  opaque

  any m: Meeting { m.is_elsewhere(s, t) }
}

// A triangle and its copy have their whole inside in common.
pub spec fn are_intersecting(s: Triangle, t: Triangle) -> Bool {
  meet_elsewhere(s, t) or (is_corner(s.a, t) and is_corner(s.b, t) and is_corner(s.c, t))
}

pub spec fn segment(p: Point, q: Point) -> Triangle { Triangle { a: p, b: q, c: q } }

// Both triangles have the edge from p to q, and every point that they have in common is on it.
pub spec fn merely_share_edge(s: Triangle, t: Triangle, p: Point, q: Point) -> Bool {
  p != q
    and is_corner(p, s)
    and is_corner(q, s)
    and is_corner(p, t)
    and is_corner(q, t)
    and every m: Meeting {
      if m.is_in(s, t) {
        any w: Weights { w.are_inside() and balance(s, m.u, segment(p, q), w) }
      }
    }
}

// Triangles without area are left out, since they're faults already.
pub spec fn collide(s: Triangle, t: Triangle) -> Bool {
  opaque

  s.spans_plane() and t.spans_plane() and are_intersecting(s, t)
}

// `others` has the triangles after i that it intersects, and no other numbers.
pub spec fn are_later_collisions(others: [Int], triangles: [Triangle], i: Int) -> Bool {
  0 <= i < triangles.size and every j: Int {
    others.has(j) == (i < j < triangles.size and collide(triangles[i], triangles[j]))
  }
}
