// Decides exactly whether two triangles intersect. Segments and triangles include their borders.
import ./geometry {
  Axis, Point, Sign, Triangle, determinant, normal_along, normal_x, normal_y, normal_z, side,
  sign_of, turn,
}
import ./overlap {
  Meeting, Weights, are_intersecting, balance, is_corner, meet, meet_elsewhere, merely_share_edge,
  segment,
}

part proofs/borders, proofs/contact, proofs/folds, proofs/planes, proofs/segments, proofs/weights

// Whether the triangles have a point in common, other than the corners or the edge that they share.
pub fn intersect(first: Triangle, second: Triangle) -> Bool {
  require first.has_area() and second.has_area()

  claim result == are_intersecting(first, second)

  proof {
    strangers_share_nothing(first, second)
    folds_decide(first, second, first.a, first.b, first.c)
    folds_decide(first, second, first.b, first.c, first.a)
    folds_decide(first, second, first.c, first.a, first.b)
  }

  match (second.has_corner(first.a), second.has_corner(first.b), second.has_corner(first.c)) {
    (false, false, false) => strangers_meet(first, second)
    (true, false, false) => meet_beyond_corner(first.a, first, second)
    (false, true, false) => meet_beyond_corner(first.b, first, second)
    (false, false, true) => meet_beyond_corner(first.c, first, second)
    (true, true, false) => is_folded(first.a, first.b, first.c, second.third(first.a, first.b))
    (false, true, true) => is_folded(first.b, first.c, first.a, second.third(first.b, first.c))
    (true, false, true) => is_folded(first.c, first.a, first.b, second.third(first.c, first.a))
    (true, true, true) => true
  }
}

// Triangles that share an edge are said to intersect just if they do more than merely share it.
pub proof fn neighbors_do_not_intersect(s: Triangle, t: Triangle, p: Point, q: Point) {
  require s.spans_plane() and t.spans_plane(), p != q
  require is_corner(p, s) and is_corner(q, s) and is_corner(p, t) and is_corner(q, t)

  claim merely_share_edge(s, t, p, q) == not are_intersecting(s, t)

  if merely_share_edge(s, t, p, q) {
    prove every m: Meeting { not m.is_elsewhere(s, t) } by { meeting_is_on_edge(s, t, p, q, m) }
    shared_corner_is_on_edge(s, t, p, q)
  } else if not are_intersecting(s, t) {
    prove every m: Meeting {
      if m.is_in(s, t) {
        any w: Weights { w.are_inside() and balance(s, m.u, segment(p, q), w) }
      }
    } by {
      shared_part_is_edge(s, t, p, q, m.u)
    }
  }
}

// If triangles that share no corner meet at all, then an edge of one of them meets the other.
fn strangers_meet(first: Triangle, second: Triangle) -> Bool {
  proved require second.spans_plane()

  claim result == meet(first, second)

  proof borders_decide(first, second)
  if is_on_one_side(first, second) or is_on_one_side(second, first) { return false }
  border_meets(first, second) or border_meets(second, first)
}

fn is_on_one_side(triangle: Triangle, plane: Triangle) -> Bool {
  claim if result { not meet(triangle, plane) }

  proof one_side_misses(triangle, plane)
  sign = plane.side_of(triangle.a)
  sign != 0 and plane.side_of(triangle.b) == sign and plane.side_of(triangle.c) == sign
}

fn border_meets(triangle: Triangle, other: Triangle) -> Bool {
  claim result == border_touches(triangle, other)

  segment_meets(triangle.a, triangle.b, other)
    or segment_meets(triangle.b, triangle.c, other)
    or segment_meets(triangle.c, triangle.a, other)
}

// If they have another point in common, the ray from the corner through that point stays in both
// until it reaches the far edge of one of them. So only the far edges need testing.
fn meet_beyond_corner(corner: Point, first: Triangle, second: Triangle) -> Bool {
  proved require first.spans_plane() and second.spans_plane(), share_just(corner, first, second)

  claim result == meet_elsewhere(first, second)

  (p, q) = first.edge_opposite(corner)
  (r, s) = second.edge_opposite(corner)
  proof far_edges_decide(first, second, corner, p, q, r, s)
  segment_meets(p, q, second) or segment_meets(r, s, first)
}

// Two triangles on the edge from p to q overlap only if one is folded flat onto the other.
fn is_folded(p: Point, q: Point, tip: Point, other_tip: Point) -> Bool {
  claim result == lies_folded(p, q, tip, other_tip)

  side(p, q, tip, other_tip) == 0
    and Axis.all.any(axis => turn(p, q, tip, axis) * turn(p, q, other_tip, axis) > 0)
}

fn segment_meets(p: Point, q: Point, triangle: Triangle) -> Bool {
  claim result == meet(segment(p, q), triangle)

  proof one_side_misses(segment(p, q), triangle)
  proof crossing_is_exact(p, q, triangle)
  p_side = triangle.side_of(p)
  q_side = triangle.side_of(q)
  if p_side == q_side {
    return p_side == 0 and segment_meets_in_plane(p, q, triangle)
  }

  // The segment reaches the plane at one point. That's inside unless the line passes two of the
  // edges on different sides.
  ab = side(p, q, triangle.a, triangle.b)
  bc = side(p, q, triangle.b, triangle.c)
  ca = side(p, q, triangle.c, triangle.a)
  min(ab, min(bc, ca)) >= 0 or max(ab, max(bc, ca)) <= 0
}

// Two convex shapes in a plane are apart only if the line along one of their edges parts them.
fn segment_meets_in_plane(p: Point, q: Point, triangle: Triangle) -> Bool {
  proved require height(p, triangle) == 0 and height(q, triangle) == 0

  claim result == meet(segment(p, q), triangle)

  Triangle { a, b, c } = triangle
  (axis, inward) = view_of(triangle)
  proof parting_is_exact(p, q, triangle, axis)
  proof rotation_keeps_normal(triangle, axis)
  for (from, to) in [(a, b), (b, c), (c, a)] {
    if turn(from, to, p, axis) == -inward and turn(from, to, q, axis) == -inward { return false }
  }

  sign = turn(p, q, a, axis)
  sign == 0 or turn(p, q, b, axis) != sign or turn(p, q, c, axis) != sign
}

// Returns an axis from which the triangle isn't seen edge-on, and the way that it turns from there.
fn view_of(triangle: Triangle) -> (Axis, Sign) {
  claim result.1 != 0
  claim result.1 == sign_of(normal_along(triangle.a, triangle.b, triangle.c, result.0))

  for axis in Axis.all {
    sign = turn(triangle.a, triangle.b, triangle.c, axis)
    if sign != 0 { return (axis, sign) }
  }

  panic("a triangle with area can be seen along some axis")
}
