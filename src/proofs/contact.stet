// The cases of `intersect` in which the triangles share a corner or an edge.
part of contact

spec fn is_reordering(other: Triangle, t: Triangle) -> Bool {
  other == t
    or other == triangle_of(t.b, t.c, t.a)
    or other == triangle_of(t.c, t.a, t.b)
    or other == triangle_of(t.a, t.c, t.b)
    or other == triangle_of(t.b, t.a, t.c)
    or other == triangle_of(t.c, t.b, t.a)
}

proof fn rotation_is_ignored(s: Triangle, t: Triangle) {
  spec other = triangle_of(s.b, s.c, s.a)
  claim if meet_elsewhere(s, t) { meet_elsewhere(other, t) }
  claim s.spans_plane() == other.spans_plane()

  prove every m: Meeting {
    if m.is_elsewhere(s, t) { Meeting { u: rotated(m.u), v: m.v }.is_elsewhere(other, t) }
  }
}

proof fn flip_is_ignored(s: Triangle, t: Triangle) {
  spec other = triangle_of(s.a, s.c, s.b)
  claim if meet_elsewhere(s, t) { meet_elsewhere(other, t) }
  claim s.spans_plane() == other.spans_plane()

  prove every m: Meeting {
    if m.is_elsewhere(s, t) {
      Meeting { u: weights(m.u.a, m.u.c, m.u.b), v: m.v }.is_elsewhere(other, t)
    }
  }
}

proof fn order_is_ignored(s: Triangle, other: Triangle, t: Triangle) {
  require is_reordering(other, s)

  claim meet_elsewhere(s, t) == meet_elsewhere(other, t)
  claim s.spans_plane() == other.spans_plane()

  rotation_is_ignored(s, t)
  rotation_is_ignored(triangle_of(s.b, s.c, s.a), t)
  rotation_is_ignored(triangle_of(s.c, s.a, s.b), t)
  flip_is_ignored(s, t)
  flip_is_ignored(triangle_of(s.a, s.c, s.b), t)
  rotation_is_ignored(triangle_of(s.a, s.c, s.b), t)
  rotation_is_ignored(triangle_of(s.c, s.b, s.a), t)
  rotation_is_ignored(triangle_of(s.b, s.a, s.c), t)
}

proof fn orders_are_ignored(s: Triangle, t: Triangle, other_s: Triangle, other_t: Triangle) {
  require is_reordering(other_s, s), is_reordering(other_t, t)

  claim meet_elsewhere(s, t) == meet_elsewhere(other_s, other_t)
  claim s.spans_plane() == other_s.spans_plane() and t.spans_plane() == other_t.spans_plane()

  order_is_ignored(s, other_s, t)
  meeting_is_mutual(other_s, t)
  order_is_ignored(t, other_t, other_s)
  meeting_is_mutual(other_s, other_t)
}

// Any point that's common to triangles with no shared corner counts.
proof fn strangers_share_nothing(s: Triangle, t: Triangle) {
  claim if not (is_corner(s.a, t) or is_corner(s.b, t) or is_corner(s.c, t)) {
    meet_elsewhere(s, t) == meet(s, t)
  }
}

spec fn share_just(corner: Point, s: Triangle, t: Triangle) -> Bool {
  is_corner(corner, s)
    and is_corner(corner, t)
    and (s.a == corner or not is_corner(s.a, t))
    and (s.b == corner or not is_corner(s.b, t))
    and (s.c == corner or not is_corner(s.c, t))
}

proof fn far_edges_decide(
  s: Triangle,
  t: Triangle,
  corner: Point,
  p: Point,
  q: Point,
  r: Point,
  w: Point,
) {
  require s.spans_plane() and t.spans_plane(), share_just(corner, s, t)
  require is_reordering(triangle_of(corner, p, q), s), is_reordering(triangle_of(corner, r, w), t)

  claim meet_elsewhere(s, t) == (meet(segment(p, q), t) or meet(segment(r, w), s))

  (first, second) = (triangle_of(corner, p, q), triangle_of(corner, r, w))
  corners_differ(s)
  corners_differ(t)
  orders_are_ignored(s, t, first, second)
  prove every m: Meeting {
    if m.is_elsewhere(first, second) { meet(segment(p, q), second) or meet(segment(r, w), first) }
  } by {
    reaches_far_edge(first, second, m)
  }

  far_edge_is_elsewhere(first, second)
  far_edge_is_elsewhere(second, first)
  meeting_is_mutual(first, second)
  meeting_ignores_order(segment(p, q), t, second)
}

// Taking weight off the shared corner in both triangles moves the point away from it.
proof fn reaches_far_edge(s: Triangle, t: Triangle, m: Meeting) {
  require s.a == t.a, m.is_elsewhere(s, t)

  claim meet(segment(s.b, s.c), t) or meet(segment(t.b, t.c), s)

  if m.u.a <= m.v.a {
    v = weights(m.v.a - m.u.a, m.v.b, m.v.c)
    prove Meeting { u: weights(m.u.b, m.u.c, 0), v }.is_in(segment(s.b, s.c), t)
  } else {
    u = weights(m.u.a - m.v.a, m.u.b, m.u.c)
    prove Meeting { u: weights(m.v.b, m.v.c, 0), v: u }.is_in(segment(t.b, t.c), s)
  }
}

proof fn far_edge_is_elsewhere(s: Triangle, t: Triangle) {
  require not is_corner(s.b, t) and not is_corner(s.c, t)

  claim if meet(segment(s.b, s.c), t) { meet_elsewhere(s, t) }

  prove every m: Meeting {
    if m.is_in(segment(s.b, s.c), t) {
      Meeting { u: weights(0, m.u.a, m.u.b + m.u.c), v: m.v }.is_elsewhere(s, t)
    }
  }
}

proof fn meeting_ignores_order(s: Triangle, t: Triangle, other: Triangle) {
  require is_reordering(other, t)

  claim meet(s, t) == meet(s, other)

  meeting_survives_reordering(s, t)
  meeting_survives_reordering(s, triangle_of(t.b, t.c, t.a))
  meeting_survives_reordering(s, triangle_of(t.c, t.a, t.b))
  meeting_survives_reordering(s, triangle_of(t.a, t.c, t.b))
  meeting_survives_reordering(s, triangle_of(t.c, t.b, t.a))
  meeting_survives_reordering(s, triangle_of(t.b, t.a, t.c))
}

proof fn meeting_survives_reordering(s: Triangle, t: Triangle) {
  claim if meet(s, t) {
    meet(s, triangle_of(t.b, t.c, t.a)) and meet(s, triangle_of(t.a, t.c, t.b))
  }

  prove every m: Meeting {
    if m.is_in(s, t) {
      Meeting { u: m.u, v: rotated(m.v) }.is_in(s, triangle_of(t.b, t.c, t.a))
    }
  }

  prove every m: Meeting {
    if m.is_in(s, t) {
      Meeting { u: m.u, v: weights(m.v.a, m.v.c, m.v.b) }.is_in(s, triangle_of(t.a, t.c, t.b))
    }
  }
}

// If the triangles share just the edge from p to q, then only a fold makes them meet elsewhere.
proof fn folds_decide(s: Triangle, t: Triangle, p: Point, q: Point, tip: Point) {
  require s.spans_plane() and t.spans_plane(), is_reordering(triangle_of(p, q, tip), s)

  claim if is_corner(p, t) and is_corner(q, t) and not is_corner(tip, t) {
    meet_elsewhere(s, t) == lies_folded(p, q, tip, t.third(p, q))
  }

  if is_corner(p, t) and is_corner(q, t) and not is_corner(tip, t) {
    corners_differ(s)
    corners_differ(t)
    (first, second) = (triangle_of(p, q, tip), triangle_of(p, q, t.third(p, q)))
    orders_are_ignored(s, t, first, second)
    only_folds_meet(first, second)
  }
}

// A point on the line through p and q has no weight on a corner that's off that line.
proof fn edge_is_shared_part(s: Triangle, t: Triangle, p: Point, q: Point, m: Meeting) {
  require s.spans_plane(), p != q, is_corner(p, s) and is_corner(q, s)
  require is_corner(p, t) and is_corner(q, t), balance(s, m.u, segment(p, q), m.v)

  claim not m.u.leave_shared_part(s, t)

  corners_differ(s)
  if s.c != p and s.c != q {
    tip_has_no_weight(s, p, q, m)
  } else if s.a != p and s.a != q {
    tip_has_no_weight(triangle_of(s.b, s.c, s.a), p, q, Meeting { u: rotated(m.u), v: m.v })
  } else {
    flip_is_ignored(s, t)
    u = weights(m.u.a, m.u.c, m.u.b)
    tip_has_no_weight(triangle_of(s.a, s.c, s.b), p, q, Meeting { u, v: m.v })
  }
}

proof fn tip_has_no_weight(s: Triangle, p: Point, q: Point, m: Meeting) {
  require s.spans_plane(), p == s.a or p == s.b, q == s.a or q == s.b
  require balance(s, m.u, segment(p, q), m.v)

  claim m.u.c == 0

  axis = facing_axis(s)
  turns_balance(s, segment(p, q), m, s.a, s.b, axis)
}

proof fn meeting_is_on_edge(s: Triangle, t: Triangle, p: Point, q: Point, m: Meeting) {
  require s.spans_plane() and t.spans_plane(), merely_share_edge(s, t, p, q)

  claim not m.is_elsewhere(s, t)
  claim if m.is_in(s, t) { not m.u.leave_shared_part(s, segment(p, q)) }

  if m.is_in(s, t) {
    prove every w: Weights {
      if balance(s, m.u, segment(p, q), w) {
        not m.is_elsewhere(s, t) and not m.u.leave_shared_part(s, segment(p, q))
      }
    } by {
      edge_is_shared_part(s, segment(p, q), p, q, Meeting { u: m.u, v: w })
      edge_is_shared_part(t, segment(p, q), p, q, Meeting { u: m.v, v: w })
    }
  }
}

spec fn all_weight_on(p: Point, t: Triangle) -> Weights {
  if p == t.a { weights(1, 0, 0) } else if p == t.b { weights(0, 1, 0) } else { weights(0, 0, 1) }
}

proof fn shared_corner_is_on_edge(s: Triangle, t: Triangle, p: Point, q: Point) {
  require s.spans_plane() and t.spans_plane(), merely_share_edge(s, t, p, q)

  claim not is_corner(s.third(p, q), t)

  tip = s.third(p, q)
  corners_differ(s)
  m = Meeting { u: all_weight_on(tip, s), v: all_weight_on(tip, t) }
  prove if is_corner(tip, t) { m.is_in(s, t) }
  meeting_is_on_edge(s, t, p, q, m)
}

spec fn weight_at(p: Point, t: Triangle, w: Weights) -> Int {
  if p == t.a { w.a } else if p == t.b { w.b } else { w.c }
}

proof fn shared_part_is_edge(s: Triangle, t: Triangle, p: Point, q: Point, u: Weights) {
  require p != q, is_corner(p, s) and is_corner(q, s) and is_corner(p, t) and is_corner(q, t)
  require not (is_corner(s.a, t) and is_corner(s.b, t) and is_corner(s.c, t))
  require u.are_inside() and not u.leave_shared_part(s, t)

  spec w = weights(weight_at(p, s, u), weight_at(q, s, u), 0)
  claim w.are_inside() and balance(s, u, segment(p, q), w)
}
