// Two triangles on one edge meet elsewhere just if one is folded flat onto the other.
part of contact

spec fn lies_folded(p: Point, q: Point, tip: Point, other_tip: Point) -> Bool {
  determinant(p, q, tip, other_tip) == 0
    and (are_alike(normal_x(p, q, tip), normal_x(p, q, other_tip))
      or are_alike(normal_y(p, q, tip), normal_y(p, q, other_tip))
      or are_alike(normal_z(p, q, tip), normal_z(p, q, other_tip)))
}

spec fn are_hinged(s: Triangle, t: Triangle) -> Bool {
  s.spans_plane() and t.spans_plane() and s.a == t.a and s.b == t.b and s.c != t.c
}

proof fn only_folds_meet(s: Triangle, t: Triangle) {
  require are_hinged(s, t)

  claim meet_elsewhere(s, t) == lies_folded(s.a, s.b, s.c, t.c)

  prove every m: Meeting {
    if m.is_in(s, t) and (m.u.c > 0 or m.v.c > 0) { lies_folded(s.a, s.b, s.c, t.c) }
  } by {
    meeting_is_fold(s, t, m)
  }

  fold_meets(s, t, :x)
  fold_meets(s, t, :y)
  fold_meets(s, t, :z)
}

// The normals are in the inverse ratio of the tips' weights, so they point the same way.
proof fn meeting_is_fold(s: Triangle, t: Triangle, m: Meeting) {
  require are_hinged(s, t), m.is_in(s, t), m.u.c > 0 or m.v.c > 0

  claim lies_folded(s.a, s.b, s.c, t.c)

  tips_agree(s, t, m, :x)
  tips_agree(s, t, m, :y)
  tips_agree(s, t, m, :z)
  prove m.v.c > 0
  heights_balance(s, t, m, s.a, s.b, s.c)
  prove m.v.c * determinant(s.a, s.b, s.c, t.c) == 0
}

proof fn tips_agree(s: Triangle, t: Triangle, m: Meeting, axis: Axis) {
  require s.a == t.a and s.b == t.b, m.is_in(s, t)

  claim sign_of(m.u.c) * sign_of(normal_along(s.a, s.b, s.c, axis))
    == sign_of(m.v.c) * sign_of(normal_along(s.a, s.b, t.c, axis))

  turns_balance(s, t, m, s.a, s.b, axis)
  prove m.u.c * normal_along(s.a, s.b, s.c, axis) == m.v.c * normal_along(s.a, s.b, t.c, axis)
}

// The other tip has weights on s. Negative ones on the shared corners can be moved to t.
proof fn fold_meets(s: Triangle, t: Triangle, axis: Axis) {
  require are_hinged(s, t), not is_corner(s.c, t)

  spec whole = normal_along(s.a, s.b, s.c, axis)
  spec is_flat = determinant(s.a, s.b, s.c, t.c) == 0
  claim if is_flat and are_alike(whole, normal_along(s.a, s.b, t.c, axis)) {
    meet_elsewhere(s, t)
  } by {
    areas_balance(s, t.c, axis)
    sign = sign_of(whole)
    w = areas(s, t.c, axis).times(sign)
    tip_meets(s, w, t, sign * whole)
  }
}

proof fn tip_meets(s: Triangle, w: Weights, t: Triangle, total: Int) {
  require s.a == t.a and s.b == t.b, not is_corner(s.c, t), w.c > 0 and total > 0
  require balance(triangle_of(t.c, t.c, t.c), weights(total, 0, 0), s, w)

  claim meet_elsewhere(s, t)

  (a, b) = (max(-w.a, 0), max(-w.b, 0))
  m = Meeting { u: weights(w.a + a, w.b + b, w.c), v: weights(a, b, total) }
  prove m.is_in(s, t) and m.u.leave_shared_part(s, t)
}

// The triangles A B C and A C D can only intersect if they're seen to face opposite ways.
pub proof fn only_opposed_halves_intersect(a: Point, b: Point, c: Point, d: Point) {
  require Triangle { a, b, c }.spans_plane() and Triangle { a, b: c, c: d }.spans_plane()
  require normal_x(a, b, c) * normal_x(a, c, d) >= 0
  require normal_y(a, b, c) * normal_y(a, c, d) >= 0
  require normal_z(a, b, c) * normal_z(a, c, d) >= 0

  claim not are_intersecting(Triangle { a, b, c }, Triangle { a, b: c, c: d })

  (s, t) = (triangle_of(a, b, c), triangle_of(a, c, d))
  prove b != d
  prove not lies_folded(c, a, b, d)
  folds_decide(s, t, c, a, b)
}
