// A segment in a triangle's plane meets it, unless the line along one of their edges parts them.
part of contact

// p and q are both outside the edge from t.a to t.b.
spec fn are_beyond_edge(p: Point, q: Point, t: Triangle, axis: Axis) -> Bool {
  whole = normal_along(t.a, t.b, t.c, axis)
  are_alike(normal_along(t.a, t.b, p, axis), -whole)
    and are_alike(normal_along(t.a, t.b, q, axis), -whole)
}

spec fn are_parted(p: Point, q: Point, t: Triangle, axis: Axis) -> Bool {
  are_beyond_edge(p, q, t, axis)
    or are_beyond_edge(p, q, triangle_of(t.b, t.c, t.a), axis)
    or are_beyond_edge(p, q, triangle_of(t.c, t.a, t.b), axis)
    or have_one_sign(turns(p, q, t, axis))
}

proof fn parting_is_exact(p: Point, q: Point, t: Triangle, axis: Axis) {
  require height(p, t) == 0 and height(q, t) == 0, normal_along(t.a, t.b, t.c, axis) != 0

  claim meet(segment(p, q), t) == not are_parted(p, q, t, axis)

  prove every m: Meeting {
    if m.is_in(segment(p, q), t) { not are_parted(p, q, t, axis) }
  } by {
    meeting_is_not_parted(p, q, t, m, axis)
  }

  if not are_parted(p, q, t, axis) { unparted_meet(p, q, t, axis) }
}

proof fn rotation_keeps_normal(t: Triangle, axis: Axis) {
  claim normal_along(t.b, t.c, t.a, axis) == normal_along(t.a, t.b, t.c, axis)
  claim normal_along(t.c, t.a, t.b, axis) == normal_along(t.a, t.b, t.c, axis)
}

proof fn meeting_is_not_parted(p: Point, q: Point, t: Triangle, m: Meeting, axis: Axis) {
  require m.is_in(segment(p, q), t)

  claim not are_parted(p, q, t, axis)

  Weights { a, b, c } = m.v
  meeting_is_within_edge(p, q, t, m, axis)
  meeting_is_within_edge(
    p,
    q,
    triangle_of(t.b, t.c, t.a),
    Meeting { u: m.u, v: weights(b, c, a) },
    axis,
  )
  meeting_is_within_edge(
    p,
    q,
    triangle_of(t.c, t.a, t.b),
    Meeting { u: m.u, v: weights(c, a, b) },
    axis,
  )
  turns_balance(segment(p, q), t, m, p, q, axis)
  prove turns(p, q, segment(p, q), axis) == weights(0, 0, 0)
  mean_keeps_sign(m.v, turns(p, q, t, axis))
}

proof fn meeting_is_within_edge(p: Point, q: Point, t: Triangle, m: Meeting, axis: Axis) {
  require m.is_in(segment(p, q), t)

  claim not are_beyond_edge(p, q, t, axis)

  turns_balance(segment(p, q), t, m, t.a, t.b, axis)
  mean_keeps_sign(m.u, turns(t.a, t.b, segment(p, q), axis))
}

// From here on, the segment's ends are given by their weights on the triangle, `from` and `to`.
spec fn are_ends(p: Point, q: Point, t: Triangle, from: Weights, to: Weights) -> Bool {
  from.total() > 0
    and balance(segment(p, q), weights(from.total(), 0, 0), t, from)
    and balance(segment(p, q), weights(0, from.total(), 0), t, to)
}

// These are in proportion to the turns from the segment to each corner.
spec fn cross(u: Weights, v: Weights) -> Weights {
  weights(u.b * v.c - u.c * v.b, u.c * v.a - u.a * v.c, u.a * v.b - u.b * v.a)
}

spec fn blend(j: Int, u: Weights, k: Int, v: Weights) -> Weights {
  weights(j * u.a + k * v.a, j * u.b + k * v.b, j * u.c + k * v.c)
}

proof fn unparted_meet(p: Point, q: Point, t: Triangle, axis: Axis) {
  require height(p, t) == 0 and height(q, t) == 0, normal_along(t.a, t.b, t.c, axis) != 0
  require not are_parted(p, q, t, axis)

  claim meet(segment(p, q), t)

  whole = normal_along(t.a, t.b, t.c, axis)
  (from, to) = (areas(t, p, axis), areas(t, q, axis))
  areas_balance(t, p, axis)
  areas_balance(t, q, axis)
  rotation_keeps_normal(t, axis)
  areas_cross(p, q, t, axis)
  scaling_keeps_signs(turns(p, q, t, axis), whole)
  if whole > 0 {
    ends_meet(p, q, t, from, to)
  } else {
    prove cross(from.times(-1), to.times(-1)) == cross(from, to)
    ends_meet(p, q, t, from.times(-1), to.times(-1))
  }
}

proof fn areas_cross(p: Point, q: Point, t: Triangle, axis: Axis) {
  claim cross(areas(t, p, axis), areas(t, q, axis))
    == turns(p, q, t, axis).times(normal_along(t.a, t.b, t.c, axis))
}

proof fn scaling_keeps_signs(w: Weights, k: Int) {
  claim if have_one_sign(w.times(k)) { have_one_sign(w) }
}

// If neither end is inside, one is outside just one edge, and the segment enters through that.
proof fn ends_meet(p: Point, q: Point, t: Triangle, from: Weights, to: Weights) {
  require are_ends(p, q, t, from, to), not have_one_sign(cross(from, to))
  require max(from.a, to.a) >= 0 and max(from.b, to.b) >= 0 and max(from.c, to.c) >= 0

  claim meet(segment(p, q), t)

  if from.are_inside() {
    // An end that's inside is itself a common point.
    prove Meeting { u: weights(from.total(), 0, 0), v: from }.is_in(segment(p, q), t)
  } else if to.are_inside() {
    // So is the other.
    prove Meeting { u: weights(0, from.total(), 0), v: to }.is_in(segment(p, q), t)
  } else if is_first_alone(from) or is_first_alone(to) {
    enters_at_edge(from, to)
    blend_meets(p, q, t, from, to, to.a.abs(), from.a.abs())
  } else if is_first_alone(rotated(from)) or is_first_alone(rotated(to)) {
    enters_at_edge(rotated(from), rotated(to))
    blend_meets(p, q, t, from, to, to.b.abs(), from.b.abs())
  } else {
    enters_at_edge(rotated(rotated(from)), rotated(rotated(to)))
    blend_meets(p, q, t, from, to, to.c.abs(), from.c.abs())
  }
}

spec fn rotated(w: Weights) -> Weights { weights(w.b, w.c, w.a) }
spec fn is_first_alone(w: Weights) -> Bool { w.a < 0 and w.b >= 0 and w.c >= 0 }
spec fn are_not_negative(w: Weights) -> Bool { w.a >= 0 and w.b >= 0 and w.c >= 0 }

proof fn enters_at_edge(from: Weights, to: Weights) {
  require from.total() == to.total() and from.total() > 0, not have_one_sign(cross(from, to))
  require is_first_alone(from) or is_first_alone(to), max(from.a, to.a) >= 0

  claim are_not_negative(blend(to.a.abs(), from, from.a.abs(), to))

  if is_first_alone(from) {
    passes_between_corners(from, to)
  } else {
    passes_between_corners(to, from)  // The segment can be followed either way.
  }
}

// If it passed outside either end of the edge, all three corners would be on one side of it.
proof fn passes_between_corners(from: Weights, to: Weights) {
  require from.total() == to.total() and from.total() > 0, not have_one_sign(cross(from, to))
  require is_first_alone(from) and to.a >= 0

  claim cross(from, to).b >= 0 and cross(from, to).c <= 0
}

proof fn blend_meets(p: Point, q: Point, t: Triangle, from: Weights, to: Weights, j: Int, k: Int) {
  require are_ends(p, q, t, from, to), j >= 0 and k >= 0 and j + k > 0
  require are_not_negative(blend(j, from, k, to))

  claim meet(segment(p, q), t)

  blend_balances(
    segment(p, q),
    t,
    j,
    Meeting { u: weights(from.total(), 0, 0), v: from },
    k,
    Meeting { u: weights(0, from.total(), 0), v: to },
  )
}

proof fn blend_balances(s: Triangle, t: Triangle, j: Int, m: Meeting, k: Int, n: Meeting) {
  require balance(s, m.u, t, m.v), balance(s, n.u, t, n.v)

  claim balance(s, blend(j, m.u, k, n.u), t, blend(j, m.v, k, n.v))
}
