// The tests of a segment against a triangle are exact.
part of contact

spec fn have_one_sign(w: Weights) -> Bool { are_alike(w.a, w.b) and are_alike(w.b, w.c) }

proof fn mean_keeps_sign(u: Weights, values: Weights) {
  require u.are_inside()

  claim if have_one_sign(values) { are_alike(mean(u, values), values.a) }
}

// What's wholly on one side of a triangle's plane misses it.
proof fn one_side_misses(s: Triangle, t: Triangle) {
  claim if have_one_sign(heights(t.a, t.b, t.c, s)) { not meet(s, t) }

  prove every m: Meeting {
    if m.is_in(s, t) { not have_one_sign(heights(t.a, t.b, t.c, s)) }
  } by {
    heights_balance(s, t, m, t.a, t.b, t.c)
    prove heights(t.a, t.b, t.c, t) == weights(0, 0, 0)
  }
}

// How the line through p and q passes the edge that's opposite each corner.
spec fn passes(p: Point, q: Point, t: Triangle) -> Weights {
  weights(determinant(p, q, t.b, t.c), determinant(p, q, t.c, t.a), determinant(p, q, t.a, t.b))
}

spec fn height(p: Point, t: Triangle) -> Int { determinant(t.a, t.b, t.c, p) }

spec fn never_disagree(w: Weights) -> Bool {
  (w.a >= 0 and w.b >= 0 and w.c >= 0) or (w.a <= 0 and w.b <= 0 and w.c <= 0)
}

// Those are weights for the point where the line reaches the triangle's plane.
proof fn passes_balance(p: Point, q: Point, t: Triangle) {
  claim balance(segment(p, q), weights(height(q, t), -height(p, t), 0), t, passes(p, q, t))
}

// Any other weights for that point are in proportion to them.
proof fn passes_are_unique(p: Point, q: Point, t: Triangle, m: Meeting) {
  require balance(segment(p, q), m.u, t, m.v)

  claim m.u.total() * determinant(p, q, t.a, t.b) == m.v.c * (height(q, t) - height(p, t))

  heights_balance(segment(p, q), t, m, p, t.a, t.b)
  heights_balance(segment(p, q), t, m, q, t.a, t.b)
  prove heights(p, t.a, t.b, segment(p, q))
    == weights(0, determinant(p, q, t.a, t.b), determinant(p, q, t.a, t.b))
  prove heights(q, t.a, t.b, segment(p, q)) == weights(-determinant(p, q, t.a, t.b), 0, 0)
  prove heights(p, t.a, t.b, t) == weights(0, 0, -height(p, t))
  prove heights(q, t.a, t.b, t) == weights(0, 0, -height(q, t))
}

proof fn passes_inside(p: Point, q: Point, t: Triangle, m: Meeting) {
  require m.is_in(segment(p, q), t)

  claim sign_of(determinant(p, q, t.a, t.b))
    == sign_of(m.v.c) * sign_of(height(q, t) - height(p, t))

  passes_are_unique(p, q, t, m)
  sign_of_product(m.u.total(), determinant(p, q, t.a, t.b))
  sign_of_product(m.v.c, height(q, t) - height(p, t))
}

proof fn meeting_passes_inside(p: Point, q: Point, t: Triangle, m: Meeting) {
  require m.is_in(segment(p, q), t)

  claim never_disagree(passes(p, q, t))

  (second, third) = (triangle_of(t.b, t.c, t.a), triangle_of(t.c, t.a, t.b))
  prove height(p, second) == height(p, t) and height(p, third) == height(p, t)
  prove height(q, second) == height(q, t) and height(q, third) == height(q, t)
  passes_inside(p, q, t, m)
  passes_inside(p, q, second, Meeting { u: m.u, v: weights(m.v.b, m.v.c, m.v.a) })
  passes_inside(p, q, third, Meeting { u: m.u, v: weights(m.v.c, m.v.a, m.v.b) })
}

proof fn crossing_is_exact(p: Point, q: Point, t: Triangle) {
  claim if sign_of(height(p, t)) != sign_of(height(q, t)) {
    meet(segment(p, q), t) == never_disagree(passes(p, q, t))
  }

  prove every m: Meeting {
    if m.is_in(segment(p, q), t) { never_disagree(passes(p, q, t)) }
  } by {
    meeting_passes_inside(p, q, t, m)
  }

  passes_balance(p, q, t)
  either_sign_meets(segment(p, q), weights(height(q, t), -height(p, t), 0), t, passes(p, q, t))
}

// Weights that are all negative give the same point as their opposites.
proof fn either_sign_meets(s: Triangle, u: Weights, t: Triangle, v: Weights) {
  require balance(s, u, t, v)

  claim if never_disagree(u) and never_disagree(v) and u.total() != 0 { meet(s, t) }

  if never_disagree(u) and never_disagree(v) and u.total() != 0 {
    prove if u.total() < 0 { Meeting { u: u.times(-1), v: v.times(-1) }.is_in(s, t) }
  }
}
