// The algebra of weights, which the other proofs rest on.
part of contact

spec fn triangle_of(a: Point, b: Point, c: Point) -> Triangle { Triangle { a, b, c } }
spec fn weights(a: Int, b: Int, c: Int) -> Weights { Weights { a, b, c } }

spec fn are_alike(m: Int, n: Int) -> Bool { (m > 0 and n > 0) or (m < 0 and n < 0) }

spec fn mean(u: Weights, values: Weights) -> Int { u.dot(values.a, values.b, values.c) }

// How far each corner of t is above the plane through p, q and r.
spec fn heights(p: Point, q: Point, r: Point, t: Triangle) -> Weights {
  weights(determinant(p, q, r, t.a), determinant(p, q, r, t.b), determinant(p, q, r, t.c))
}

// How far each is to the left of the line through p and q, as it's seen along an axis.
spec fn turns(p: Point, q: Point, t: Triangle, axis: Axis) -> Weights {
  weights(
    normal_along(p, q, t.a, axis),
    normal_along(p, q, t.b, axis),
    normal_along(p, q, t.c, axis),
  )
}

// A point's height is the weighted mean of the corners' heights, in either triangle.
proof fn heights_balance(s: Triangle, t: Triangle, m: Meeting, p: Point, q: Point, r: Point) {
  require balance(s, m.u, t, m.v)

  claim mean(m.u, heights(p, q, r, s)) == mean(m.v, heights(p, q, r, t))
}

proof fn turns_balance(s: Triangle, t: Triangle, m: Meeting, p: Point, q: Point, axis: Axis) {
  require balance(s, m.u, t, m.v)

  claim mean(m.u, turns(p, q, s, axis)) == mean(m.v, turns(p, q, t, axis))
}

// The areas into which p cuts t, as it's seen along an axis.
spec fn areas(t: Triangle, p: Point, axis: Axis) -> Weights {
  weights(
    normal_along(t.b, t.c, p, axis),
    normal_along(t.c, t.a, p, axis),
    normal_along(t.a, t.b, p, axis),
  )
}

// Those areas are weights for a point in the triangle's plane.
proof fn areas_balance(t: Triangle, p: Point, axis: Axis) {
  require determinant(t.a, t.b, t.c, p) == 0

  spec whole = normal_along(t.a, t.b, t.c, axis)
  claim balance(triangle_of(p, p, p), weights(whole, 0, 0), t, areas(t, p, axis))
}

proof fn sign_of_product(m: Int, n: Int) { claim sign_of(m * n) == sign_of(m) * sign_of(n) }

proof fn corners_differ(t: Triangle) {
  require t.spans_plane()

  claim t.a != t.b and t.b != t.c and t.c != t.a
}

pub proof fn meeting_is_mutual(s: Triangle, t: Triangle) {
  claim meet(s, t) == meet(t, s)
  claim meet_elsewhere(s, t) == meet_elsewhere(t, s)

  prove every m: Meeting { m.is_in(s, t) == Meeting { u: m.v, v: m.u }.is_in(t, s) }
}
