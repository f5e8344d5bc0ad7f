// If two triangles meet at all, then an edge of one of them meets the other.
part of contact

spec fn border_touches(s: Triangle, t: Triangle) -> Bool {
  meet(segment(s.a, s.b), t) or meet(segment(s.b, s.c), t) or meet(segment(s.c, s.a), t)
}

proof fn borders_decide(s: Triangle, t: Triangle) {
  require t.spans_plane()

  claim meet(s, t) == (border_touches(s, t) or border_touches(t, s))
  claim meet(s, t) == meet(t, s)

  prove every m: Meeting {
    if m.is_in(s, t) { border_touches(s, t) or border_touches(t, s) }
  } by {
    reaches_border(s, t, m)
  }

  meeting_is_mutual(s, t)
  border_is_inside(s, t)
  border_is_inside(t, s)  // The converse needs both borders.
}

proof fn border_is_inside(s: Triangle, t: Triangle) {
  claim if border_touches(s, t) { meet(s, t) }

  prove every m: Meeting {
    if m.is_in(segment(s.a, s.b), t) { meet(s, t) }
  } by {
    prove Meeting { u: weights(m.u.a, m.u.b + m.u.c, 0), v: m.v }.is_in(s, t)
  }

  prove every m: Meeting {
    if m.is_in(segment(s.b, s.c), t) { meet(s, t) }
  } by {
    prove Meeting { u: weights(0, m.u.a, m.u.b + m.u.c), v: m.v }.is_in(s, t)
  }

  prove every m: Meeting {
    if m.is_in(segment(s.c, s.a), t) { meet(s, t) }
  } by {
    prove Meeting { u: weights(m.u.b + m.u.c, 0, m.u.a), v: m.v }.is_in(s, t)
  }
}

spec fn has_zero(w: Weights) -> Bool { w.a == 0 or w.b == 0 or w.c == 0 }

proof fn zero_is_on_border(s: Triangle, t: Triangle, m: Meeting) {
  require m.is_in(s, t)

  claim if has_zero(m.u) { border_touches(s, t) }

  // The point is on the edge that's opposite the corner with no weight.
  prove if m.u.c == 0 { m.is_in(segment(s.a, s.b), t) }
  prove if m.u.a == 0 {
    Meeting { u: rotated(m.u), v: m.v }.is_in(segment(s.b, s.c), t)
  }

  prove if m.u.b == 0 {
    Meeting { u: rotated(rotated(m.u)), v: m.v }.is_in(segment(s.c, s.a), t)
  }
}

// The line through s.a and s.b has a point in the plane of t, if only at infinity. A common point
// can slide along the line to that one, and stays in both triangles until a weight reaches zero.
proof fn reaches_border(s: Triangle, t: Triangle, m: Meeting) {
  require t.spans_plane(), m.is_in(s, t)

  claim border_touches(s, t) or border_touches(t, s)

  if has_zero(m.u) or has_zero(m.v) {
    zero_is_on_border(s, t, m)  // It's on a border already.
    zero_is_on_border(t, s, Meeting { u: m.v, v: m.u })
  } else if height(s.a, t) != 0 {
    passes_balance(s.a, s.b, t)
    u = weights(height(s.b, t), -height(s.a, t), 0)
    slides_either_way(s, t, m, Meeting { u, v: passes(s.a, s.b, t) })
  } else {
    axis = facing_axis(t)
    areas_balance(t, s.a, axis)
    u = weights(normal_along(t.a, t.b, t.c, axis), 0, 0)
    slides_either_way(s, t, m, Meeting { u, v: areas(t, s.a, axis) })
  }
}

spec fn facing_axis(t: Triangle) -> Axis {
  claim if t.spans_plane() { normal_along(t.a, t.b, t.c, result) != 0 }

  if normal_x(t.a, t.b, t.c) != 0 { :x } else if normal_y(t.a, t.b, t.c) != 0 { :y } else { :z }
}

spec fn are_positive(w: Weights) -> Bool { w.a > 0 and w.b > 0 and w.c > 0 }

proof fn slides_either_way(s: Triangle, t: Triangle, m: Meeting, way: Meeting) {
  require m.is_in(s, t), are_positive(m.u) and are_positive(m.v)
  require balance(s, way.u, t, way.v), way.u.c == 0, way.u.a != 0 or way.u.b != 0

  claim border_touches(s, t) or border_touches(t, s)

  if way.u.a > 0 or way.u.b > 0 {
    slides(s, t, m, way)  // Some weight falls along the way as it is.
  } else {
    slides(s, t, m, Meeting { u: way.u.times(-1), v: way.v.times(-1) })
  }
}

proof fn slides(s: Triangle, t: Triangle, m: Meeting, way: Meeting) {
  require m.is_in(s, t), are_positive(m.u) and are_positive(m.v)
  require balance(s, way.u, t, way.v), way.u.c == 0, way.u.a > 0 or way.u.b > 0

  claim border_touches(s, t) or border_touches(t, s)

  rate = fastest(way, m)
  fastest_empties_one(way, m)
  end = Meeting {
    u: blend(rate.top, m.u, -rate.bottom, way.u),
    v: blend(rate.top, m.v, -rate.bottom, way.v),
  }

  blend_balances(s, t, rate.top, m, -rate.bottom, way)
  zero_is_on_border(s, t, end)
  zero_is_on_border(t, s, Meeting { u: end.v, v: end.u })
}

// The share of a weight that a step takes away.
spec data Rate { top: Int, bottom: Int }

spec fn is_at_least(r: Rate, other: Rate) -> Bool { r.top * other.bottom >= other.top * r.bottom }

spec fn faster(r: Rate, other: Rate) -> Rate {
  if is_at_least(r, other) { r } else { other }
}

spec fn fastest_of(step: Weights, w: Weights) -> Rate {
  faster(faster(Rate { top: step.a, bottom: w.a }, Rate { top: step.b, bottom: w.b }), Rate {
    top: step.c,
    bottom: w.c,
  })
}

spec fn fastest(way: Meeting, m: Meeting) -> Rate {
  opaque

  faster(fastest_of(way.u, m.u), fastest_of(way.v, m.v))
}

proof fn rates_are_ordered(high: Rate, middle: Rate, low: Rate) {
  require high.bottom > 0 and middle.bottom > 0 and low.bottom > 0

  claim if is_at_least(high, middle) and is_at_least(middle, low) { is_at_least(high, low) }
}

proof fn outruns_all(rate: Rate, step: Weights, w: Weights) {
  require are_positive(w), rate.bottom > 0, is_at_least(rate, fastest_of(step, w))

  claim are_not_negative(blend(rate.top, w, -rate.bottom, step))

  (a, b) = (Rate { top: step.a, bottom: w.a }, Rate { top: step.b, bottom: w.b })
  rates_are_ordered(rate, faster(a, b), a)
}

proof fn fastest_empties_one(way: Meeting, m: Meeting) {
  require are_positive(m.u) and are_positive(m.v), way.u.a > 0 or way.u.b > 0

  spec rate = fastest(way, m)
  spec u = blend(rate.top, m.u, -rate.bottom, way.u)
  spec v = blend(rate.top, m.v, -rate.bottom, way.v)
  claim are_not_negative(u) and are_not_negative(v)
  claim has_zero(u) or has_zero(v)
  claim rate.top > 0

  outruns_all(rate, way.u, m.u)
  outruns_all(rate, way.v, m.v)
}
