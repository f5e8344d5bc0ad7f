part of intersections

// The common point's coordinates are weighted means of the corners', so it's in both boxes.
proof fn meeting_boxes_touch(s: Triangle, t: Triangle) {
  claim if are_intersecting(s, t) { Bounds.of(t).touches(Bounds.of(s)) }

  prove every m: Meeting {
    if m.is_in(s, t) { Bounds.of(t).touches(Bounds.of(s)) }
  } by {
    spans_overlap(s, t, m, :x)
    spans_overlap(s, t, m, :y)
    spans_overlap(s, t, m, :z)
  }
}

proof fn spans_overlap(s: Triangle, t: Triangle, m: Meeting, axis: Axis) {
  require m.is_in(s, t)

  spec first = Bounds.of(s)
  spec second = Bounds.of(t)
  claim first.low.along(axis) <= second.high.along(axis)
  claim second.low.along(axis) <= first.high.along(axis)

  mean_is_within(s, m.u, axis, first.low.along(axis), first.high.along(axis))
  mean_is_within(t, m.v, axis, second.low.along(axis), second.high.along(axis))
}

pub proof fn mean_is_within(t: Triangle, w: Weights, axis: Axis, low: Int, high: Int) {
  require w.are_inside(), low <= t.a.along(axis) <= high
  require low <= t.b.along(axis) <= high, low <= t.c.along(axis) <= high

  claim w.total() * low
    <= w.dot(t.a.along(axis), t.b.along(axis), t.c.along(axis))
    <= w.total() * high
}
