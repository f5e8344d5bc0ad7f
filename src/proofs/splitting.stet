// A flat face that doesn't cross or touch itself has a split that isn't bad, and that covers it.
part of splitting

pub proof fn split_covers_flat_face(face: Outline) {
  spec cut = started_at_split(face)
  claim if face.is_flat_and_simple() {
    face.is_covered_by(
      Triangle { a: cut.a, b: cut.b, c: cut.c },
      Triangle { a: cut.a, b: cut.c, c: cut.d },
    )
  }

  if face.is_flat_and_simple() {
    one_split_is_good(face)
    good_split_does_not_overlap(cut)
  }
}

proof fn start_is_ignored(face: Outline) {
  require face.is_flat_and_simple()

  claim face.started_at_b().is_flat_and_simple()

  contact.meeting_is_mutual(segment(face.a, face.b), segment(face.c, face.d))
}

spec data Vector { x: Int, y: Int, z: Int }

// Each of the products has the sign of their sum, or is zero.
proof fn parallels_agree(m: Vector, n: Vector) {
  require m.x * n.y == m.y * n.x, m.y * n.z == m.z * n.y, m.z * n.x == m.x * n.z

  spec dot = m.x * n.x + m.y * n.y + m.z * n.z
  claim if m.x * n.x > 0 or m.y * n.y > 0 or m.z * n.z > 0 { dot > 0 }
  claim if m.x * n.x < 0 or m.y * n.y < 0 or m.z * n.z < 0 { dot < 0 }
}

spec fn normal_of(a: Point, b: Point, c: Point) -> Vector {
  Vector { x: normal_x(a, b, c), y: normal_y(a, b, c), z: normal_z(a, b, c) }
}

// In a flat face, one view is enough to tell whether the halves face the same way.
proof fn view_decides(face: Outline, axis: Axis) {
  require determinant(face.a, face.b, face.c, face.d) == 0

  spec product =
    normal_along(face.a, face.b, face.c, axis) * normal_along(face.a, face.c, face.d, axis)
  claim if product > 0 { not has_bad_split(face) }
  claim if product < 0 { has_bad_split(face) }

  parallels_agree(normal_of(face.a, face.b, face.c), normal_of(face.a, face.c, face.d))
}

proof fn good_split_does_not_overlap(face: Outline) {
  require determinant(face.a, face.b, face.c, face.d) == 0, not has_bad_split(face)

  spec s = Triangle { a: face.a, b: face.b, c: face.c }
  spec t = Triangle { a: face.a, b: face.c, c: face.d }
  claim s.spans_plane() and t.spans_plane() and not are_intersecting(s, t)

  view_decides(face, :x)
  view_decides(face, :y)
  view_decides(face, :z)
  contact.only_opposed_halves_intersect(face.a, face.b, face.c, face.d)
}

// Weights for the corners, that give the same point on the line A C as on the line B D.
spec data Shares { a: Int, b: Int, c: Int, d: Int }

spec fn Shares.balance(self, face: Outline) -> Bool {
  Outline { a, b, c, d } = face
  @a + @c == @b + @d
    and @a * a.x + @c * c.x == @b * b.x + @d * d.x
    and @a * a.y + @c * c.y == @b * b.y + @d * d.y
    and @a * a.z + @c * c.z == @b * b.z + @d * d.z
}

// If that point were inside neither diagonal, the weights would give one on two opposite edges.
proof fn a_diagonal_has_the_crossing(face: Outline, w: Shares) {
  require face.is_flat_and_simple(), w.balance(face)

  claim w.a * w.c > 0 or w.b * w.d > 0 or w == Shares { a: 0, b: 0, c: 0, d: 0 }

  Outline { a, b, c, d } = face
  (ab, cd) =
    (Weights { a: w.a.abs(), b: w.b.abs(), c: 0 }, Weights { a: w.c.abs(), b: w.d.abs(), c: 0 })
  (bc, da) =
    (Weights { a: w.b.abs(), b: w.c.abs(), c: 0 }, Weights { a: w.d.abs(), b: w.a.abs(), c: 0 })
  prove not Meeting { u: ab, v: cd }.is_in(segment(a, b), segment(c, d))
  prove not Meeting { u: bc, v: da }.is_in(segment(b, c), segment(d, a))
}

// Each corner's share is the area of the triangle that the other three make.
spec fn areas(face: Outline, axis: Axis) -> Shares {
  Outline { a, b, c, d } = face
  Shares {
    a: normal_along(b, c, d, axis),
    b: normal_along(a, c, d, axis),
    c: normal_along(b, d, a, axis),
    d: normal_along(a, b, c, axis),
  }
}

proof fn areas_balance(face: Outline, axis: Axis) {
  require determinant(face.a, face.b, face.c, face.d) == 0

  claim areas(face, axis).balance(face)
}

proof fn bad_splits_leave_no_area(face: Outline, axis: Axis) {
  require face.is_flat_and_simple(), has_bad_split(face), has_bad_split(face.started_at_b())

  claim normal_along(face.a, face.b, face.c, axis) == 0
  claim normal_along(face.b, face.c, face.d, axis) == 0
  claim normal_along(face.c, face.d, face.a, axis) == 0
  claim normal_along(face.d, face.a, face.b, axis) == 0

  view_decides(face, axis)
  view_decides(face.started_at_b(), axis)
  areas_balance(face, axis)
  a_diagonal_has_the_crossing(face, areas(face, axis))
}

spec fn runs_on(a: Int, b: Int, c: Int) -> Bool { a < b < c or a > b > c or (a == b and b == c) }

proof fn straight_corner_runs_on(face: Outline, axis: Axis) {
  require face.is_flat_and_simple()
  require not Triangle { a: face.a, b: face.b, c: face.c }.spans_plane()

  claim runs_on(face.a.along(axis), face.b.along(axis), face.c.along(axis))

  (a, b, c) = (face.a.along(axis), face.b.along(axis), face.c.along(axis))
  a_diagonal_has_the_crossing(face, Shares { a: c - b, b: c - a, c: b - a, d: 0 })
}

// An outline can't run straight on at B, C and D, and still come back to A.
proof fn straight_outline_stays_put(face: Outline, axis: Axis) {
  require face.is_flat_and_simple(), has_bad_split(face), has_bad_split(face.started_at_b())

  claim face.b.along(axis) == face.c.along(axis)

  bad_splits_leave_no_area(face, :x)
  bad_splits_leave_no_area(face, :y)
  bad_splits_leave_no_area(face, :z)
  from_b = face.started_at_b()
  from_c = from_b.started_at_b()
  start_is_ignored(face)
  straight_corner_runs_on(face, axis)
  straight_corner_runs_on(from_b, axis)
  straight_corner_runs_on(from_c, axis)
}

proof fn one_split_is_good(face: Outline) {
  require face.is_flat_and_simple()

  claim not has_bad_split(face) or not has_bad_split(face.started_at_b())

  if has_bad_split(face) and has_bad_split(face.started_at_b()) {
    straight_outline_stays_put(face, :x)
    straight_outline_stays_put(face, :y)
    straight_outline_stays_put(face, :z)
    a_diagonal_has_the_crossing(face, Shares { a: 0, b: 1, c: 1, d: 0 })
  }
}
