// Chooses the diagonal that splits a face with four corners into two triangles.
import ./contact
import ./geometry {
  Axis, Point, Triangle, determinant, normal_along, normal_x, normal_y, normal_z, sign_of,
}
import ./outlines { Outline }
import ./overlap { Meeting, Weights, are_intersecting, segment }

part proofs/splitting

// It's negative just if the triangles face more than a right angle apart.
spec fn dot_of_normals(s: Triangle, t: Triangle) -> Int {
  normal_x(s.a, s.b, s.c) * normal_x(t.a, t.b, t.c)
    + normal_y(s.a, s.b, s.c) * normal_y(t.a, t.b, t.c)
    + normal_z(s.a, s.b, s.c) * normal_z(t.a, t.b, t.c)
}

// Either of A B C and A C D has no area, or they face more than a right angle apart.
pub spec fn has_bad_split(face: Outline) -> Bool {
  opaque

  Outline { a, b, c, d } = face
  (s, t) = (Triangle { a, b, c }, Triangle { a, b: c, c: d })
  not s.spans_plane() or not t.spans_plane() or dot_of_normals(s, t) < 0
}

// The face, started at a corner of the diagonal that it's split along.
pub spec fn started_at_split(face: Outline) -> Outline {
  other = face.started_at_b()
  if has_bad_split(face) and not has_bad_split(other) { other } else { face }
}

pub fn splits_from_b(a: Point, b: Point, c: Point, d: Point) -> Bool {
  spec face = Outline { a, b, c, d }
  claim result == (has_bad_split(face) and not has_bad_split(face.started_at_b()))

  is_bad_split(a, b, c, d) and not is_bad_split(b, c, d, a)
}

fn is_bad_split(a: Point, b: Point, c: Point, d: Point) -> Bool {
  claim result == has_bad_split(Outline { a, b, c, d })

  (first, second) = (Triangle { a, b, c }, Triangle { a, b: c, c: d })
  sign = agreement(first, second)
  sign < 0 or (sign == 0 and not (first.has_area() and second.has_area()))
}

fn agreement(s: Triangle, t: Triangle) -> Int {
  claim result == sign_of(dot_of_normals(s, t))
  claim result == 0 or (s.spans_plane() and t.spans_plane())

  s.normal().dot(t.normal()).sign()
}
