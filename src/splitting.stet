// Splits a face with four corners into two triangles.
import ./contact
import ./geometry {
  Axis, Point, Triangle, determinant, normal_along, normal_x, normal_y, normal_z, sign_of,
}
import ./outlines { Outline }
import ./overlap { Meeting, Weights, are_intersecting, segment }
import ./reading { Parsed, Vertex }

part proofs/splitting

// It's negative just if the triangles face more than a right angle apart.
spec fn dot_of_normals(s: Triangle, t: Triangle) -> Int {
  normal_x(s.a, s.b, s.c) * normal_x(t.a, t.b, t.c)
    + normal_y(s.a, s.b, s.c) * normal_y(t.a, t.b, t.c)
    + normal_z(s.a, s.b, s.c) * normal_z(t.a, t.b, t.c)
}

// Either of A B C and A C D has no area, or they face more than a right angle apart.
pub spec fn has_bad_split(face: Outline) -> Bool {
  opaque

  Outline { a, b, c, d } = face
  (s, t) = (Triangle { a, b, c }, Triangle { a, b: c, c: d })
  not s.spans_plane() or not t.spans_plane() or dot_of_normals(s, t) < 0
}

// The face, started at a corner of the diagonal that it's split along.
pub spec fn started_at_split(face: Outline) -> Outline {
  other = face.started_at_b()
  if has_bad_split(face) and not has_bad_split(other) { other } else { face }
}

pub spec fn is_split_into(face: Outline, s: Triangle, t: Triangle) -> Bool {
  started_at_split(face).is_cut_into(s, t)
}

// A face with four corners, as it was read. Claims see it as an Outline.
pub data Quad { a: Vertex, b: Vertex, c: Vertex, d: Vertex }

pub spec fn Quad.outline(self) -> Outline {
  Outline { a: @a.point, b: @b.point, c: @c.point, d: @d.point }
}

// The face A B C D is split from A to C, unless that's bad and from B to D isn't.
pub fn add_halves(edit parsed: Parsed, face: Quad) {
  spec earlier = (old parsed).triangles
  spec outline = face.outline()
  claim parsed.triangles.size == earlier.size + 2 and parsed.triangles[..earlier.size] == earlier
  claim is_split_into(outline, parsed.triangles[earlier.size], parsed.triangles[earlier.size + 1])

  // A flat face is covered exactly, wherever it starts.
  claim if outline.is_flat_and_simple() {
    outline.is_covered_by(parsed.triangles[earlier.size], parsed.triangles[earlier.size + 1])
  }

  proof split_covers_flat_face(outline)
  from_b = Quad { a: face.b, b: face.c, c: face.d, d: face.a }
  Quad { a, b, c, d } = if is_bad_split(face) and not is_bad_split(from_b) { from_b } else { face }
  parsed.add_triangle(a, b, c)
  parsed.add_triangle(a, c, d)
}

// Judges the split from A to C.
fn is_bad_split(face: Quad) -> Bool {
  claim result == has_bad_split(face.outline())

  first = Triangle { a: face.a.point, b: face.b.point, c: face.c.point }
  second = Triangle { a: face.a.point, b: face.c.point, c: face.d.point }
  sign = agreement(first, second)

  // A triangle with no area always gives zero, so only then does that need testing.
  sign < 0 or (sign == 0 and not (first.has_area() and second.has_area()))
}

// The sign of the dot product of the triangles' normals. It's 1 if they face less than a right
// angle apart, and -1 if more. It's 0 at a right angle, or if either has no area.
fn agreement(s: Triangle, t: Triangle) -> Int {
  claim result == sign_of(dot_of_normals(s, t))
  claim result == 0 or (s.spans_plane() and t.spans_plane())

  s.normal().dot(t.normal()).sign()
}
