// What it means for two triangles to cover a face with four corners. This is only for claims.
import ./geometry { Point, Triangle, determinant }
import ./overlap { are_intersecting, meet, segment }

pub spec data Outline { a: Point, b: Point, c: Point, d: Point }

// It's flat, and doesn't cross or touch itself. If an edge doubled back or had no length, then two
// opposite edges would meet.
pub spec fn Outline.is_flat_and_simple(self) -> Bool {
  determinant(@a, @b, @c, @d) == 0
    and not meet(segment(@a, @b), segment(@c, @d))
    and not meet(segment(@b, @c), segment(@d, @a))
}

pub spec fn Outline.started_at_b(self) -> Outline { Outline { a: @b, b: @c, c: @d, d: @a } }

// The triangles are A B C and then A C D.
pub spec fn Outline.is_cut_into(self, s: Triangle, t: Triangle) -> Bool {
  s == Triangle { a: @a, b: @b, c: @c } and t == Triangle { a: @a, b: @c, c: @d }
}

// The triangles have area, and share only a diagonal. Their other edges are the outline.
pub spec fn Outline.is_covered_by(self, s: Triangle, t: Triangle) -> Bool {
  (@is_cut_into(s, t) or @started_at_b().is_cut_into(s, t))
    and s.spans_plane()
    and t.spans_plane()
    and not are_intersecting(s, t)
}
