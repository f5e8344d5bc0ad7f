// Points and triangles with whole-number corners, and the two exact tests that intersections and
// rays come down to: the side of a plane that a point is on, and the way that a path turns.
import big { Integer }
import ./wide

pub data Point { x: Int, y: Int, z: Int }

// A triangle's front is the side from which its corners run counterclockwise.
pub data Triangle { a: Point, b: Point, c: Point }

pub type Axis = x | y | z
pub type Sign = Int where -1 <= it <= 1

pub fn point(x: Int, y: Int, z: Int) -> Point { Point { x, y, z } }

pub fn Point.along(self, axis: Axis) -> Int {
  match axis {
    :x => @x
    :y => @y
    :z => @z
  }
}

// Renames the axes in rotation, so that this one becomes x.
pub fn Point.with_first(self, axis: Axis) -> Point {
  match axis {
    :x => self
    :y => point(@y, @z, @x)
    :z => point(@z, @x, @y)
  }
}

pub fn Point.widened(self) -> wide.Vector { wide.vector(@x, @y, @z) }

pub fn Triangle.with_first(self, axis: Axis) -> Triangle {
  Triangle { a: @a.with_first(axis), b: @b.with_first(axis), c: @c.with_first(axis) }
}

pub fn Triangle.corners(self) -> [Point; 3] { [@a, @b, @c] }

pub fn Triangle.has_corner(self, p: Point) -> Bool { @a == p or @b == p or @c == p }

// Given one of the corners, returns the other two.
pub fn Triangle.edge_opposite(self, corner: Point) -> (Point, Point) {
  if corner == @a { (@b, @c) } else if corner == @b { (@c, @a) } else { (@a, @b) }
}

// Given two of the corners, returns the other.
pub fn Triangle.third(self, p: Point, q: Point) -> Point {
  if @a != p and @a != q { @a } else if @b != p and @b != q { @b } else { @c }
}

// Returns the same triangle, facing the other way.
pub fn Triangle.flipped(self) -> Triangle {
  claim every p: Point { result.has_corner(p) == @has_corner(p) }
  claim every p: Point {
    determinant(result.a, result.b, result.c, p) == -determinant(@a, @b, @c, p)
  }

  Triangle { a: @a, b: @c, c: @b }
}

pub fn Triangle.flipped_if(self, should_flip: Bool) -> Triangle {
  if should_flip { @flipped() } else { self }
}

// Points to the front, and is twice as long as the triangle's area.
pub fn Triangle.normal(self) -> wide.Vector {
  claim result.x.value() == normal_x(@a, @b, @c)
  claim result.y.value() == normal_y(@a, @b, @c)
  claim result.z.value() == normal_z(@a, @b, @c)

  if @b.is_near(@a) and @c.is_near(@a) {
    return wide.Vector {
      x: Integer.from_i128(small_normal(@a, @b, @c, :x)),
      y: Integer.from_i128(small_normal(@a, @b, @c, :y)),
      z: Integer.from_i128(small_normal(@a, @b, @c, :z)),
    }
  }

  start = @a.widened()
  @b.widened().minus(start).cross(@c.widened().minus(start))
}

// The cross product (b - a) × (c - a), in numbers that have no limit.
pub spec fn normal_x(a: Point, b: Point, c: Point) -> Int {
  (b.y - a.y) * (c.z - a.z) - (b.z - a.z) * (c.y - a.y)
}

pub spec fn normal_y(a: Point, b: Point, c: Point) -> Int {
  (b.z - a.z) * (c.x - a.x) - (b.x - a.x) * (c.z - a.z)
}

pub spec fn normal_z(a: Point, b: Point, c: Point) -> Int {
  (b.x - a.x) * (c.y - a.y) - (b.y - a.y) * (c.x - a.x)
}

pub spec fn normal_along(a: Point, b: Point, c: Point, axis: Axis) -> Int {
  match axis {
    :x => normal_x(a, b, c)
    :y => normal_y(a, b, c)
    :z => normal_z(a, b, c)
  }
}

// The corners aren't in line.
pub spec fn Triangle.spans_plane(self) -> Bool {
  normal_x(@a, @b, @c) != 0 or normal_y(@a, @b, @c) != 0 or normal_z(@a, @b, @c) != 0
}

// Six times the signed volume of a tetrahedron, which is positive if d is in front of a, b, c.
pub spec fn determinant(a: Point, b: Point, c: Point, d: Point) -> Int {
  normal_x(a, b, c) * (d.x - a.x)
    + normal_y(a, b, c) * (d.y - a.y)
    + normal_z(a, b, c) * (d.z - a.z)
}

pub spec fn sign_of(n: Int) -> Int {
  if n > 0 { 1 } else if n < 0 { -1 } else { 0 }
}

fn wide_sign(n: Integer) -> Sign {
  claim result == sign_of(n.value())

  n.sign()
}

// A determinant fits in an i128 if its points are this close to the first, wherever that is. Points
// that are farther apart take a slower path.
const max_near = 1 << 41

fn are_near(m: Int, n: Int) -> Bool {
  m.checked_sub(n) is some(gap) and -max_near <= gap <= max_near
}

fn Point.is_near(self, other: Point) -> Bool {
  are_near(@x, other.x) and are_near(@y, other.y) and are_near(@z, other.z)
}

// Returns 1 if d is in front of the plane through a, b and c, -1 if it's behind, and otherwise 0.
pub fn side(a: Point, b: Point, c: Point, d: Point) -> Sign {
  claim result == sign_of(determinant(a, b, c, d))

  if not (b.is_near(a) and c.is_near(a) and d.is_near(a)) {
    return wide_sign(wide_determinant(a, b, c, d))
  }

  x = small_normal(a, b, c, :x) * (d.x - a.x)
  y = small_normal(a, b, c, :y) * (d.y - a.y)
  z = small_normal(a, b, c, :z) * (d.z - a.z)
  Int((x + y + z).sign())
}

pub fn wide_determinant(a: Point, b: Point, c: Point, d: Point) -> Integer {
  claim result.value() == determinant(a, b, c, d)

  Triangle { a, b, c }.normal().dot(d.widened().minus(a.widened()))
}

// Looks at a, b and c from the positive end of an axis. Returns 1 if they run counterclockwise, -1
// if they run clockwise, and 0 if they appear in line.
pub fn turn(a: Point, b: Point, c: Point, axis: Axis) -> Sign {
  claim if axis == :x { result == sign_of(normal_x(a, b, c)) }
  claim if axis == :y { result == sign_of(normal_y(a, b, c)) }
  claim if axis == :z { result == sign_of(normal_z(a, b, c)) }

  if b.is_near(a) and c.is_near(a) { return Int(small_normal(a, b, c, axis).sign()) }

  normal = Triangle { a, b, c }.normal()
  match axis {
    :x => wide_sign(normal.x)
    :y => wide_sign(normal.y)
    :z => wide_sign(normal.z)
  }
}

inline fn small_normal(a: Point, b: Point, c: Point, axis: Axis) -> i128 {
  match axis {
    :x => i128(b.y - a.y) * (c.z - a.z) - i128(b.z - a.z) * (c.y - a.y)
    :y => i128(b.z - a.z) * (c.x - a.x) - i128(b.x - a.x) * (c.z - a.z)
    :z => i128(b.x - a.x) * (c.y - a.y) - i128(b.y - a.y) * (c.x - a.x)
  }
}

pub fn Triangle.side_of(self, p: Point) -> Sign { side(@a, @b, @c, p) }

pub fn Triangle.has_area(self) -> Bool {
  claim result == @spans_plane()

  turn(@a, @b, @c, :x) != 0 or turn(@a, @b, @c, :y) != 0 or turn(@a, @b, @c, :z) != 0
}
