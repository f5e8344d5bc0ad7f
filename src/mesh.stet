// A model whose identical points have been joined, so that triangles can be neighbors.
import ./geometry { Point, Triangle }

// A triangle, with each corner as a position in the mesh's points.
pub data Face { a: Int, b: Int, c: Int }

pub fn Face.corners(self) -> [Int; 3] { [@a, @b, @c] }
pub fn Face.has(self, corner: Int) -> Bool { @a == corner or @b == corner or @c == corner }
pub fn Face.is_collapsed(self) -> Bool { @a == @b or @b == @c or @c == @a }

pub spec fn Face.stands_for(self, triangle: Triangle, points: [Point]) -> Bool {
  is_at(points, @a, triangle.a) and is_at(points, @b, triangle.b) and is_at(points, @c, triangle.c)
}

pub spec fn is_at(points: [Point], id: Int, p: Point) -> Bool {
  0 <= id < points.size and points[id] == p
}

// Each face has its triangle's corners, and no point is listed twice.
pub type Mesh {
  pub readonly points: List<Point>,
  pub readonly faces: List<Face>,
  pub readonly triangles: ProofOnly<List<Triangle>>,
}
  claim @faces.size == @triangles.size
  claim every i in 0..@faces.size { @faces[i].stands_for(@triangles[i], @points) }
  claim every i in 0..@points.size {
    every j in 0..i { @points[i] != @points[j] }
  }

// The position in `points` of a triangle's corner.
pub spec fn Mesh.corner_id(self, index: Int, p: Point) -> Int {
  face = @faces.get(index) else return 0
  if p == @triangles[index].a { face.a } else if p == @triangles[index].b { face.b } else { face.c }
}

// Points are numbered in the order that they first appear.
pub fn weld(triangles: [Triangle]) -> Mesh {
  claim result.triangles == triangles

  var ids = Map<Point, Int>(), points = List<Point>(), faces = List<Face>()
  for done, triangle in triangles {
    invariant faces.size == done and numbers(ids, points)

    a = number(triangle.a, edit ids, edit points)
    b = number(triangle.b, edit ids, edit points)
    c = number(triangle.c, edit ids, edit points)
    faces.push(Face { a, b, c })
  }

  Mesh { points, faces, triangles: proof_only(triangles) }
}

spec fn numbers(ids: Map<Point, Int>, points: [Point]) -> Bool {
  (every p, id in ids { is_at(points, id, p) })
    and every id in 0..points.size { ids.get(points[id]) == some(id) }
}

fn number(p: Point, edit ids: Map<Point, Int>, edit points: List<Point>) -> Int {
  proved require numbers(ids, points)

  claim numbers(ids, points) and is_at(points, result, p)
  claim points.size >= old points.size
    and every id in 0..old points.size { points[id] == (old points)[id] }

  if ids.get(p) is some(id) { return id }
  id = points.size
  ids[p] = id
  points.push(p)
  id
}
