import ./geometry { Point, point }
import ./helpers { grid_of }
import ./reading { Unreadable }

const three_vertices = "v 0 0 0\nv 1 0 0\nv 0 1 0\n"
const triangle = Triangle { a: point(0, 0, 0), b: point(1, 0, 0), c: point(0, 1, 0) }

test "a face can name its vertices in any of OBJ's ways" {
  face = each("f 1 2 3", "f -3 -2 -1\n", "f 1/7 2/8/9 3//4", "\tf  1 2 3 # the only face\r\n")
  expect parse(three_vertices + face).triangles == [triangle]
}

test "a face with four corners is two triangles, however they're spelled" {
  face = each("f 1 2 3 4", "f -4 -3 -2 -1\n", "f 1/7 -3/8/9 3//4 4/1/1", "f 1 2 3 4 # 5\r\n")
  second = Triangle { a: triangle.a, b: triangle.c, c: point(-1, 0, 7) }
  expect parse("{three_vertices}v -1 0 7\n{face}").triangles == [triangle, second]
}

test "a face that repeats one of its four corners is still two triangles" {
  (face, repeated) = each(("f 1 2 3 1", triangle.a), ("f 1 2 3 3", triangle.c))
  second = Triangle { a: triangle.a, b: triangle.c, c: repeated }
  expect parse(three_vertices + face).triangles == [triangle, second]
}

test "what doesn't describe a surface is skipped" {
  text = "\u{feff}# part\no part\n\nv 0 0 0 1\nv 1.0 0 0 0.5 0.5 0.5\nv 0 1 0\nv 9 9 9\nvn 0.6 0.8 0\nf 1 2 3"
  expect parse(text).triangles == [triangle]
  expect parse("").triangles == []
}

test "a flaw is reported with its line" {
  (line, flaw) = each(
    ("v 0.5 0 0", Flaw.not_whole),
    ("v 1 2", Flaw.bad_vertex),
    ("v 1 2 3 v 4 5 6", Flaw.bad_vertex),
    ("f", Flaw.bad_obj_face),
    ("f 1 2", Flaw.bad_obj_face),
    ("f 1 2 3 1 2", Flaw.bad_obj_face),
    ("f 1 2 3 4", Flaw.unknown_vertex),
    ("f 1 2 3 0", Flaw.unknown_vertex),
    ("f 1 2 3 \\\n1", Flaw.unknown_vertex),
    ("f 0 1 2", Flaw.unknown_vertex),
    ("f 1 2 4", Flaw.unknown_vertex),
    ("f 1 2 -4", Flaw.unknown_vertex),
    ("f 1 2 -9223372036854775808", Flaw.unknown_vertex),
    ("surf 0 1 0 1 1 2 3", Flaw.not_obj),
  )

  expect parse(three_vertices + line) fails Unreadable { place: "line 4", flaw }
}

test "no kind of line ending lets a skipped line hide the next" {
  (skipped, ending) = (each("# cavity", "g cavity"), each("\n", "\r\n", "\r"))
  expect parse("{three_vertices}{skipped}{ending}f 1 2 3{ending}").triangles == [triangle]
  expect parse("{three_vertices}{skipped}{ending}{ending}f 1 2{ending}") fails Unreadable {
    place: "line 6",
    flaw: :bad_obj_face,
  }
}

test "a triangle has moved if any of its own coordinates has" {
  off_grid = each("v 0.1 0 5", "v 0 0.1 5", "v 0 0 5.1", "v 0.1 0.1 5.1")
  faces = "f 1 2 3\nf 4 2 3\nf 1 4 3\nf 1 2 4\nf 4 4 4\n"
  expect parse("{three_vertices}{off_grid}\nv 0.5 0 0\n{faces}", grid_of("1")).moved_count == 4
}

test "each triangle of a face has moved on its own account" {
  (face, moved) = each(
    ("4 2 1 3", 2),
    ("1 4 2 3", 1),
    ("1 2 4 3", 2),
    ("1 2 3 4", 1),
    // These are split from B to D.
    ("4 1 2 3", 1),
    ("2 4 3 1", 2),
    ("2 1 4 3", 1),
    ("2 1 3 4", 2),
  )

  expect parse("{three_vertices}v 0 0 5.1\nf {face}", grid_of("1")).moved_count == moved
}

type Corner = Int where 1 <= it <= 6

fn plain_normal(a: Point, b: Point, c: Point) -> [Int; 3] {
  (u, v) = ([b.x - a.x, b.y - a.y, b.z - a.z], [c.x - a.x, c.y - a.y, c.z - a.z])
  [u[1] * v[2] - u[2] * v[1], u[2] * v[0] - u[0] * v[2], u[0] * v[1] - u[1] * v[0]]
}

// Whether the two triangles of these faces would be a bad split.
fn are_bad(model: Str, grid: Grid?) -> Bool {
  [m, n] = parse(model, grid).triangles.map(t => plain_normal(t.a, t.b, t.c))[..]
    else panic("expected two")
  m == [0, 0, 0] or n == [0, 0, 0] or m[0] * n[0] + m[1] * n[1] + m[2] * n[2] < 0
}

test "a mix of faces is read as if it had been exported as triangles" (
  faces: List<(Corner, Corner, Corner, Corner?)>,
) {
  vertices = "{three_vertices}v 0 0 1\nv 0.1 0 0\nv 2 2 2.5\n"
  grid = grid_of(each("1", "0.1"))
  var mixed = copy vertices, exported = copy vertices
  for (a, b, c, fourth) in faces {
    if fourth is some(d) {
      mixed.add("f {a} {b} {c} {d}\n")
      (from_a, from_b) = ("f {a} {b} {c}\nf {a} {c} {d}\n", "f {b} {c} {d}\nf {b} {d} {a}\n")
      is_turned = are_bad(vertices + from_a, grid) and not are_bad(vertices + from_b, grid)
      exported.add(if is_turned { from_b } else { from_a })
    } else {
      mixed.add("f {a} {b} {c}\n")
      exported.add("f {a} {b} {c}\n")
    }
  }

  expect parse(mixed, grid) == parse(exported, grid)
}
