import ./geometry { point }
import ./reading { Unreadable }
import ./steps { grid_of }

const three_vertices = "v 0 0 0\nv 1 0 0\nv 0 1 0\n"
const triangle = Triangle { a: point(0, 0, 0), b: point(1, 0, 0), c: point(0, 1, 0) }

test "a face can name its vertices in any of OBJ's ways" {
  face = each("f 1 2 3", "f -3 -2 -1\n", "f 1/7 2/8/9 3//4", "\tf  1 2 3 # the only face\r\n")
  expect parse(three_vertices + face).triangles == [triangle]
}

test "what doesn't describe a surface is skipped" {
  text = "\u{feff}# part\no part\n\nv 0 0 0 1\nv 1.0 0 0 0.5 0.5 0.5\nv 0 1 0\nv 9 9 9\nvn 0.6 0.8 0\nf 1 2 3"
  expect parse(text).triangles == [triangle]
  expect parse("").triangles == []
}

test "a flaw is reported with its line" {
  (line, flaw) = each(
    ("v 0.5 0 0", Flaw.not_whole),
    ("v 1 2", Flaw.bad_vertex),
    ("v 1 2 3 v 4 5 6", Flaw.bad_vertex),
    ("f 1 2", Flaw.not_triangle),
    ("f 1 2 3 1", Flaw.not_triangle),
    ("f 0 1 2", Flaw.unknown_vertex),
    ("f 1 2 4", Flaw.unknown_vertex),
    ("f 1 2 -4", Flaw.unknown_vertex),
    ("f 1 2 -9223372036854775808", Flaw.unknown_vertex),
    ("surf 0 1 0 1 1 2 3", Flaw.not_obj),
  )

  expect parse(three_vertices + line) fails Unreadable { place: "line 4", flaw }
}

test "no kind of line ending lets a skipped line hide the next" {
  (skipped, ending) = (each("# cavity", "g cavity"), each("\n", "\r\n", "\r"))
  expect parse("{three_vertices}{skipped}{ending}f 1 2 3{ending}").triangles == [triangle]
  expect parse("{three_vertices}{skipped}{ending}{ending}f 1 2{ending}") fails Unreadable {
    place: "line 6",
    flaw: :not_triangle,
  }
}

test "a triangle has moved if any of its own coordinates has" {
  off_grid = each("v 0.1 0 5", "v 0 0.1 5", "v 0 0 5.1", "v 0.1 0.1 5.1")
  faces = "f 1 2 3\nf 4 2 3\nf 1 4 3\nf 1 2 4\nf 4 4 4\n"
  expect parse("{three_vertices}{off_grid}\nv 0.5 0 0\n{faces}", grid_of("1")).moved_count == 4
}
