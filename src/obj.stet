// Wavefront OBJ, in which `v X Y Z` is a vertex, and `f A B C` is a face made of numbered vertices.
// A face may have a fourth corner.
import ./geometry { Triangle }
import ./grid { Grid, spell_point }
import ./mesh
import ./outlines { Outline }
import ./reading { Flaw, Parsed, Vertex }
import ./splitting { Quad, is_split_into }

// These don't describe any surface. Anything else that isn't understood is refused, since skipping
// it could leave out part of the model.
const ignored: List<Text> = ["vn", "vt", "vp", "o", "g", "s", "mtllib", "usemtl", "l", "p"]

pub fn parse(bytes: [u8], grid: Grid? = none) -> Parsed {
  var vertices = List<Vertex>(), parsed = Parsed {}
  reading.each_line(bytes, line => {
    words = line.cut('#').0.words().list()
    match words[..] {
      [] => {}
      ["v", ..] => vertices.push(parse_vertex(words[1..], grid))
      ["f", ..] => add_face(edit parsed, words[1..], vertices)
      [keyword, ..] => if not ignored.any(known => known.bytes == keyword) { fail Flaw.not_obj }
    }
  })

  parsed
}

// A weight or a color may follow the coordinates.
fn parse_vertex(words: [[u8]], grid: Grid?) -> Vertex {
  if words.size > 3 and words[3..].any(word => word.to_float() is none) { fail Flaw.bad_vertex }
  reading.vertex(words.first_items(3), grid)
}

fn add_face(edit parsed: Parsed, words: [[u8]], vertices: [Vertex]) {
  claim succeeds
    == (3 <= words.size <= 4 and every word in words { named(word, vertices) is not none })

  // Its triangles take the next numbers, and the earlier ones keep theirs.
  spec earlier = (old parsed).triangles
  claim if succeeds {
    parsed.triangles.size == earlier.size + words.size - 2
      and parsed.triangles[..earlier.size] == earlier
  }

  claim if succeeds and words.size == 3 {
    parsed.triangles[earlier.size] == triangle_of(words[0], words[1], words[2], vertices)
  }

  claim if succeeds and words.size == 4 {
    outline_of(words, vertices) is some(face)
      and is_split_into(face, parsed.triangles[earlier.size], parsed.triangles[earlier.size + 1])
  }

  // It adds no point of its own.
  claim if succeeds {
    every t in parsed.triangles[earlier.size..] {
      every p in t.corners() {
        any vertex in vertices { vertex.point == p }
      }
    }
  }

  if words.size is not 3 | 4 { fail Flaw.bad_obj_face }

  (a, b, c) = (corner(words[0], vertices), corner(words[1], vertices), corner(words[2], vertices))
  if words.size == 3 {
    parsed.add_triangle(a, b, c)
  } else {
    splitting.add_halves(edit parsed, Quad { a, b, c, d: corner(words[3], vertices) })
  }
}

// Vertices count from 1, or back from the latest if negative. A slash starts a texture or a normal.
fn corner(word: [u8], vertices: [Vertex]) -> Vertex {
  claim if named(word, vertices) is some(vertex) { succeeds and result == vertex } else { fails }

  number = word.cut('/').0.to_int() else fail Flaw.unknown_vertex
  vertices.get(if number < 0 { vertices.size + number } else { number - 1 })
    else fail Flaw.unknown_vertex
}

// The vertex that a corner stands for, if there is one.
spec fn named(word: [u8], vertices: [Vertex]) -> Vertex? {
  number = try word.cut('/').0.to_int()
  if 1 <= number <= vertices.size { return vertices[number - 1] }
  if 1 <= -number <= vertices.size { return vertices[vertices.size + number] }
  none
}

spec fn triangle_of(a: [u8], b: [u8], c: [u8], vertices: [Vertex]) -> Triangle? {
  Triangle {
    a: try named(a, vertices)?.point,
    b: try named(b, vertices)?.point,
    c: try named(c, vertices)?.point,
  }
}

spec fn outline_of(words: [[u8]], vertices: [Vertex]) -> Outline? {
  [a, b, c, d] = words else return none
  Outline {
    a: try named(a, vertices)?.point,
    b: try named(b, vertices)?.point,
    c: try named(c, vertices)?.point,
    d: try named(d, vertices)?.point,
  }
}

pub fn write<E>(triangles: [Triangle], grid: Grid?, comments: [Text], add: fn([u8]) fails E) {
  for comment in comments { add("# {comment}\n") }
  welded = mesh.weld(triangles)
  for p in welded.points { add("v {spell_point(p, grid, " ")}\n") }
  for face in welded.faces { add("f {face.a + 1} {face.b + 1} {face.c + 1}\n") }
}
